import ../desk as desks { Desk, desk_after, destinations }
import ../moves

// `cover` was promised this page, and is still unplaced.
fn with_back_page(ads: [(Str, Str, Int)]) -> Desk {
  var desk = desk_after("new a 4; rivals x zed; book cover x 4x200 back")
  desk.lay_out(4, ads)
  desk
}

fn Desk.moves_for_promises(self) -> List<moves.Move> {
  edition = @edition()
  moves.between(edition.layout, honor_promises(edition.layout, edition.pins))
}

test "only the ordinary ads that are in the way come off, and they get other openings" {
  desk = with_back_page([("small", "y 1x50", 1), ("fill", each("y 4x300", "zed 1x50"), 3)])
  expect destinations(desk.moves_for_promises()) == [("cover", 4), ("fill", 2)]
}

test "an ordinary ad stays if it's pinned, or under one that's pinned or promised" {
  var desk = with_back_page([("fill", "y 4x300", 1)])
  script =
    each("pin fill", "book top y 1x10; pin top 1", "book top y 1x10 left; pin top 1; unpin top")
  desk.accepts("page 4; {script}")
  expect desk.moves_for_promises().is_empty()
}
