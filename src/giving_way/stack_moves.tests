import ../desk as desks { desk_after }
import ../moves

// The script lays out the back page, which `cover` was promised. This gives the page that each ad
// then moves to.
fn moves_after(script: Str) -> List<(Text, Int?)> {
  desk = desk_after("new a 4; rivals x zed; book cover x 4x200 back; page 4; {script}")
  edition = desk.state.edition("a")
  moved = moves.between(edition.layout, honor_promises(edition.layout, edition.pins))
  moved.map(move => ("{move.ad.name}", move.to.map(spot => Int(spot.page))))
}

test "only the ordinary ads that are in the way come off, and they get other openings" {
  script: Text = """
    book small y 1x50; book fill {each("y 4x300", "zed 1x50")}
    pin small 1; pin fill 3; unpin small; unpin fill
    """
  expect moves_after(script) == [("cover", 4), ("fill", 2)]
}

test "an ordinary ad stays if it's pinned, or under one that's pinned or promised" {
  rest = each(
    "done",
    "book top y 1x10; pin top; unpin fill",
    "book top y 1x10 left; pin top; unpin fill; unpin top",
  )
  expect moves_after("book fill y 4x300; pin fill; {rest}") == []
}
