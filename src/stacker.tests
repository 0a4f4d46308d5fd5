import random
import ./desk as desks { desk_after }
import ./orders { crowded_paper, promised_positions, random_bookings }

test "ads step down from the outer bottom corner of each page" {
  var desk = desk_after("new friday 4")
  for page in [2, 3] {
    for ad in ["small{page} x 1x60", "wide{page} x 4x150", "medium{page} x 2x100"] {
      desk.accepts("book {ad} {page}")
    }
  }

  expect desk.send("stack") == "ok 6 of 6 placed"
  expect desk.send("list") == """
      small2 (x 1x60 2): page 2, column 1, 250 mm up
      wide2 (x 4x150 2): page 2, column 1, at the bottom
      medium2 (x 2x100 2): page 2, column 1, 150 mm up
      small3 (x 1x60 3): page 3, column 6, 250 mm up
      wide3 (x 4x150 3): page 3, column 3, at the bottom
      medium3 (x 2x100 3): page 3, column 5, 150 mm up
    ok 6 of 6 placed
    """
}

test "ads are spread over the inside pages, and keep off the front" {
  var desk = desk_after("new friday 4")
  for i in 0..6 { desk.accepts("book ad{i} x 2x100") }

  desk.accepts("stack")
  expect desk.layout().placed.map(one => one.spot.page).sorted() == [2, 2, 3, 3, 4, 4]
}

test "an ad that was passed over is placed once it has a level base" {
  var desk = desk_after("""
    new friday 2; book a x 3x270 2; book plug x 1x10 1; book banner x 6x40; book b x 3x270
    """)
  var layout = desk.layout()
  expect fill(edit layout, hardest_first(layout, layout.bookings), :spread).is_empty()
  expect layout.spot_of("banner") == Spot { page: 2, column: 1, bottom: 270 }
}

test "an ad that isn't placed is listed with what blocked it" {
  var desk = desk_after("""
    new friday 4; book huge x 7x100; book late x 1x100 9; book base x 4x300 2; book tall x 3x221 2
    """)
  expect desk.send("list").contains("tall (x 3x221 2): waiting to be stacked")
  expect desk.send("stack") == """
      huge (x 7x100 any): BLOCKED: larger than the page (pages 1-4)
      late (x 1x100 9): BLOCKED: the edition has no such page
      tall (x 3x221 2): BLOCKED: not enough height left (page 2)
    ok 1 of 4 placed
    """
}

test "an ad that the first attempt left out goes first in the next" {
  var desk = desk_after("""
    new friday 2; book a x 3x100 2; book plug x 1x10 1; book banner x 6x50; book b x 3x100 1-2
    """)
  expect desk.send("stack") == "ok 4 of 4 placed"
}

test "a promised position wins over a larger ad that could go anywhere" {
  var desk = desk_after("""
    new friday 2; book big1 x 6x300; book big2 x 6x300; book promised x 1x300 back
    """)
  expect desk.send("stack").ends_with("ok 2 of 3 placed")
  expect desk.layout().is_placed("promised")
}

test "a promised position wins, however many other ads want its page" {
  var desk = desk_after("new friday 4; color back; book cover x 4x300 back")
  for number in 0..3 { desk.accepts("book red{number} x 6x300 color") }

  desk.accepts("stack")
  expect desk.layout().is_placed("cover")
}

test "the back-page ad isn't blocked by an ad with no promise" {
  var desk = desk_after("""
    new f 4; book p x 3x150 2-3; book q x 6x300 right; book r x 4x200 right
    book s x 6x250 left; book premium x 1x300 back; book fill x 6x200
    """)
  for _ in 0..2 {
    expect desk.send("stack").ends_with("ok 5 of 6 placed")
    expect desk.layout().spot_of("premium")?.page == 4
    expect desk.layout().unplaced().map(ad => ad.name) == ["fill"]
  }
}

test "booking ads with no promise never makes stack keep fewer promises" (seed: u32) {
  var rng = random.new(seed), desk = crowded_paper(2 + 2 * rng.below(4))
  for line in random_bookings(edit rng, "promised", 1 + rng.below(10), promised_positions) {
    desk.accepts(line)
  }

  var crowded = copy desk
  for line in random_bookings(edit rng, "other", rng.below(25), ["any"]) { crowded.accepts(line) }

  desk.accepts("stack")
  crowded.accepts("stack")
  kept = crowded.layout().placed.count(one => one.ad.name.starts_with("promised"))
  expect kept >= desk.layout().placed.size
}
