import random
import ./desk as desks { Desk, desk_after }
import ./orders { crowded_paper, promised_positions, random_bookings }

test "pinning brings an ad to the page that's open, and it stays there until it's unpinned" {
  var desk = desk_after("new friday 4; book sofas acme 2x100; stack")
  expect desk.send("pin sofas") == "error that needs page mode; try page 1"
  desk.accepts("page 3")
  expect desk.send("pin sofas 2").contains(" *sofas ")
  desk.accepts("stack")
  expect desk.send("list").contains("page 3, column 2, at the bottom, pinned")
  expect desk.send("pin sofas 4") == "error that would move sofas, which is pinned"

  desk.accepts("unpin sofas")
  desk.accepts("stack")
  expect desk.send("list").contains("page 2, column 1, at the bottom\n")
  expect desk.send("unpin sofas") == "error sofas isn't pinned"
}

test "a pin also holds the ads that are under it" {
  var desk = desk_after("""
    new friday 4; book base x 3x100; book top x 2x50; page 3; pin base 2; pin top 3; unpin base
    """)
  before = desk.send("list")
  desk.accepts("stack")
  expect desk.send("cancel base") == "error that would move top, which is pinned"
  expect desk.send("list") == before
}

test "pinning an ad where it stands moves nothing" {
  var desk = desk_after("new friday 4; book base x 4x150 2; book top x 2x100 2; stack; page 2")
  before = desk.layout().placed
  desk.accepts(each("pin base", "pin base 1"))
  expect desk.layout().placed == before
}

test "a pin can't break a rule" {
  var desk = desk_after("""
    new friday 4; book red x 2x50 color; book recto x 2x50 right; book wide x 4x50; page 2
    """)
  expect desk.send("pin red") == "error red can't go there: no color"
  expect desk.send("pin recto") == "error recto can't go there: not its promised position"
  expect desk.send("pin wide 4") == "error wide can't go there: would run off the side"
  expect desk.send("pin ghost") == "error there's no ad ghost"
}

test "a pin on a page that's gone is refused for that reason" {
  script = each(
    "new friday 8; book sofas acme 2x100; page 8; pages 4; accept",
    "new friday 4; book sofas acme 2x100; pages 8; page 8; discard",
  )
  var desk = desk_after(script)
  expect desk.send(each("pin sofas", "pin sofas 2")) == "error there's no page 8"
  desk.accepts("page 4")
  desk.accepts("pin sofas")
}

test "a pin can't knock another ad out of the paper" {
  var desk = desk_after("new friday 4; book a x 3x50; book b x 3x50; book banner x 6x50; page 2")
  desk.accepts("pin a 1; pin b 4; pin banner; unpin a; unpin banner; next")
  expect desk.send("pin a") == "error that would leave banner with no place on its page"
}

test "of two new rivals the unpinned one gives way, and two pinned ones can't become rivals" {
  var desk = desk_after("new friday 4; book a acme 2x50 2; book z zed 1x50 3; stack")
  desk.accepts("page 2; pin a; next; pin z")
  expect desk.send("rivals acme zed") == "error that would move z, which is pinned"
  desk.accepts("unpin a")
  desk.accepts("rivals acme zed")
  expect desk.layout().unplaced().map(ad => ad.name) == ["a"]
}

fn six_pages() -> Desk {
  desk_after("""
    new friday 6; color back; book stays x 2x100 2; book cover x 6x100 back color
    book late x 2x100 5; book roams x 1x50; page 5; pin roams 1; done; stack
    """)
}

test "a trial lists every displaced ad, and changes nothing until it's accepted" {
  var desk = six_pages()
  before = desk.send("list")
  expect desk.send("pages 4") == """
      cover: page 6, column 1, at the bottom -> page 4, column 1, at the bottom
      late: page 5, column 5, at the bottom -> BLOCKED: the edition has no such page
      roams: page 5, column 1, at the bottom -> page 3, column 6, at the bottom (loses its pin)
    ok trial of 4 pages: 3 displaced, 3 of 4 placed; accept or discard
    """
  expect desk.send("page 4").ends_with("ok page 4 of 4: left, color, 80% news (trial)")
  desk.accepts("done")
  expect desk.send("list") == before
  expect desk.send("accept") == """
      late (x 2x100 5): BLOCKED: the edition has no such page
    ok 3 of 4 placed
    """
  expect desk.layout().plan.page_count == 4
  expect not desk.send("list").contains("pinned")
}

test "more pages move only what has to move" {
  var desk = six_pages()
  expect desk.send("pages 6") == "error the edition already has that many pages"
  expect desk.send("pages 8") == """
      cover: page 6, column 1, at the bottom -> page 8, column 1, at the bottom
    ok trial of 8 pages: 1 displaced, 4 of 4 placed; accept or discard
    """
}

test "a trial holds off other changes, and discarding it leaves no trace" {
  var desk = six_pages()
  before = desk.send("list")
  desk.accepts("pages 2")
  line = each(
    "stack",
    "book a b 1x1",
    "cancel late",
    "unpin roams",
    "color none",
    "swap stays late",
    "release 2",
    "recall 2",
  )
  expect desk.send(line) == "error there's a trial layout; accept or discard it first"
  desk.accepts("discard")
  expect desk.send("list") == before
  expect desk.send(each("accept", "discard", "trial")) == "error there's no trial layout"
}

test "a trial stacks afresh if that keeps an ad in the paper" {
  var desk = desk_after("new friday 4; book cover x 6x300 back; book big x 6x300; stack")
  expect desk.send("pages 2").contains("2 displaced, 2 of 2 placed")
}

test "a trial doesn't undo a swap just to sell more space" {
  var desk = desk_after("""
    new friday 4; book big x 6x300 2; book chosen x 6x200 2; stack; swap big chosen
    """)
  expect desk.send("pages 6") == """
      big (x 6x300 2): BLOCKED: would leave under 40% for news (page 2)
    ok trial of 6 pages: 0 displaced, 1 of 2 placed; accept or discard
    """
}

test "the ad that was chosen for the back page keeps it when pages are added" {
  var desk = desk_after("""
    new friday 4; book big x 6x300 back; book chosen x 6x200 back; stack; swap big chosen; page 4
    pin chosen; pages 6; accept
    """)
  expect desk.send("list").contains("chosen (x 6x200 back): page 6")
}

fn keeps_every_ad(before: Desk, page_count: Int) -> Bool {
  var desk = copy before
  desk.accepts("pages {page_count}")
  desk.accepts("accept")
  after = desk.layout()
  before.layout().placed.all(one => after.is_placed(one.ad.name))
}

test "a trial drops no ad for an unplaced one with no better promise" (seed: u32) {
  mixed = promised_positions + ["any", "any", "any"]
  var rng = random.new(seed), desk = crowded_paper(6)
  is_all_promised = rng.below(2) == 0
  old_positions = if is_all_promised { promised_positions } else { mixed }
  for line in random_bookings(edit rng, "old", 1 + rng.below(8), old_positions) {
    desk.accepts(line)
  }

  desk.accepts("stack")
  for ad in desk.layout().unplaced() { desk.accepts("cancel {ad.name}") }

  var crowded = copy desk
  new_positions: List<Text> = if is_all_promised { mixed } else { ["any"] }
  for line in random_bookings(edit rng, "new", rng.below(15), new_positions) {
    crowded.accepts(line)
  }

  for page_count in [2, 4, 8] {
    if keeps_every_ad(desk, page_count) { expect keeps_every_ad(crowded, page_count) }
  }
}

test "a trial lists a booking that it shuts out, though that wasn't stacked yet" {
  var desk = desk_after("new friday 8; book late x 6x300 7")
  expect desk.send("pages 4") == """
      late (x 6x300 7): BLOCKED: the edition has no such page
    ok trial of 4 pages: 0 displaced, 0 of 1 placed; accept or discard
    """
}

test "whatever a colleague does meanwhile, accept needs the very list that a trial now prints" {
  var desk = six_pages()
  shown = desk.send("pages 4")
  own_session = copy desk.session

  meanwhile = each(
    "list",
    "book extra x 1x50",
    "book extra x 1x50 6",
    "cancel stays",
    "cancel late",
    "color none",
    "news 100 3",
    "book extra zed 1x50 2; rivals x zed",
    "book twin x 2x100 5; swap twin late",
    "page 2; pin stays",
    "page 5; pin late",
    "unpin roams",
    "unpin roams; stack",
    "delete friday; new friday 8",
  )
  desk.accepts("discard")
  desk.accepts(meanwhile)
  current = desk.send("pages 4")
  desk.session = own_session
  if current != shown {
    expect desk.send("accept").starts_with("error you haven't seen")
  }

  if meanwhile == "list" { desk.accepts("accept") }
}
