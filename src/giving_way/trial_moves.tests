import bytes
import ../desk as desks { Desk, desk_after, destinations }
import ../plans { Plan }
import ../resettling

// Only pages 4 and 6 take ads. `big` is on the back page, and `fill` is on page 4.
fn two_open_pages(promise_of_fill: Str) -> Desk {
  desk_after("""
    new a 6; news 100 1-3; news 100 5; book big x 6x300 back; book fill y 6x300 {promise_of_fill}
    stack
    """)
}

test "the back-page ad takes the new back page from an ad of lower rank" {
  (promise, reason) = each(
    ("any", "would leave under 100% for news (pages 1-3); would leave under 40% for news (page 4)"),
    ("left", "would leave under 100% for news (page 2); would leave under 40% for news (page 4)"),
    ("4-6", "would leave under 40% for news (page 4)"),
  )
  var desk = two_open_pages(promise)
  expect desk.send("pages 4") == """
      big: page 6, column 1, at the bottom -> page 4, column 1, at the bottom
      fill: page 4, column 1, at the bottom -> BLOCKED: {reason}
    ok trial of 4 pages: 2 displaced, 1 of 2 placed; accept or discard
    """
}

test "an ad with a pin, or of equal rank, doesn't give way" {
  promise = each("any", "4", "4-4")
  var desk = two_open_pages(promise)
  if promise == "any" { desk.accepts("page 4; pin fill; done") }

  expect desk.send("pages 4") == """
      big: page 6, column 1, at the bottom -> BLOCKED: would leave under 40% for news (page 4)
    ok trial of 4 pages: 1 displaced, 1 of 2 placed; accept or discard
    """
}

// Only pages 4 and 6 take ads.
fn with_page_four(ads: [(Str, Str, Int)]) -> Desk {
  var desk = desk_after("new a 6; news 100 1-3; news 100 5")
  desk.lay_out(4, ads)
  desk
}

fn Desk.add_back_page_ad(edit self, size: Str) {
  @accepts("book big x {size} back; page 6; pin big; done")
}

// The page that each displaced ad goes to, if any.
fn Desk.displaced_by(edit self, line: Str) -> List<(Text, Int?)> {
  @accepts(line)
  destinations(@edition().trial_listing().moves.filter(move => move.from is not none))
}

test "only the ads that are in the way give way" {
  var desk = with_page_four(
    each(
      [("left", "y 3x100", 1), ("right", "y 3x100", 4), ("loser", "y 6x100", 1)],
      [("loser", "y 4x300", 3), ("small", "y 2x100", 1)],
      [("loser", "y 4x300", 1), ("small", "y 2x100", 5)],
      [("loser", "rival 1x50", 1), ("small", "y 2x100", 5)],
    )
  )
  desk.accepts("rivals x rival")
  desk.add_back_page_ad("4x300")
  expect desk.displaced_by("pages 4") == [("loser", none), ("big", 4)]
}

test "an ad with no promise gives way before one with a choice of pages, even from under it" {
  var desk = with_page_four([("plain", "y 6x100", 1), ("verso", "y 6x100 left", 1)])
  desk.add_back_page_ad("6x200")
  expect desk.displaced_by("pages 4") == [("plain", none), ("verso", 4), ("big", 4)]
}

test "an ad that gives way gets another opening, ahead of one that was unplaced" {
  var desk = with_page_four([("fill", "y 6x250", 1)])
  desk.add_back_page_ad("6x300")
  desk.accepts("news 40 3; book late y 6x300")
  expect desk.displaced_by("pages 4") == [("fill", 3), ("big", 4)]
}

test "an ad that gives way takes a page from those below it in turn" {
  var desk = with_page_four([("verso", "y 6x300 left", 1)])
  desk.add_back_page_ad("6x300")
  desk.accepts("news 40 2")
  desk.lay_out(2, [("plain", "y 6x300", 1)])
  expect desk.displaced_by("pages 4") == [("verso", 2), ("big", 4), ("plain", none)]
}

test "an unplaced booking neither takes a page by rank, nor holds one against an ad that was placed" {
  var desk = with_page_four([("fill", "y 6x300", 1)])
  desk.accepts("book late y {each("6x300", "1x10")} back")
  expect desk.displaced_by("pages 4") == []
  desk.accepts("discard")
  desk.add_back_page_ad("6x300")
  expect desk.displaced_by("pages 4") == [("fill", none), ("big", 4)]
}

test "nothing gives way to an ad that the page wouldn't take anyway" {
  var desk = with_page_four([("fill", "y 6x100", 1)])
  lines = each(
    "color 6; book big x 6x300 left color",
    "news 10 6; book big x 6x400 left",
    "news 0 6; book big x 1x500 left",
  )
  desk.accepts("{lines}; page 6; pin big")
  expect desk.displaced_by("pages 4") == [("big", none)]
}

test "an ordinary ad gives way to a second back-page ad" {
  var desk = desk_after("""
    new d 6; news 100 1-3; news 100 5; book big x 6x200 back; book small x 6x50 back
    book fill y 6x250; stack
    """)
  expect desk.layout().spot_of("fill")?.page == 4
  expect desk.displaced_by("pages 4") == [("big", 4), ("small", 4), ("fill", none)]
  expect desk.send("trial")
    .ends_with("ok trial of 4 pages: 3 displaced, 2 of 3 placed; accept or discard")
}

fn Desk.add_back_page_ads(edit self, big: Str, small: Str) {
  @add_back_page_ad(big)
  @accepts("book small x {small} back; page 6; pin small; done")
}

test "the first back-page ad doesn't block the second by where the trial happened to put it" {
  var desk = with_page_four([("fill", each("y 6x250", "y 3x300"), 1)])
  desk.add_back_page_ads("6x200", "2x50")
  expect desk.displaced_by("pages 4") == [("fill", none), ("big", 4), ("small", 4)]
}

test "a pin doesn't keep the rest of its page from giving way" {
  var desk = with_page_four([("held", "y 6x10", 1), ("fill", "y 6x240", 1)])
  desk.add_back_page_ads("6x200", "6x50")
  desk.accepts("page 4; pin held")
  expect desk.displaced_by("pages 4") == [("fill", none), ("big", 4), ("small", 4)]
}

test "an ad of equal rank stays on its page, and falls only if what's under it has to go" {
  (under, over) = each((200, 50), (50, 200))
  var desk = with_page_four([
    ("under", "y 6x{under}", 1),
    ("equal", "y 6x50 4", 1),
    ("over", "y 6x{over}", 1),
  ])
  desk.add_back_page_ad("6x200")
  displaced = desk.displaced_by("pages 4")
  if under == 200 {
    expect displaced == [("under", none), ("equal", 4), ("big", 4)]
  } else {
    expect displaced == [("over", none), ("big", 4)]
  }
}

test "an ordinary ad stays if it makes a level base with one of equal rank" {
  var desk =
    with_page_four([("equal", "y 3x100 4", 1), ("base", "y 3x100", 4), ("fill", "y 6x200", 1)])
  desk.add_back_page_ad("6x200")
  expect desk.displaced_by("pages 4") == [("fill", none), ("big", 4)]
}

test "an ad is owed a page where it only reaches the top by resting on one of equal rank" {
  var desk = with_page_four([("equal", "y 6x30 4", 1), ("fill", "y 6x250", 1)])
  desk.accepts("news 0 6")
  desk.add_back_page_ad("2x490")
  expect desk.displaced_by("pages 4") == [("fill", none), ("big", 4)]
}

test "nothing gives way if an ad of equal rank would still leave no opening" {
  equal = each("y 6x150 4", "rival 6x50 4", "y 2x100 4")
  var desk = with_page_four([("equal", equal, 1), ("fill", "y 2x300", 3)])
  desk.accepts("rivals x rival")
  desk.add_back_page_ad("6x250")
  expect desk.displaced_by("pages 4") == [("big", none)]
}

test "nothing gives way if an ad of equal rank would then have to leave the page" {
  // Without `fill`, it would stop 30 mm short of the top.
  var desk = with_page_four([("fill", "y 6x30", 1), ("equal", "y 1x490 4", 1)])
  desk.add_back_page_ad("5x270")
  expect desk.displaced_by("pages 4") == [("big", none)]
}

test "an ad keeps its page, though rivals of lower rank could move opposite" {
  var desk = desk_after("""
    new a 6; news 100 front; rivals acme zenith; book sofas acme 6x300 2
    book beds zenith 1x50 right; book cots zenith 1x50 right; stack
    """)
  reasons = "would leave under 100% for news (page 1); rival acme is on the spread (page 3)"
  expect desk.send("pages 4") == """
      beds: page 5, column 6, at the bottom -> BLOCKED: {reasons}
      cots: page 5, column 6, 50 mm up -> BLOCKED: {reasons}
    ok trial of 4 pages: 2 displaced, 1 of 3 placed; accept or discard
    """
}

test "pinning its neighbor doesn't cost the front-page ad its place" {
  var desk = desk_after("""
    new b 4; book ear x 1x60 front; book premium x 5x300 front; book p x 2x200 right
    book q x 2x200 right; page 1; pin ear; done; stack
    """)
  expect desk.send("pages 2") == """
      p: page 3, column 5, at the bottom -> BLOCKED: would leave under 40% for news (page 1)
      q: page 3, column 3, at the bottom -> BLOCKED: would leave under 40% for news (page 1)
    ok trial of 2 pages: 2 displaced, 2 of 4 placed; accept or discard
    """
}

test "rank decides which of two displaced ads gets the room beside a pin" {
  var desk = desk_after("""
    new c 4 3x300; book a r 2x50 1-6; page 2; pin a 2; done; book b q 1x250 2-7
    book c q 1x100 back; book d s 2x200 left; stack; news 10 back
    """)
  expect desk.send("pages 2") == """
      b: page 3, column 3, at the bottom -> BLOCKED: would leave under 10% for news (page 2)
      c: page 4, column 1, at the bottom -> page 2, column 1, at the bottom
    ok trial of 2 pages: 2 displaced, 3 of 4 placed; accept or discard
    """
}

// Pages 1 and 4 take no ads, and zed is the rival of x.
fn with_page_three(ads: [(Str, Str, Int)]) -> Desk {
  var desk = desk_after("new d 6; news 100 1; news 100 4; rivals x zed")
  desk.lay_out(3, ads)
  desk
}

// Once the paper is cut to 4 pages, this ad can only go on page 2, which faces page 3.
fn Desk.add_left_page_ad(edit self) { @lay_out(6, [("big", "x 6x300 left", 1)]) }

test "nothing gives way to an ad whose rival on the facing page has equal or higher rank" {
  var desk = with_page_three([("facing", each("zed 1x50 right", "zed 1x50 3"), 6)])
  desk.lay_out(2, [("fill", "y 6x100", 1)])
  desk.add_left_page_ad()
  expect desk.displaced_by("pages 4") == [("big", none)]
}

test "a rival of lower rank on the facing page gives way, unless it's pinned or released" {
  var desk = with_page_three([("facing", "zed 1x50", 6)])
  desk.add_left_page_ad()
  desk.accepts("page 3; pin facing; done")
  blocked = """
      big: page 6, column 1, at the bottom -> BLOCKED: rival zed is on the spread (page 2); would leave under 100% for news (page 4)
    ok trial of 4 pages: 1 displaced, 1 of 2 placed; accept or discard
    """
  expect desk.send("pages 4") == blocked
  desk.accepts("discard; unpin facing; release 3")
  expect desk.send("pages 4") == blocked
  desk.accepts("discard; recall 3")
  expect desk.send("pages 4") == """
      facing: page 3, column 6, at the bottom -> BLOCKED: would leave under 100% for news (pages 1, 4); rival x is on the spread (pages 2-3)
      big: page 6, column 1, at the bottom -> page 2, column 1, at the bottom
    ok trial of 4 pages: 2 displaced, 1 of 2 placed; accept or discard
    """
}

test "a facing rival and an ad on the page both give way, and get any other openings" {
  var desk = with_page_three([("facing", "zed 1x50", 6)])
  desk.lay_out(2, [("fill", "y 6x100", 1)])
  desk.add_left_page_ad()
  expect desk.displaced_by("pages 4") == [("facing", none), ("fill", 3), ("big", 2)]
}

test "what rests on a facing rival falls when it goes, and the rest of that page stays put" {
  var desk = with_page_three([
    ("facing", "zed 2x50", 1),
    ("top", each("y 1x50", "y 1x50 right", "y 1x50 3"), 2),
    ("aside", "y 1x50", 4),
  ])
  desk.add_left_page_ad()
  expect desk.displaced_by("pages 4") == [("facing", none), ("top", 3), ("big", 2)]
}

test "a facing rival stays if an ad of equal rank would have no place on that page without it" {
  promise = each("right", "any")
  var desk = with_page_three([
    ("facing", "zed 3x50", 1),
    ("post", "y 3x50", 4),
    ("bridge", "y 6x50 {promise}", 1),
  ])
  desk.add_left_page_ad()
  desk.accepts("page 3; pin post")
  displaced = desk.displaced_by("pages 4")
  if promise == "right" {
    expect displaced == [("big", none)]
  } else {
    expect displaced == [("facing", none), ("bridge", none), ("big", 2)]
  }
}

test "an ad that's under a pinned one never gives way, on either page" {
  (page, advertiser) = each((2, "y"), (3, "zed"))
  var desk = with_page_three([])
  desk.lay_out(page, [
    ("base", "{advertiser} 6x50", 1),
    ("middle", "y 6x5", 1),
    ("top", "y 6x5", 1),
  ])
  desk.add_left_page_ad()
  desk.accepts("page {page}; pin top")
  expect desk.displaced_by("pages 4") == [("big", none)]
}

test "the ads of lower rank that make a level base stay, in whatever order they were laid" {
  var desk = with_page_four([
    ("held", "y 3x50", 1),
    ("step", "y 3x50", 1),
    ("loser", "y 3x200", 1),
    ("base", "y 3x100", 4),
  ])
  desk.add_back_page_ad("6x200")
  desk.accepts("page 4; pin held")
  expect desk.displaced_by("pages 4") == [("loser", none), ("big", 4)]
}

test "a late booking doesn't take the level base that a placed ad needs" {
  var desk = desk_after("""
    new e 4; news 100 2; book ear x 2x100 front; book wide x 6x100 right; book fill x 4x100
    stack; page 1; pin ear; done; book late x 2x60 right
    """)
  expect desk.send("pages 2") == """
      wide: page 3, column 1, at the bottom -> page 1, column 1, 100 mm up
      fill: page 4, column 1, at the bottom -> page 1, column 1, at the bottom
      late: unplaced -> page 1, column 5, 200 mm up
    ok trial of 2 pages: 2 displaced, 4 of 4 placed; accept or discard
    """
}

test "a late booking doesn't keep a placed rival off the facing page" {
  var desk = desk_after("""
    new a 6; news 100 1; news 100 4; news 95 3; rivals x zed; book ear y 2x100; page 2; pin ear
    book wide x 6x100 left; book fill y 4x100; page 6; pin wide; pin fill; done
    book late zed 1x50 right
    """)
  expect desk.displaced_by("pages 4") == [("wide", 2), ("fill", 2)]
}

test "a late booking and an ad of lower rank both give way, if neither would be enough" {
  var desk = desk_after("""
    new e 4; news 100 2; book ear x 2x100 front; book wide x 6x200 right; book fill x 4x100
    book extra x 3x100; stack; page 1; pin ear; done; book late x 2x60 right
    """)
  expect desk.displaced_by("pages 2") == [("wide", 1), ("fill", 1), ("extra", none)]
}

test "a trial that was saved before there were ranks opens as it was, and can be accepted" {
  var saved = two_open_pages("any").edition()
  saved.start_trial(resettling.replan(saved, Plan { ..saved.layout.plan, page_count: 4 }))

  var desk = Desk {}
  desk.state.add("a", bytes.try_decode<Edition>(bytes.encode(saved)) else panic("it's unreadable"))
  desk.accepts("open a")
  expect desk.send("trial") == """
      big: page 6, column 1, at the bottom -> BLOCKED: would leave under 40% for news (page 4)
    ok trial of 4 pages: 1 displaced, 1 of 2 placed; accept or discard
    """
  desk.accepts("accept")
}
