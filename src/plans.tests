import ./desk as desks { desk_after }

test "a color ad waits for a color page, and comes off when the page loses its color" {
  var desk = desk_after("new friday 8; book roses flo 2x100 color")
  expect desk.send("stack").contains("BLOCKED: no color (pages 1-8)")
  desk.accepts("color front back")
  desk.accepts("stack")
  expect desk.send("color none") == """
      roses: page 8, column 1, at the bottom -> BLOCKED: no color (pages 1-8)
    ok noted
    """
}

test "a larger ad without color doesn't take the only color page" {
  var desk = desk_after("new friday 4; color 2; book gray x 6x300; book red y 6x250 color")
  expect desk.send("stack") == "ok 2 of 2 placed"
}

test "rivals may be back to back, but not on one page or facing pages" {
  (first, second) = (each(1..7), each(1..7))
  var desk = desk_after("new friday 6; rivals {each("ACME zed", "zed acme")}")
  desk.accepts("book a Acme 1x50 {first}")
  desk.accepts("book z zed 1x50 {second}")
  meet = first == second or [(2, 3), (3, 2), (4, 5), (5, 4)].has((first, second))
  expect desk.send("stack").ends_with(if meet { "1 of 2 placed" } else { "2 of 2 placed" })
}

test "declaring rivals parts two ads that already face each other, until a truce" {
  var desk = desk_after("new friday 4; book a acme 2x50 2; book z zed 1x50 3; stack")
  expect desk.send("rivals acme zed") == """
      z: page 3, column 6, at the bottom -> BLOCKED: rival acme is on the spread (page 3)
    ok noted
    """
  expect desk.send("plan").contains("rivals: acme and zed")
  desk.accepts("truce zed acme")
  expect desk.send("stack") == "ok 2 of 2 placed"
  expect desk.send("truce zed acme") == "error zed and acme aren't rivals"
  expect desk.send("rivals zed zed") == "error you named zed twice"
}

test "a rival with no bookings is noted, and pointed out for as long as it has none" {
  var desk = desk_after("new b 4; book a acme 3x100")
  expect desk.send("rivals acme zentih") == "  note: zentih has no bookings\nok noted"
  expect desk.send("plan").contains("  rivals: acme and zentih (no bookings: zentih)\n")
  desk.accepts("cancel a")
  expect desk.send("plan").contains("  rivals: acme and zentih (no bookings: acme, zentih)\n")

  // Notes are in the order that was typed, and `plan` keeps the order that was first declared.
  expect desk.send("rivals zentih acme") == """
      note: zentih has no bookings
      note: acme has no bookings
    ok noted
    """
  expect desk.send("plan").contains("  rivals: acme and zentih (no bookings: acme, zentih)\n")

  desk.accepts("book a acme 3x100; book z zentih 1x60")
  expect desk.send("plan").contains("  rivals: acme and zentih\n")
}

test "an ad's own name isn't a rival's, and the note on it comes after the drawing" {
  var desk = desk_after("new b 4; book sofas acme 3x100; page 2")
  reply = desk.send("rivals sofas acme")
  expect reply.starts_with("   520 +")
  expect reply.ends_with("6\n  note: sofas has no bookings\nok noted")
}

test "a page keeps exactly its share for the news" {
  var desk = desk_after("new friday 4; book fits x 6x312 2; book over x 6x313 3")
  expect desk.send("stack") == """
      over (x 6x313 3): BLOCKED: would leave under 40% for news (page 3)
    ok 1 of 2 placed
    """
}

test "one page can be given over to ads, and another kept clear" {
  var desk = desk_after("new friday 4; news 10 2; news 50; news 0 back; news 100% front")
  expect desk.send("plan") == """
      color: no pages
      news: at least 100% of page 1
      news: at least 50% of pages 2-3
      news: at least 0% of page 4
    ok 4 pages of 6x520
    """
  desk.accepts("book whole x 6x520; book ear x 1x1 front; stack")
  expect desk.layout().placed.map(one => (one.ad.name, one.spot.page)) == [("whole", 4)]
  expect desk.send("news 101") == "error expected a percentage from 0 to 100"
}

test "a setting can take off a promised ad and keep an ordinary one, until the next stack" {
  var desk = desk_after("""
    new b 4; news 100 1-3; book fill x 6x150; book premium y 3x200 back; stack
    """)
  expect desk.send("news 70 back") == """
      premium: page 4, column 1, 150 mm up -> BLOCKED: would leave under 70% for news (page 4)
    ok noted
    """
  expect desk.send("stack") == """
      fill (x 6x150 any): BLOCKED: would leave under 100% for news (pages 1-3); would leave under 70% for news (page 4)
    ok 1 of 2 placed
    """
  expect desk.layout().is_placed("premium")
}

test "a page that keeps nothing for the news is just full" {
  var desk = desk_after("new friday 4; news 0 back; book whole x 6x520 back; stack")
  desk.accepts("book late x 1x50 back")
  expect desk.send("stack") == """
      late (x 1x50 back): BLOCKED: not enough room left on the page (page 4)
    ok 1 of 2 placed
    """
}

test "an ad that has the height in some column isn't told that there's none left" {
  var desk = desk_after("new friday 4; book tower x 1x520; book tall x 1x500 2; page 2")
  desk.accepts("pin tower {each(1, 6)}")
  expect desk.send("list")
    .contains("BLOCKED: would leave a strip of news under 50 mm deep (page 2)")
}

test "an ad reaches the top of the page, or leaves room for a story" {
  height = each(470, 471, 519, 520)
  var desk = desk_after("new friday 2; book tower x 1x{height}")
  expect desk.send("stack").contains("strip of news under 50 mm") == (height is 471 | 519)
}

test "a page that keeps nothing for the news can be stacked to the top" {
  var desk = desk_after("new c 2; news 0 2")
  for number in 0..13 { desk.accepts("book strip{number} x 6x40 2") }

  expect desk.send("stack") == "ok 13 of 13 placed"
}

test "an ad may leave a shallow strip only for as long as its page keeps no news" {
  var desk = desk_after("new d 2; news 0 back; book full x 6x500 back")
  expect desk.send("stack") == "ok 1 of 1 placed"

  var pinned = copy desk
  pinned.accepts("page 2; pin full")
  expect pinned.send("news 1 back") == "error that would move full, which is pinned"
  expect desk.send("news 1 back") == """
      full: page 2, column 1, at the bottom -> BLOCKED: would leave a strip of news under 50 mm deep (page 2)
    ok noted
    """
}

test "a shallow strip is judged again when a trial makes the back page an inside one" {
  var desk = desk_after("new d 2; news 0 back; book tower x 1x500 2")
  expect desk.send("stack") == "ok 1 of 1 placed"
  expect desk.send("pages 4") == """
      tower: page 2, column 1, at the bottom -> BLOCKED: would leave a strip of news under 50 mm deep (page 2)
    ok trial of 4 pages: 1 displaced, 0 of 1 placed; accept or discard
    """
}

test "the last pair of rivals that the quota allows is declared, and the next is refused" {
  var plan = Plan { page_count: 4 }
  for number in 0..5_000 { plan.declare_rivals("acme", "firm{number}") }

  expect plan.declare_rivals("acme", "zed") fails :over_quota(5_000, _)
  expect plan.declare_rivals("firm0", "acme") succeeds
  plan.end_rivalry("acme", "firm0")
  expect plan.declare_rivals("acme", "zed") succeeds
}

test "at the quota, a news setting can still be changed, and a refused one changes nothing" {
  var desk = desk_after("new friday 4")
  for first in 1..=4 {
    for last in 65..=128 { desk.accepts("news {10 * first} {first}-{last}") }
  }

  before = desk.send("plan")
  expect desk.send("news 5 2") == "error there can't be more than 256 news settings"
  expect desk.send("plan") == before
  desk.accepts("news 5 4-70")
  expect desk.send("plan").contains("at least 5% of page 4")
  desk.accepts("news 50")
  desk.accepts("news 5 2")
}
