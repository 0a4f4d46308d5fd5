// Correcting a booking's advertiser.
import ./desk as desks { Desk, desk_after }

fn booked_in_a_hurry() -> Desk {
  desk_after("""
    new a 4; book sofas acmee 3x200 2; book lamps acmee 3x100 2; book roses agency 2x130 3 color
    stack
    """)
}

test "a corrected ad keeps its spot, and the old advertiser keeps its other ads" {
  var desk = booked_in_a_hurry()
  expect desk.send("advertiser sofas acme") == "ok corrected sofas (acme 3x200 2)"
  expect desk.send("list") == """
      sofas (acme 3x200 2): page 2, column 1, at the bottom
      lamps (acmee 3x100 2): page 2, column 1, 200 mm up
      roses (agency 2x130 3 color): BLOCKED: no color (page 3)
    ok 2 of 3 placed
    """
}

test "a correction ignores case, and can be repeated" {
  var desk = booked_in_a_hurry()
  for _ in 0..2 {
    expect desk.send("advertiser ROSES Flora") == "ok corrected roses (flora 2x130 3 color)"
  }

  expect desk.send("list").lines()[2] == "  roses (flora 2x130 3 color): BLOCKED: no color (page 3)"
}

test "a corrected ad keeps its pin, and its page is redrawn" {
  var desk = booked_in_a_hurry()
  desk.accepts("advertiser sofas acme; page 2; pin lamps")
  reply = desk.send("advertiser lamps lux")
  expect reply.contains("*lamps") and reply.contains(" lux ") and not reply.contains("acmee")
  expect reply.ends_with("\nok corrected lamps (lux 3x100 2)")
  desk.accepts("done")
  expect desk.send("list").contains("lamps (lux 3x100 2): page 2, column 1, 200 mm up, pinned\n")
  expect desk.send("cancel sofas") == "error that would move lamps, which is pinned"
}

test "a corrected ad that was waiting still waits" {
  var desk = booked_in_a_hurry()
  desk.accepts("book late mo 2x100")
  expect desk.send("advertiser late acme") == "ok corrected late (acme 2x100 any)"
  expect desk.send("list")
    .ends_with("late (acme 2x100 any): waiting to be stacked\nok 2 of 4 placed")
}

test "a correction needs a booked ad and one good name" {
  var desk = booked_in_a_hurry()
  expect desk.send("advertiser nope acme") == "error there's no ad nope"
  expect desk.send(each("advertiser", "advertiser sofas", "advertiser sofas a b"))
    == "error usage: advertiser AD ADVERTISER"
  expect desk.send("advertiser sofas a/b")
    == "error expected a name of up to 40 characters from a-z 0-9 - _ . & '"
}

test "help lists advertiser after cancel" {
  var desk = Desk {}
  lines = desk.send("help").lines()
  at = lines.find_where(line => line.starts_with("  cancel ")) else panic("cancel isn't listed")
  expect lines[at + 1].starts_with("  advertiser AD ADVERTISER ")
}

// ## Rivals

fn with_beds_on(page: Int) -> Desk {
  desk_after("""
    new a 4; rivals acme zenith; book sofas acmee 3x200 2; book beds zenith 2x100 {page}; stack
    """)
}

test "a correction that would bring rivals together is refused, until there's a truce" {
  var desk = with_beds_on(each(2, 3))
  expect desk.send("advertiser sofas acme")
    == "error that would put sofas on a spread with rival zenith"
  desk.accepts("truce acme zenith")
  desk.accepts("advertiser sofas acme")
}

test "a rival on another spread doesn't stop a correction" {
  var desk = with_beds_on(each(1, 4))
  desk.accepts("advertiser sofas acme")
}

test "an ad can be given to its old advertiser's rival, unless that leaves the two together" {
  var desk = with_beds_on(3)
  expect desk.send("advertiser beds acme") == "ok corrected beds (acme 2x100 3)"
  desk.accepts("advertiser sofas acme")
  expect desk.send("advertiser beds zenith")
    == "error that would put beds on a spread with rival acme"
}

test "an unplaced ad can always be corrected, and has its new advertiser's rivals" {
  var desk = with_beds_on(3)
  desk.accepts("book late mo 1x50 2; advertiser late acme")
  expect desk.send("list").contains("late (acme 1x50 2): BLOCKED: rival zenith is on the spread")
  expect desk.send("plan").contains("rivals: acme and zenith\n")
  desk.accepts("advertiser beds otto")
  expect desk.send("list").contains("late (acme 1x50 2): waiting to be stacked")
  expect desk.send("plan").contains("rivals: acme and zenith (no bookings: zenith)\n")
}

// ## Releases and trials

test "an ad on a released page can be corrected, and stays frozen there" {
  var desk = booked_in_a_hurry()
  desk.accepts("release 2")
  dummy = desk.send("dummy")
  expect desk.send("advertiser sofas acme") == "ok corrected sofas (acme 3x200 2)"
  expect desk.send("cancel sofas") == "error that would change page 2, which is released"
  desk.accepts("stack")
  expect desk.send("dummy") == dummy
  expect desk.send("list").starts_with("  sofas (acme 3x200 2): page 2, column 1, at the bottom\n")
}

test "a trial that was shown before a colleague's correction has to be shown again" {
  var desk = booked_in_a_hurry()
  desk.accepts("pages 6")
  own_session = copy desk.session
  desk.accepts("discard; advertiser roses flora; pages 6")
  desk.session = own_session
  expect desk.send("accept").starts_with("error you haven't seen")
}
