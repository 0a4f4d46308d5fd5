// Pages that are released to the news desk, and the dummy that lists them.
import bytes
import codec
import ./desk as desks { Desk, desk_after }
import ./editions { Edition }
import ./replies { would_change }

fn sofas_and_roses() -> Desk {
  desk_after("new a 4; color 3; book sofas acme 3x200 2; book roses flora 2x130 3 color; stack")
}

test "dummy gives each page's room for news" {
  var desk = sofas_and_roses()
  expect desk.send("dummy") == """
      page 1: draft, no color, 0 ads, 100% news, depths 520 520 520 520 520 520
      page 2: draft, no color, 1 ad, 80% news, depths 320 320 320 520 520 520
      page 3: draft, color, 1 ad, 91% news, depths 520 520 520 520 390 390
      page 4: draft, no color, 0 ads, 100% news, depths 520 520 520 520 520 520
    ok 0 of 4 pages released
    """
}

test "release and recall print the lines of their pages, and can be repeated" {
  var desk = sofas_and_roses()
  for _ in 0..2 {
    expect desk.send("release 2") == """
        page 2: released, no color, 1 ad, 80% news, depths 320 320 320 520 520 520
      ok 1 of 4 pages released
      """
  }

  expect desk.send("dummy") == """
      page 1: draft, no color, 0 ads, 100% news, depths 520 520 520 520 520 520
      page 2: released, no color, 1 ad, 80% news, depths 320 320 320 520 520 520
      page 3: draft, color, 1 ad, 91% news, depths 520 520 520 520 390 390
      page 4: draft, no color, 0 ads, 100% news, depths 520 520 520 520 520 520
    ok 1 of 4 pages released
    """
  for _ in 0..2 {
    expect desk.send("recall left") == """
        page 2: draft, no color, 1 ad, 80% news, depths 320 320 320 520 520 520
        page 4: draft, no color, 0 ads, 100% news, depths 520 520 520 520 520 520
      ok 0 of 4 pages released
      """
  }
}

test "plan and page mode say which pages are released" {
  var desk = desk_after("new a 6; book ad x 1x1; rivals x y; release back; release 2-3")
  expect desk.send("plan").ends_with("y)\n  released: pages 2-3, 6\nok 6 pages of 6x520")
  expect desk.send("page 3").ends_with("ok page 3 of 6: right, no color, 100% news, released")
  expect desk.send("next").ends_with("ok page 4 of 6: left, no color, 100% news")
  desk.accepts("recall any")
  expect not desk.send("plan").contains("released")
}

test "a release belongs to the page numbers that existed, so new pages are drafts" {
  var desk = desk_after("new a 4; release {each("back", "4-9")}; pages 6")
  expect desk.send("page 4").ends_with("100% news, released (trial)")
  desk.accepts("accept")
  expect desk.send("plan").contains("released: page 4\n")
  expect desk.send(each("release 7", "recall 7-9")) == "error the edition has no such page"
}

test "help lists the commands for releases" {
  var desk = Desk {}
  expect desk.send("help").contains(each("  dummy ", "  release POSITION ", "  recall POSITION "))
}

// ## A released page is frozen

fn with_late_bookings() -> Desk {
  var desk = sofas_and_roses()
  desk.accepts("release 2; book late mo 2x100 2; book huge otto 6x300 2")
  desk
}

test "a release is the reason only where an ad would otherwise have an opening" {
  var desk = with_late_bookings()
  expect desk.send("stack") == """
      late (mo 2x100 2): BLOCKED: released to the news desk (page 2)
      huge (otto 6x300 2): BLOCKED: would leave under 40% for news (page 2)
    ok 2 of 4 placed
    """
}

test "a change to a released page's ads is refused, and one that disturbs none is made" {
  var desk = with_late_bookings()
  desk.accepts("stack")
  expect desk.send("page 2").ends_with("ok page 2 of 4: left, no color, 80% news, released")
  for line in [
    "cancel sofas", "news 90 2", "swap sofas late", "swap late sofas", "pin late", "pin sofas 4",
  ] {
    expect desk.send(line) == would_change(2)
  }

  desk.accepts("pin sofas; pin sofas 1; unpin sofas; news 50 2; color 2-3; cancel huge; done")
  desk.accepts("release 3")
  expect desk.send("color none") == would_change(3)
}

test "rivals can't be declared across two released pages, until one is recalled" {
  var desk = with_late_bookings()
  desk.accepts("stack; news 50 2; cancel huge; release 3")
  expect [would_change(2), would_change(3)].has(desk.send("rivals acme flora"))
  desk.accepts("recall 2")
  expect desk.send("list").contains("late (mo 2x100 2): waiting to be stacked")
  expect desk.send("rivals acme flora") == """
      sofas: page 2, column 1, at the bottom -> BLOCKED: rival flora is on the spread (page 2)
    ok noted
    """
  expect desk.send("stack").contains("sofas (acme 3x200 2): BLOCKED: rival flora")
}

test "a pinned ad can't become the rival of one on the released page that faces it" {
  var desk = sofas_and_roses()
  desk.accepts("release 3; page 2; pin sofas")
  expect desk.send("rivals acme flora") == "error that would move sofas, which is pinned"
}

// The stacker would put `x` elsewhere.
fn with_page_five_released() -> Desk {
  desk_after("new b 8; book x acme 3x200; page 5; pin x 1; unpin x; done; release 5; stack")
}

test "neither stack nor a pin takes an ad from a released page" {
  var desk = with_page_five_released()
  expect desk.send("list").contains("x (acme 3x200 any): page 5, column 1, at the bottom")
  desk.accepts("page 2")
  expect desk.send("pin x") == would_change(5)
}

test "stack leaves an empty released page empty, even if that means using the front" {
  var desk = desk_after("new a 4; release 2-4; book x acme 3x200; stack")
  expect desk.send("list").contains("x (acme 3x200 any): page 1,")
}

// ## Trials

test "a trial keeps a released page, and one that would remove it leaves the earlier trial" {
  var desk = with_page_five_released()
  shown = desk.send("pages 6")
  expect shown == "ok trial of 6 pages: 0 displaced, 1 of 1 placed; accept or discard"
  expect desk.send("pages 4") == would_change(5)
  expect desk.send("dummy").ends_with("ok 1 of 6 pages released (trial)")
  expect desk.send("recall 5") == "error there's a trial layout; accept or discard it first"
  expect desk.send("accept") == "ok 1 of 1 placed"
}

test "a trial can't remove a released page that's empty" {
  var desk = desk_after("new a 6; release 5")
  expect desk.send("pages 4") == would_change(5)
}

test "a back-page ad can neither leave a released page nor take one" {
  var desk = desk_after("new c 6; book big x 6x200 back; stack; release back")
  expect desk.send("pages 8") == would_change(6)
  desk.accepts("recall any; release 4")
  expect desk.send("pages 4") == """
      big: page 6, column 1, at the bottom -> BLOCKED: released to the news desk (page 4)
    ok trial of 4 pages: 1 displaced, 0 of 1 placed; accept or discard
    """
}

test "a trial is refused if a setting that follows the back page would disturb a released one" {
  (before, setting, booking, after) = each(
    (4, "color back", "2x100 4 color", 6),
    (4, "news 0 back", "6x520 4", 6),
    (4, "news 0 back", "1x500 4", 6),
    (6, "news 100 back", "2x100 4", 4),
  )
  var desk = desk_after("new a {before}; {setting}; book ad x {booking}; stack; release 4")
  expect desk.send("pages {after}") == would_change(4)
}

test "a trial or a setting can take the color from a released page that has no color ad" {
  var desk = desk_after("new a 4; color back; release 4")
  gray = "  page 4: released, no color, 0 ads, 100% news, depths 520 520 520 520 520 520"
  expect desk.send("pages 6")
    == "ok trial of 6 pages: 0 displaced, 0 of 0 placed; accept or discard"
  dummy = desk.send("dummy")
  expect dummy.lines()[3] == gray
  expect dummy.lines()[5].starts_with("  page 6: draft, color,")

  desk.accepts("discard")
  expect desk.send("color none") == "ok noted"
  expect desk.send("dummy").lines()[3] == gray
}

test "a trial that stacks afresh keeps a released page as it is" {
  var desk = desk_after("""
    new a 4; book kept x 1x50; book middle x 2x300; book wide x 4x300; page 1; pin kept 3; next
    pin middle 3; next; pin wide; done; unpin kept; unpin middle; unpin wide; release 1
    """)
  expect desk.send("pages 2") == """
      middle: page 2, column 3, at the bottom -> page 2, column 5, at the bottom
      wide: page 3, column 3, at the bottom -> page 2, column 1, at the bottom
    ok trial of 2 pages: 2 displaced, 3 of 3 placed; accept or discard
    """
}

// ## Older editions

// The last build without releases wrote this.
const old_edition: List<Text> = [
  "g6REPrb414MsN3lk2XCiBa4D3zCxa1XL/PpBeENiaWcBwBZ6gv9umPsYyAZBeURoZWxkAMA0W4L/bpj7GDICogJ8u3jV",
  "ha4D3zCxa1XL/PpBeURoZWxkAMA0W4L/bpj7GDICg40l3ycrewADAoWuA98wsWtVy/z6QXhDYmlnAcAWeoL/bpj7GMgG",
  "g40l3ycrewABBIUmXyt7cIRemYH3YcAWeoL/bpj7GQgCBmFiQXhBeQShAvFVRd0Uwi8+AgKDLDd5ZNlwogWuA98wsWtV",
  "y/z6QXhDYmlnAcAWeoL/bpj7GMgGQXlEaGVsZADANFuC/26Y+xgyAqICfLt41YWuA98wsWtVy/z6QXlEaGVsZADANFuC",
  "/26Y+xgyAoONJd8nK3sAAwKFrgPfMLFrVcv8+kF4Q2JpZwHAFnqC/26Y+xjIBoONJd8nK3sAAQaFJl8re3CEXpmB92HA",
  "FnqC/26Y+xkIAgZhYkF4QXkGoQLxVUXdFMIvPgICoQJ8u3jVha4D3zCxa1XL/PpBeURoZWxkAMA0W4L/bpj7GDICg40l",
  "3ycrewADAg==",
]

test "an edition and a trial that were saved before releases open unchanged, as drafts" {
  saved = codec.from_base64(old_edition.join("")) else panic("it isn't base64")
  var desk = Desk {}
  desk.state.add("a", bytes.try_decode<Edition>(saved) else panic("it's unreadable"))
  expect desk.send("open a") == "ok opened a: 6 pages of 6x520, with a trial waiting"
  expect desk.send("list") == """
      big (x 6x200 back color): page 6, column 1, at the bottom
      held (y 2x50 any): page 2, column 3, at the bottom, pinned
    ok 2 of 2 placed
    """
  expect desk.send("dummy") == """
      page 1: draft, no color, 0 ads, 100% news, depths 520 520 520 520 520 520
      page 2: draft, no color, 1 ad, 96% news, depths 520 520 470 470 520 520
      page 3: draft, no color, 0 ads, 100% news, depths 520 520 520 520 520 520
      page 4: draft, color, 1 ad, 61% news, depths 320 320 320 320 320 320
    ok 0 of 4 pages released (trial)
    """
  desk.accepts("trial; accept")
}
