import ./desk as desks { desk_after }

test "a page is drawn to scale, with color ads hatched" {
  var desk = desk_after("""
    new friday 4 3x200; color 3; book sofas acme 2x80 3; book roses flo 1x60 3 color; stack
    """)
  expect desk.send("page 3") == """
       200 +--------------------------------+
           |. . . . . . . . . . . . . . . . |
           |. . . . . . . . . . . . . . . . |
       140 |. . . . . . . . . . .+----------+
           |. . . . . . . . . . .|/ roses //|
           |. . . . . . . . . . .|// flo ///|
        80 |. . . . . +----------+----------+
           |. . . . . |        sofas        |
           |. . . . . |        acme         |
           |. . . . . |        2x80         |
         0 +----------+---------------------+
                1          2          3
      sofas (acme 2x80 3): page 3, column 2, at the bottom
      roses (flo 1x60 3 color): page 3, column 3, 80 mm up
    ok page 3 of 4: right, color, 63% news
    """
}

test "even the thinnest ads show their names" {
  var desk = desk_after("new friday 2 1x60; book a x 1x1 2; book a-very-long-name x 1x1 2; stack")
  expect desk.send("page 2").starts_with("""
        60 +----------+
         2 +----------+
           |a-very-lo~|
         1 +----------+
           |    a     |
         0 +----------+
    """)
}

test "a small color ad whose name fills it is drawn with no hatching" {
  var desk = desk_after("new d 4; color 2")
  expect desk.send("book bouquets interflora 1x50 color 2")
    == "ok booked bouquets (interflora 1x50 2 color)"
  desk.accepts("stack")
  reply = desk.send("page 2")
  expect reply.contains("| bouquets |") and not reply.contains("/")
  expect reply.ends_with("ok page 2 of 4: left, color, 98% news")
}

test "page mode turns pages until it's left" {
  var desk = desk_after("new friday 2")
  expect desk.send("page 3") == "error there's no page 3"
  expect desk.send("page 1").ends_with("ok page 1 of 2: right, no color, 100% news")
  expect desk.send("prev") == "error there's no page 0"
  expect desk.send("next").ends_with("ok page 2 of 2: left, no color, 100% news")
  expect desk.send("next") == "error there's no page 3"
  expect desk.send("done") == "ok left page mode"
  expect desk.send("prev") == "error that needs page mode; try page 1"
}

test "opening an edition leaves page mode, and done is harmless outside it" {
  var desk = desk_after("new e 4; page 2; open e")
  expect desk.send("next") == "error that needs page mode; try page 1"
  expect desk.send("done") == "ok left page mode"
}

test "in page mode, a change draws the page again" {
  var desk = desk_after("new friday 2; book sofas acme 1x100; page 2")
  expect desk.send("stack").contains("|  sofas   |")
}

test "prev turns back from a page that's gone, to the last one" {
  var desk = desk_after("new e 8; page 8; pages 4; accept")
  reply = desk.send("prev")
  expect reply.ends_with("ok page 4 of 4: left, no color, 100% news")
  expect reply == desk.send("page 4")
}

test "from any page, however the page count changes, next and prev open the nearest page that way" {
  (before, other) = each((2, 6), (4, 8), (6, 4), (8, 2))
  ending = each("", "accept", "discard")
  is_opened_in_trial = each(false, true)
  open = each(1..1 + if is_opened_in_trial { other } else { before })
  var desk = desk_after("new friday {before}")
  lines: List<Text> = ["page {open}", "pages {other}"]
  for line in if is_opened_in_trial { lines.reversed() } else { lines } { desk.accepts(line) }

  if ending != "" { desk.accepts(ending) }
  pages = List.filled_by(if ending == "discard" { before } else { other }, index => index + 1)
  (turn, nearest, adjacent) = each(
    ("prev", pages.filter(page => page < open).last(), open - 1),
    ("next", pages.filter(page => page > open).first(), open + 1),
  )
  reply = desk.send(turn)
  expect desk.session.page == (nearest else open)
  expect reply == match nearest {
    some(page) => desk.send("page {page}")
    none => "error there's no page {adjacent}"
  }
}
