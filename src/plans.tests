import ./desk as desks { desk_after }

test "a color ad waits for a color page, and comes off when the page loses its color" {
  var desk = desk_after(["new friday 8", "book roses flo 2x100 color"])
  expect desk.send("stack").contains("BLOCKED: no color (pages 1-8)")
  desk.accepts("color front back")
  desk.accepts("stack")
  expect desk.send("color none") == """
      roses: page 8, column 1, at the bottom -> BLOCKED: no color (pages 1-8)
    ok noted
    """
}

test "a larger ad without color doesn't take the only color page" {
  var desk = desk_after(["new friday 4", "color 2", "book gray x 6x300", "book red y 6x250 color"])
  expect desk.send("stack") == "ok 2 of 2 placed"
}

test "rivals may be back to back, but not on one page or facing pages" {
  (first, second) = (each(1..7), each(1..7))
  var desk = desk_after(["new friday 6", each("rivals ACME zed", "rivals zed acme")])
  desk.accepts("book a Acme 1x50 {first}")
  desk.accepts("book z zed 1x50 {second}")
  meet = first == second or [(2, 3), (3, 2), (4, 5), (5, 4)].has((first, second))
  expect desk.send("stack").ends_with(if meet { "1 of 2 placed" } else { "2 of 2 placed" })
}

test "declaring rivals parts two ads that already face each other, until a truce" {
  var desk = desk_after(["new friday 4", "book a acme 2x50 2", "book z zed 1x50 3", "stack"])
  expect desk.send("rivals acme zed") == """
      z: page 3, column 6, at the bottom -> BLOCKED: rival acme is on the spread (page 3)
    ok noted
    """
  expect desk.send("plan").contains("rivals: acme and zed")
  desk.accepts("truce zed acme")
  expect desk.send("stack") == "ok 2 of 2 placed"
  expect desk.send("truce zed acme") == "error zed and acme aren't rivals"
  expect desk.send("rivals zed zed") == "error you named zed twice"
}
