import ./desk as desks { desk_after }

test "neighbors of different widths swap without leaving a gap" {
  var desk = desk_after("new friday 4; book a x 3x300 2; book b x 2x250 2; stack")
  expect desk.send("swap a b") == """
      a: page 2, column 1, at the bottom -> page 2, column 3, at the bottom
      b: page 2, column 4, at the bottom -> page 2, column 1, at the bottom
    ok swapped a and b
    """
}

test "ads swap between pages, and those above them settle" {
  var desk = desk_after("""
    new friday 4; book a x 4x100 2-3; book b x 3x200 2-3; book top x 1x50 2-3; stack
    """)
  expect desk.send("swap a b") == """
      a: page 2, column 1, at the bottom -> page 3, column 3, at the bottom
      b: page 3, column 4, at the bottom -> page 2, column 1, at the bottom
      top: page 2, column 1, 100 mm up -> page 2, column 1, 200 mm up
    ok swapped a and b
    """
}

test "a blocked ad can be swapped in" {
  var desk = desk_after("new friday 4; book a x 6x300 2; book b x 6x200 2")
  expect desk.send("swap a b") == "error neither ad is placed"
  desk.accepts("stack")
  expect desk.send("swap a b") == """
      a: page 2, column 1, at the bottom -> BLOCKED: would leave under 40% for news (page 2)
      b: unplaced -> page 2, column 1, at the bottom
    ok swapped a and b
    """
}

test "a swap can't break a rule, move a pin or knock a third ad out" {
  var desk = desk_after("""
    new friday 4; color 4; rivals acme zed; book base x 4x100; book top acme 2x100; book z zed 4x100
    book red x 2x100 color
    """)
  desk.accepts("page 2; pin base; pin top; page 4; pin z; pin red; done")
  for name in ["base", "top", "z", "red"] { desk.accepts("unpin {name}") }

  expect desk.send("swap base red") == "error red can't go there: no color"
  expect desk.send("swap base z") == "error that would leave top with no place on its page"
  expect desk.send("swap base top") == "error base can't go there: nothing level to rest on"
  expect desk.send("swap base base") == "error you named base twice"
  desk.accepts("book twin x 2x100; page 2; pin top")
  expect desk.send("swap top twin") == "error that would move top, which is pinned"
}

test "a swap is refused for the same reason on a left page and a right one" {
  page = each(2, 3)
  var desk = desk_after("new friday 4; book base x 2x80 {page}; book top x 1x60 {page}; stack")
  expect desk.send("swap top base") == "error base can't go there: nothing level to rest on"
}

test "a wider ad swaps into the free columns, and not into its pinned neighbor's" {
  var desk = desk_after("""
    new friday 4; book narrow x 1x100; book wide x 2x100; book neighbor x 2x100
    """)
  desk.accepts("page 2")
  desk.accepts(each("pin neighbor 1; pin narrow 3", "pin narrow 3; pin neighbor 1"))
  desk.accepts("unpin narrow")
  if each(false, true) { desk.accepts("book top x 1x50; pin top 3; unpin top") }

  expect desk.send("swap narrow wide").contains("wide: unplaced -> page 2, column 3, at the bottom")
}

test "any two ads that stand side by side on an otherwise empty page can change sides" {
  (left_width, right_width) = (each(1..4), each(1..4))
  left_column = each(1..8 - left_width - right_width)
  right_column = each(left_column + left_width..8 - right_width)
  var desk = desk_after("new friday 4; book a x {left_width}x100; book b x {right_width}x150")
  desk.accepts("page {each(2, 3)}")
  pins: List<Text> = ["pin a {left_column}", "pin b {right_column}"]
  for line in each(pins, pins.reversed()) + ["unpin a", "unpin b"] { desk.accepts(line) }

  desk.accepts(each("swap a b", "swap b a"))
  from_left = desk.layout().placed.sorted_by(one => one.spot.column)
  expect from_left.map(one => (one.ad.name, one.spot.bottom)) == [("b", 0), ("a", 0)]
}

test "two ads swap under others that stay put, whichever is named first" {
  var desk = desk_after(
    "new g 2; book a x 2x150; book b x 3x150 2; book c x 1x50 2; book d x 3x150 2; stack"
  )
  (first, second) = each(("a", "b"), ("b", "a"))
  expect desk.send("swap {first} {second}") == """
      a: page 2, column 4, at the bottom -> page 2, column 1, at the bottom
      b: page 2, column 1, at the bottom -> page 2, column 3, at the bottom
    ok swapped {first} and {second}
    """
}

test "a swap under other ads can be swapped back" {
  var desk = desk_after("""
    new h 2; book a x 1x100; book b x 4x100 2; book c x 3x100; book d x 1x100; stack; swap b d
    """)
  (first, second) = each(("b", "d"), ("d", "b"))
  expect desk.send("swap {first} {second}") == """
      b: page 2, column 2, at the bottom -> page 2, column 1, at the bottom
      d: page 2, column 1, at the bottom -> page 2, column 5, at the bottom
    ok swapped {first} and {second}
    """
}

test "an ad from higher up swaps down beside the one that slides over for it" {
  var desk = desk_after("""
    new a 2; book base x 4x100; book middle x 1x50; book top x 1x60; page 2; pin base 1
    pin middle 3; pin top 3; unpin base; unpin top; done
    """)
  expect desk.send("swap base top") == """
      base: page 2, column 1, at the bottom -> page 2, column 2, at the bottom
      top: page 2, column 3, 150 mm up -> page 2, column 1, at the bottom
    ok swapped base and top
    """
}
