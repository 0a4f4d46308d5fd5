// Pins and swaps of an ad that another rests on.
import ./desk as desks { Desk, desk_after }

// `top` is pinned in this column, on an ad that fills the first four.
fn with_top_pinned(column: Int) -> Desk {
  desk_after("""
    new i 4; book base x 4x100; book top x 2x60; page 2; pin base 1; pin top {column}; unpin base
    """)
}

test "an ad swaps in under a pinned one, if it has the height to hold it up" {
  var desk = with_top_pinned(3)
  desk.accepts("done; book other y 2x100; book short y 2x90")
  expect desk.send("swap base short") == "error that would move top, which is pinned"
  expect desk.send("swap base other") == """
      base: page 2, column 1, at the bottom -> waiting to be stacked
      other: unplaced -> page 2, column 3, at the bottom
    ok swapped base and other
    """
  expect desk.send("list").contains("top (x 2x60 any): page 2, column 3, 100 mm up, pinned")
}

test "an ad can't swap in under another if that would break a rule, or move a pin" {
  (lines, refusal) = each(
    ("book other y 2x100 color", "other can't go there: no color"),
    ("book other y 2x100 right", "other can't go there: not its promised position"),
    ("book other y 2x100; rivals x y", "that would leave top with no place on its page"),
    ("book other y 2x100; pin base", "that would move base, which is pinned"),
    ("book other y 2x100; release 2", "that would change page 2, which is released"),
  )
  var desk = with_top_pinned(3)
  desk.accepts(lines)
  expect desk.send("swap base other") == "error {refusal}"
}

test "a pin slides an ad along under another" {
  var desk = with_top_pinned(3)
  if each(false, true) { desk.accepts("unpin top") }
  reply = desk.send("pin base 2")
  expect reply.ends_with("""
      base: page 2, column 1, at the bottom -> page 2, column 2, at the bottom
    ok pinned base
    """)
  expect reply.count(" -> ") == 1
  expect desk.send("list").contains("top (x 2x60 any): page 2, column 3, 100 mm up")
}

test "a pin doesn't slide an ad so far that the one on it would overhang" {
  var desk = with_top_pinned(1)
  before = desk.send("list")
  expect desk.send("pin base 2") == "error base can't go there: nothing level to rest on"
  expect desk.send("list") == before
}
