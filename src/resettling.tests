import ./desk as desks { desk_after }

test "when an ad is canceled, those above it fall" {
  var desk = desk_after("new friday 4; book base x 4x150 2; book top x 2x100 2; stack")
  expect desk.send("cancel base") == """
      top: page 2, column 1, 150 mm up -> page 2, column 1, at the bottom
    ok canceled base
    """
  expect desk.send("cancel base") == "error there's no ad base"
}

test "an ad that loses half of its support is taken off, and reported" {
  var desk = desk_after("""
    new friday 2; book a x 3x270 2; book plug x 1x10 1; book banner x 6x40; book b x 3x270
    """)
  desk.accepts("page 2; pin a 1; pin b 4; pin banner; done; stack")
  for name in ["a", "banner"] { desk.accepts("unpin {name}") }

  expect desk.send("cancel a") == """
      banner: page 2, column 1, 270 mm up -> BLOCKED: nothing level to rest on (pages 1-2)
    ok canceled a
    """
}
