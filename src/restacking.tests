import ./desk as desks { desk_after }

test "stack keeps an arrangement that fits more than a fresh one would" {
  var desk = desk_after("""
    new friday 2; book a x 5x100 2; book b x 5x150 2; book base x 5x150; book tall x 2x300 1; page 1
    pin base; pin tall; done
    """)
  expect desk.send("stack") == "ok 4 of 4 placed"
  for name in ["base", "tall"] { desk.accepts("unpin {name}") }

  expect desk.send("stack") == "ok 4 of 4 placed"
}
