import ./desk as desks { Desk, desk_after }

// Only pages 4 and 6 take ads. `big` is on the back page, and `fill` is on page 4.
fn two_open_pages(promise_of_fill: Str) -> Desk {
  desk_after([
    "new a 6",
    "news 100 1-3",
    "news 100 5",
    "book big x 6x300 back",
    "book fill y 6x300 {promise_of_fill}",
    "stack",
  ])
}

test "the back-page ad takes the new back page from an ad of lower rank" {
  (promise, reason) = each(
    ("any", "would leave under 100% for news (pages 1-3); would leave under 40% for news (page 4)"),
    ("left", "would leave under 100% for news (page 2); would leave under 40% for news (page 4)"),
    ("4-6", "would leave under 40% for news (page 4)"),
  )
  var desk = two_open_pages(promise)
  expect desk.send("pages 4") == """
      big: page 6, column 1, at the bottom -> page 4, column 1, at the bottom
      fill: page 4, column 1, at the bottom -> BLOCKED: {reason}
    ok trial of 4 pages: 2 displaced, 1 of 2 placed; accept or discard
    """
}

test "an ad with a pin, or of equal rank, doesn't give way" {
  promise = each("any", "4", "4-4")
  var desk = two_open_pages(promise)
  if promise == "any" {
    for line in ["page 4", "pin fill", "done"] { desk.accepts(line) }
  }

  expect desk.send("pages 4") == """
      big: page 6, column 1, at the bottom -> BLOCKED: would leave under 40% for news (page 4)
    ok trial of 4 pages: 1 displaced, 1 of 2 placed; accept or discard
    """
}
