import ./desk as desks { desk_after }

test "small ads that were placed first don't leave a tower and a pit" {
  var desk = desk_after("new friday 2")
  for index, ad in ["2x50 2", "3x50 2", "2x100 2", "1x200 2", "2x200", "2x150", "2x50", "1x50"] {
    desk.accepts("book ad{index} x {ad}")
  }

  base = desk.layout()
  var rough = copy base
  rough.place_all(stack_in_order(Mockup(base.plan, 2), base.bookings, :spread).placed)
  expect rough.placed.size == 8 and not rough.skyline(2).reversed().is_sorted()
  neat = tidy(base, rough)
  expect neat.placed.size == 8 and neat.skyline(2).reversed().is_sorted()
}

test "a full paper has every ad placed, and nearly every page steps down from its corner" {
  var desk = desk_after("new friday 24; color front back 2-3 12-13; rivals firm1 firm2")
  var rng = random.new(each(1, 2, 3))
  for index in 0..90 {
    width = [1, 1, 2, 2, 2, 3, 3, 4, 6][rng.below(9)]
    height = [50, 80, 100, 130, 150, 200, 260][rng.below(7)]
    extra = ["", "", "", "", "", "right", "left", "2-9", "color"][rng.below(9)]
    desk.accepts("book ad{index} firm{rng.below(30)} {width}x{height} {extra}")
  }

  expect desk.send("stack") == "ok 90 of 90 placed"
  layout = desk.layout()
  expect layout.plan.pages().count(page => climb(layout.skyline(page), page) > 0) <= 1
}
