// Random sessions on a small paper. The designer has every reply judged, so a test needs only to
// set up the kind of page on which its rule comes into play.
import random
import ./designer as designers { Designer }
import ./model as models { Booking, columns }

test "whatever a designer types, what's printed is true and keeps every rule" (seed: u32) {
  var designer = Designer(seed)
  for _ in 0..100 { designer.type_something() }
}

test "whatever a designer types, a released page keeps its ads until it's recalled" (seed: u32) {
  var designer = Designer(seed)
  for _ in 0..12 { designer.book() }

  designer.stack()
  for _ in 0..16 {
    if designer.rng.below(2) == 0 { designer.release() } else { designer.recall() }
    designer.check_edition()
    for _ in 0..5 { designer.type_something() }
  }
}

// Many of the ads are held in place by a pin or a release, or stand near a rival.
test "a correction changes one advertiser alone, and only a rival stops it" (seed: u32) {
  var designer = Designer(seed)
  for _ in 0..3 { designer.declare_rivals() }
  for _ in 0..10 { designer.book_small() }

  designer.stack()
  for _ in 0..4 { designer.pin() }

  designer.release()
  for _ in 0..15 {
    designer.correct()
    designer.check_edition()
  }
}

// The ads are small and stand side by side, with room to spare.
test "on pages that were laid by hand, a swap disturbs no ad that it needn't" (seed: u32) {
  var designer = Designer(seed)
  for _ in 0..7 { designer.book_small() }
  for _ in 0..15 { designer.pin() }
  for _ in 0..15 { designer.unpin() }
  for _ in 0..30 { designer.swap() }
}

test "two ads that can change places under others do so, and nothing else moves" (seed: u32) {
  var designer = Designer(seed)
  designer.lay_bricks()
  for _ in 0..30 { designer.swap() }

  designer.check_edition()
}

test "an ad that can slide under others is pinned there, and nothing else moves" (seed: u32) {
  var designer = Designer(seed)
  designer.lay_bricks()
  for _ in 0..30 {
    designer.pin_at(designer.pick_ad(), 1 + designer.rng.below(columns))
    for _ in 0..3 { designer.unpin() }
  }

  designer.check_edition()
}

// The ads are large, so the paper is full with only a few to a page.
test "a trial of a full paper drops no ad for those of lower rank" (seed: u32) {
  var designer = Designer(seed)
  designer.try_page_count()
  for _ in 0..2 { designer.declare_rivals() }

  designer.set_color()
  for _ in 0..designer.rng.below(3) { designer.set_news() }

  for number in 0..12 {
    designer.submit("ad{number}", Booking {
      advertiser: designer.pick_firm(),
      width: 2 + designer.rng.below(3),
      height: [50, 100, 100, 120, 175][designer.rng.below(5)],
      promise: designer.pick(["any", "any", "any", "any", "left", "right", "3-5", "back", "2"]),
      is_color: designer.rng.below(10) == 0,
    })
  }

  for _ in 0..6 {
    designer.stack()
    if designer.rng.below(3) == 0 { designer.pin() } else { designer.unpin() }
    designer.try_page_count()
  }
}

// The ads are shallow, so that a page has ads of several ranks.
test "a trial drops no ad for those of lower rank that share a page with its equals" (seed: u32) {
  var designer = Designer(seed)
  designer.try_page_count()
  designer.declare_rivals()
  for _ in 0..16 {
    width = [1, 2, 2, 4, 4][designer.rng.below(5)]
    height = [25, 25, 50, 75][designer.rng.below(4)]
    promise = designer.pick(["any", "any", "any", "any", "left", "right", "3-5", "back"])
    designer.book_plain(width, height, promise)
  }

  for _ in 0..6 {
    designer.stack()
    designer.try_page_count()
  }
}

// The paper has many pins and many pairs of rivals.
test "neither a pin nearby nor a facing rival costs an ad its rank in a trial" (seed: u32) {
  var designer = Designer(seed)
  designer.try_page_count()
  for _ in 0..8 { designer.declare_rivals() }
  for _ in 0..12 {
    width = [1, 1, 2, 3, 4][designer.rng.below(5)]
    height = [25, 50, 100][designer.rng.below(3)]
    promise = designer.pick(["any", "any", "any", "left", "right", "3-5", "back", "2"])
    designer.book_plain(width, height, promise)
  }

  for _ in 0..6 {
    designer.stack()
    for _ in 0..3 { designer.pin() }

    designer.unpin()
    designer.try_page_count()
  }
}

// A displaced ad of full width has to wait for others to make it a level base.
test "a trial drops no ad for late bookings of its rank or lower" (seed: u32) {
  var designer = Designer(seed), rng = random.new(seed)
  designer.declare_rivals()
  designer.change("news 100 2", (edit model) => model.news.push(("2", 100)))
  designer.book_plain(1 + rng.below(2), 25, "front")
  designer.pin_at("ad0", none)
  for _ in 0..1 + rng.below(2) { designer.book_plain(1 + rng.below(2), 25, "any") }
  for _ in 0..1 + rng.below(2) {
    designer.book_plain(columns, 25, designer.pick(["right", "right", "any"]))
  }

  designer.stack()
  for _ in 0..1 + rng.below(3) {
    designer.book_plain(1 + rng.below(2), 10, designer.pick(["right", "right", "any", "front"]))
  }

  designer.try_pages(2)
}

// The ads are large, and their promises overlap.
test "stack leaves out no promised ad for those with no promise" (seed: u32) {
  var designer = Designer(seed), rng = random.new(seed)
  for promise in ["2-3", "right", "right", "left", "back", "any", "any"] {
    width = if promise == "back" { 1 + rng.below(2) } else { 2 + rng.below(3) }
    designer.book_plain(width, 60 + 20 * rng.below(4), promise)
  }

  for _ in 0..3 {
    designer.stack()
    designer.pin()
    designer.declare_rivals()
  }
}
