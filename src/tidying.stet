// Once each ad has its page, this looks for a neater way to stack each page.
import random
import ./layouts { Layout }
import ./placements { Ad, Placement }
import ./plans { PageNumber, Plan }
import ./stacker { Style, climb, place_at_best }

// How many ads may be put down in the search on one page, so a crowded page gets fewer tries.
const effort_per_page = 600

// `stacked` is `base` with more ads added. Only those move, and each stays on its page.
pub fn tidy(base: Layout, stacked: Layout) -> Layout {
  var tidied = copy base
  for page, added in stacked.placed[base.placed.size..].group_by(one => one.spot.page) {
    fixed = base.on_page(page)
    var sketch = sketch_of(base.plan, (fixed + added).map(one => one.ad))
    sketch.place_all(fixed)
    neater = neatest(sketch, page, climb(stacked.skyline(page), page))
    tidied.place_all(neater else added)
  }

  tidied
}

// A small layout for trying out one page. Leave out any ad that has a rival in sight of it.
fn sketch_of(plan: Plan, ads: [Ad]) -> Layout {
  var sketch = Layout(Plan { ..plan, rivals: Set() })  // They're slow to copy.
  for ad in ads {
    sketch.book(ad) catch _ { panic("it was booked before") }
  }

  sketch
}

// Looks for places for all the sketch's unplaced ads, with a skyline that climbs by `max_climb` at
// most. It starts with the widest first, and keeps any exchange in that order that does no harm.
fn neatest(sketch: Layout, page: PageNumber, max_climb: Int) -> List<Placement>? {
  var order = sketch.unplaced().sorted_by(ad => (-ad.size.width, -ad.size.height))
  var best: List<Placement>? = none, best_flaws = (order.size + 1, 0)
  var rng = random.new(0)  // The same bookings always give the same page.
  for attempt in 0..effort_per_page.ceil_div(order.size) {
    var candidate = copy order
    if attempt > 0 { candidate.swap(rng.below(order.size), rng.below(order.size)) }
    drafted = stack_in_order(sketch, page, candidate, Style.all[attempt % Style.all.size])
    flaws = (drafted.bookings.size - drafted.placed.size, climb(drafted.skyline(page), page))
    if flaws > best_flaws { continue }

    order = candidate
    best_flaws = flaws
    if flaws <= (0, max_climb) { best = copy drafted.placed[sketch.placed.size..] }
    if flaws == (0, 0) { break }
  }

  best
}

fn stack_in_order(sketch: Layout, page: PageNumber, ads: [Ad], style: Style) -> Layout {
  var drafted = copy sketch
  for ad in ads {
    spots = drafted.openings(ad, page) catch _ { continue }
    place_at_best(edit drafted, ad, spots, style)
  }

  drafted
}
