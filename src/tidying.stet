// Once each ad has its page, this looks for a neater way to stack each page.
import random
import ./layouts { Layout }
import ./mockups { Mockup }
import ./placements { Ad, Placement }
import ./stacker { Style, climb }

// How many ads may be put down in the search on one page, so a crowded page gets fewer tries.
const effort_per_page = 600

// `stacked` is `base` with more ads added. Only those move, and each stays on its page.
pub fn tidy(base: Layout, stacked: Layout) -> Layout {
  var tidied = copy base
  for page, added in stacked.placed[base.placed.size..].group_by(one => one.spot.page) {
    var start = Mockup(base.plan, page)
    for one in base.on_page(page) { start.put(one.ad, one.spot) }

    neater = neatest(start, added.map(one => one.ad), climb(stacked.skyline(page), page))
    tidied.place_all(neater else added)
  }

  tidied
}

// Looks for places for all these ads, with a skyline that climbs by `max_climb` at most. It starts
// with the widest first, and keeps any exchange in that order that does no harm.
fn neatest(start: Mockup, ads: [Ad], max_climb: Int) -> List<Placement>? {
  var order = ads.sorted_by(ad => (-ad.size.width, -ad.size.height))
  var best: List<Placement>? = none, best_flaws = (order.size + 1, 0)
  var rng = random.new(0)  // The same bookings always give the same page.
  for attempt in 0..effort_per_page.ceil_div(order.size) {
    var candidate = copy order
    if attempt > 0 { candidate.swap(rng.below(order.size), rng.below(order.size)) }
    stacked = stack_in_order(copy start, candidate, Style.all[attempt % Style.all.size])
    added = stacked.placed[start.placed.size..]
    flaws = (ads.size - added.size, climb(stacked.skyline, start.page))
    if flaws > best_flaws { continue }

    order = candidate
    best_flaws = flaws
    if flaws <= (0, max_climb) { best = copy added }
    if flaws == (0, 0) { break }
  }

  best
}

fn stack_in_order(take mockup: Mockup, ads: [Ad], style: Style) -> Mockup {
  from mockup

  for ad in ads { mockup.put_at_best(ad, style) }

  mockup
}
