// What `pin` and `swap` have in common.
import ./layouts { Layout, is_layout_of }
import ./mockups { Mockup }
import ./names { Name }
import ./placements { Placement }
import ./refusals { Refusal }

// The edition would refuse too, but a released page has no openings, so an attempt to move the ad
// could fail first, with a less helpful refusal.
pub fn check_may_move(layout: Layout, name: Name) {
  if layout.spot_of(name) is some(spot) { layout.plan.check_draft(spot.page) }
}

pub fn check_none_dropped(layout: Layout, wanted: [Placement]) {
  for one in wanted {
    if not layout.is_placed(one.ad.name) { fail Refusal.would_drop(one.ad.name) }
  }
}

// The layout with `moved` in place of `lifted`, on the same pages. It's none if that breaks a rule.
pub fn replaced(layout: Layout, lifted: [Placement], moved: [Placement]) -> Layout? {
  claim if result is some(next) { is_layout_of(next, layout.bookings, layout.plan) }
  claim if result is some(next) {
    every one in moved { is_in_its_column(next, one) }
  }

  pages = Set.of(lifted.map(one => one.spot.page))
  others = layout.placed.filter(one => pages.has(one.spot.page) and not lifted.has(one))
  wanted = (others + moved).sorted_by(one => one.spot.bottom)
  for page, on_page in wanted.group_by(one => one.spot.page) {
    var mockup = Mockup(layout.plan, page)
    _ = mockup.lower(on_page)
    if mockup.placed != on_page { return none }
  }

  // The shapes fit, which leaves promises, color and rivals.
  var next = copy layout
  for page in pages { next.clear_page(page) }
  for at, one in wanted {
    invariant every earlier in wanted[..at] { is_in_its_column(next, earlier) }

    // allow(slow-guard): Placing an ad scans the layout anyway.
    next.place(one.ad, one.spot.page, one.spot.column) catch _ { return none }
  }

  next
}

spec fn is_in_its_column(layout: Layout, wanted: Placement) -> Bool {
  any one in layout.placed {
    one.ad == wanted.ad
      and one.spot.page == wanted.spot.page
      and one.spot.column == wanted.spot.column
  }
}
