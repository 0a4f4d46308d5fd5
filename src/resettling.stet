// Puts the placed ads back after a booking has gone or the plan has changed. The layout is rebuilt
// from the bottom up, so an ad that loses its support falls, and every rule is applied again.
import ./editions { Edition }
import ./layouts { Layout, is_layout_of }
import ./names { Name }
import ./placements { Placement, with_supports }
import ./plans { Plan }
import ./stacker

pub fn cancel(layout: Layout, name: Name) -> Layout {
  claim if succeeds {
    is_layout_of(result, layout.bookings.filter(ad => ad.name != name), layout.plan)
  }

  resettle(layout.cleared_without(name), layout.placed.filter(one => one.ad.name != name))
}

// Only what releases and pins hold is left standing.
pub fn strip_to_held(edition: Edition, plan: Plan) -> Layout {
  claim is_layout_of(result, edition.layout.bookings, plan)

  resettle(edition.layout.cleared(plan), held_in_place(edition))
}

// What's held goes back first, so that it's the other ad that gives way in a conflict.
pub fn replan(edition: Edition, plan: Plan) -> Layout {
  claim is_layout_of(result, edition.layout.bookings, plan)

  held = held_in_place(edition)
  resettle(
    edition.layout.cleared(plan),
    held + edition.layout.placed.filter(one => not held.has(one)),
  )
}

// The released pages' ads come first, so that they prevail even over a pinned rival.
fn held_in_place(edition: Edition) -> List<Placement> {
  layout = edition.layout
  released = layout.placed.filter(one => layout.plan.is_released(one.spot.page))
  others = layout.placed.filter(one => not layout.plan.is_released(one.spot.page))
  released + with_supports(others, one => edition.pins.has(one))
}

// Puts each ad back in its own column, or failing that on its own page, or else leaves it out.
pub fn resettle(take layout: Layout, placements: [Placement]) -> Layout {
  claim is_layout_of(result, old layout.bookings, old layout.plan)

  var loose = List<Placement>()
  for one in placements {
    // allow(slow-guard): Placing an ad scans the layout anyway.
    layout.place(one.ad, one.spot.page, one.spot.column) catch _ { loose.push(one) }
  }

  place_on_own_pages(edit layout, loose)
  layout
}

pub fn place_on_own_pages(edit layout: Layout, loose: [Placement]) {
  for one in loose {
    spots = layout.openings(one.ad, one.spot.page) catch _ { continue }
    stacker.place_at_best(edit layout, one.ad, spots)
  }
}
