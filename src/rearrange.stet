// Changes that disturb ads which are already placed. Each builds a new layout from the bottom up,
// so an ad that loses its support falls, and every rule is applied again.
import ./editions { Edition }
import ./layouts { Layout }
import ./names { Name }
import ./placements { Placement }
import ./plans { Columns, PageNumber, Plan }
import ./refusals { Refusal }
import ./stacker

pub fn cancel(layout: Layout, name: Name) -> Layout {
  resettle(layout.cleared_without(name), layout.placed.filter(one => one.ad.name != name))
}

// Stacks everything afresh, apart from what the pins hold.
pub fn restack(edition: Edition) -> Layout {
  stacker.complete(resettle(edition.layout.cleared(edition.layout.plan), held_by_pins(edition)))
}

// What the pins hold goes back first, so that it's the other ad that gives way in a conflict.
pub fn replan(edition: Edition, plan: Plan) -> Layout {
  held = held_by_pins(edition)
  resettle(
    edition.layout.cleared(plan),
    held + edition.layout.placed.filter(one => not held.has(one)),
  )
}

// With no column, an ad that's on the page stays where it is, and any other gets the best opening.
pub fn bring_to_page(layout: Layout, name: Name, page: PageNumber, column: Columns?) -> Layout {
  ad = layout.booking(name)
  if layout.spot_of(name) is some(spot)
      and spot.page == page
      and (column else spot.column) == spot.column {
    return layout
  }

  others = layout.placed.filter(one => one.ad.name != name)
  var next = resettle(layout.cleared(layout.plan), others)
  check_none_dropped(next, others)
  {
    match column {
      some(chosen) => next.place(ad, page, chosen)
      none => stacker.place_at_best(edit next, ad, next.openings(ad, page))
    }
  } catch obstacle {
    fail Refusal.blocked(name, obstacle)
  }

  next
}

fn check_none_dropped(layout: Layout, wanted: [Placement]) {
  for one in wanted {
    if not layout.is_placed(one.ad.name) { fail Refusal.would_drop(one.ad.name) }
  }
}

// The pinned ads and all that they rest on, from the bottom up.
fn held_by_pins(edition: Edition) -> List<Placement> {
  var held = List<Placement>()
  for one in reverse edition.layout.placed {
    if edition.pins.has(one) or held.any(above => above.shares_column(one)) { held.push(one) }
  }

  held.reversed()
}

// Puts each ad back in its own column, or failing that on its own page, or else leaves it out.
fn resettle(take layout: Layout, placements: [Placement]) -> Layout {
  var loose = List<Placement>()
  for one in placements {
    layout.place(one.ad, one.spot.page, one.spot.column) catch _ { loose.push(one) }
  }

  for one in loose {
    spots = layout.openings(one.ad, one.spot.page) catch _ { continue }
    stacker.place_at_best(edit layout, one.ad, spots)
  }

  layout
}
