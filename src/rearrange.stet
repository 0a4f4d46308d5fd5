// Changes that disturb ads which are already placed. Each builds a new layout from the bottom up,
// so an ad that loses its support falls, and every rule is applied again.
import ./layouts { Layout }
import ./names { Name }
import ./placements { Placement }
import ./plans { Plan }
import ./stacker

pub fn cancel(layout: Layout, name: Name) -> Layout {
  resettle(layout.cleared_without(name), layout.placed.filter(one => one.ad.name != name))
}

pub fn replan(layout: Layout, plan: Plan) -> Layout {
  resettle(layout.cleared(plan), layout.placed)
}

// Puts each ad back in its own column, or failing that on its own page, or else leaves it out.
fn resettle(take layout: Layout, placements: [Placement]) -> Layout {
  var loose = List<Placement>()
  for one in placements {
    layout.place(one.ad, one.spot.page, one.spot.column) catch _ { loose.push(one) }
  }

  for one in loose {
    spots = layout.openings(one.ad, one.spot.page) catch _ { continue }
    stacker.place_at_best(edit layout, one.ad, spots)
  }

  layout
}
