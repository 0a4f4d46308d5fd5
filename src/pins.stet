// Where `pin` puts its ad. The edition keeps the pins themselves.
import ./hand_moves { check_may_move, check_none_dropped, replaced }
import ./layouts { Layout, is_layout_of }
import ./names { Name }
import ./placements { Placement, Spot }
import ./plans { Columns, PageNumber }
import ./refusals { Refusal }
import ./resettling { resettle }
import ./stacker

// With no column, an ad that's on the page stays where it is, and any other gets the best opening.
pub fn bring_to_page(layout: Layout, name: Name, page: PageNumber, column: Columns?) -> Layout {
  claim if succeeds { is_layout_of(result, layout.bookings, layout.plan) }
  claim if succeeds {
    any one in result.placed {
      one.ad.name == name
        and one.spot.page == page
        and (column is none or column == one.spot.column)
    }
  }

  // A trial may have ended since the designer opened this page.
  if page > layout.plan.page_count { fail Refusal.no_such_page(page) }
  ad = layout.booking(name)
  if layout.spot_of(name) is some(spot)
      and spot.page == page
      and (column else spot.column) == spot.column {
    return layout
  }

  layout.plan.check_draft(page)
  check_may_move(layout, name)
  if column is some(chosen)
      and layout.placement_of(name) is some(own)
      and own.spot.page == page
      and slid_under(layout, own, chosen) is some(slid) {
    return slid
  }

  others = layout.placed.filter(one => one.ad.name != name)
  var next = resettle(layout.cleared(layout.plan), others)
  check_none_dropped(next, others)
  {
    match column {
      // allow(slow-guard): Placing an ad scans the layout anyway.
      some(chosen) => next.place(ad, page, chosen)
      none => stacker.place_at_best(edit next, ad, next.openings(ad, page))
    }
  } catch obstacle {
    fail Refusal.blocked(name, obstacle)
  }

  next
}

// Moves an ad along its page, under those that rest on it. It's none if nothing does, or if
// that would break a rule.
fn slid_under(layout: Layout, one: Placement, column: Columns) -> Layout? {
  if not layout.placed.any(above => above.rests_on(one)) { return none }
  replaced(layout, [one], [Placement { ad: one.ad, spot: Spot { ..one.spot, column } }])
}
