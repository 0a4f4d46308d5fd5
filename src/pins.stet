// Where `pin` puts its ad. The edition keeps the pins themselves.
import ./hand_moves { check_may_move, check_none_dropped, replaced }
import ./layouts { Layout, is_layout_of }
import ./names { Name }
import ./placements { Ad, Placement, Spot }
import ./plans { Columns, PageNumber }
import ./refusals { Refusal }
import ./resettling { resettle }
import ./stacker

// With no column, an ad that's on the page stays where it is, and any other gets the best opening.
pub fn bring_to_page(layout: Layout, name: Name, page: PageNumber, column: Columns?) -> Layout {
  claim if succeeds { is_layout_of(result, layout.bookings, layout.plan) }
  claim if succeeds {
    any one in result.placed {
      one.ad.name == name
        and one.spot.page == page
        and (column is none or column == one.spot.column)
    }
  }

  // A trial may have ended since the designer opened this page.
  if page > layout.plan.page_count { fail Refusal.no_such_page(page) }
  ad = layout.booking(name)
  if is_already_there(layout, name, page, column) { return layout }

  layout.plan.check_draft(page)
  check_may_move(layout, name)

  // A slide comes first, since it moves no other ad. If that can't be done, lowering the ad either
  // works or supplies the refusal.
  slid_under(layout, name, page, column) else lowered(layout, ad, page, column)
}

fn is_already_there(layout: Layout, name: Name, page: PageNumber, column: Columns?) -> Bool {
  spot = layout.spot_of(name) else return false
  spot.page == page and (column else spot.column) == spot.column
}

// Moves an ad along its own page to a given column, under those that rest on it. It's none if
// that's not what was asked, if nothing rests on it, or if that would break a rule.
fn slid_under(layout: Layout, name: Name, page: PageNumber, column: Columns?) -> Layout? {
  one = try layout.placement_of(name)
  slid = Placement { ad: one.ad, spot: Spot { ..one.spot, column: try column } }
  if one.spot.page != page or not layout.placed.any(above => above.rests_on(one)) { return none }
  replaced(layout, [one], [slid])
}

// Lifts the ad out, lets those above it fall, and lowers it onto the page.
fn lowered(layout: Layout, ad: Ad, page: PageNumber, column: Columns?) -> Layout {
  others = layout.placed.filter(one => one.ad.name != ad.name)
  var next = resettle(layout.cleared(layout.plan), others)
  check_none_dropped(next, others)
  {
    match column {
      // allow(slow-guard): Placing an ad scans the layout anyway.
      some(chosen) => next.place(ad, page, chosen)
      none => stacker.place_at_best(edit next, ad, next.openings(ad, page))
    }
  } catch obstacle {
    fail Refusal.blocked(ad.name, obstacle)
  }

  next
}
