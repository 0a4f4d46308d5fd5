// Changes that disturb ads which are already placed. Each builds a new layout from the bottom up,
// so an ad that loses its support falls, and every rule is applied again.
import ./editions { Edition }
import ./giving_way/stack_moves { honor_promises }
import ./giving_way/stack_rules { puts_promises_first }
import ./giving_way/trial_moves { complete_trial }
import ./giving_way/trial_rules { drops_only_by_rank }
import ./layouts { Layout, is_layout_of }
import ./names { Name }
import ./placements { Ad, Placement, with_supports }
import ./plans { Columns, PageCount, PageNumber, Plan }
import ./preferences { Preference, drops_only_for_gain, keeping_all_loses_nothing }
import ./refusals { Refusal }
import ./slides
import ./stacker

pub fn cancel(layout: Layout, name: Name) -> Layout {
  claim if succeeds {
    is_layout_of(result, layout.bookings.filter(ad => ad.name != name), layout.plan)
  }

  resettle(layout.cleared_without(name), layout.placed.filter(one => one.ad.name != name))
}

// Stacks afresh, unless that drops an ad and does no better than adding to what stands.
pub fn restack(edition: Edition) -> Layout {
  claim is_layout_of(result, edition.layout.bookings, edition.layout.plan)
  claim drops_only_for_gain(edition.layout, result)
  claim puts_promises_first(result, edition.pins)

  preference = Preference {}
  fresh = stacker.complete(strip_to_held(edition, edition.layout.plan), preference)
  if count_dropped(edition.layout, fresh) == 0 {
    proof keeping_all_loses_nothing(edition.layout.placed, fresh.placed)
    return honor_promises(fresh, edition.pins)
  }

  gentle = stacker.complete(edition.layout, preference)
  honor_promises(if preference.prefers(fresh, gentle) { fresh } else { gentle }, edition.pins)
}

// Only what releases and pins hold is left standing.
fn strip_to_held(edition: Edition, plan: Plan) -> Layout {
  claim is_layout_of(result, edition.layout.bookings, plan)

  resettle(edition.layout.cleared(plan), held_in_place(edition))
}

// Leaves every ad where it is that needn't give way, unless stacking afresh keeps more in the
// paper.
pub fn with_page_count(edition: Edition, page_count: PageCount) -> Layout {
  claim succeeds == (page_count != edition.layout.plan.page_count)
  claim if succeeds {
    is_layout_of(result, edition.layout.bookings, Plan { ..edition.layout.plan, page_count })
  }

  claim if succeeds { drops_only_by_rank(edition, result) }

  if page_count == edition.layout.plan.page_count { fail Refusal.same_page_count }
  plan = Plan { ..edition.layout.plan, page_count }
  preference = Preference { incumbents: Set.of(edition.layout.placed.map(one => one.ad.name)) }
  gentle = complete_trial(edition, replan(edition, plan), preference)
  dropped = count_dropped(edition.layout, gentle)
  if dropped == 0 { return gentle }

  fresh = complete_trial(edition, strip_to_held(edition, plan), preference)
  is_better = count_dropped(edition.layout, fresh) < dropped and preference.prefers(fresh, gentle)
  if is_better { fresh } else { gentle }
}

fn count_dropped(before: Layout, after: Layout) -> Int {
  claim if result == 0 and after.bookings == before.bookings {
    every one in before.placed {
      any other in after.placed { other.ad == one.ad }
    }
  }

  before.placed.count(one => not after.is_placed(one.ad.name))
}

// What's held goes back first, so that it's the other ad that gives way in a conflict.
pub fn replan(edition: Edition, plan: Plan) -> Layout {
  claim is_layout_of(result, edition.layout.bookings, plan)

  held = held_in_place(edition)
  resettle(
    edition.layout.cleared(plan),
    held + edition.layout.placed.filter(one => not held.has(one)),
  )
}

// With no column, an ad that's on the page stays where it is, and any other gets the best opening.
pub fn bring_to_page(layout: Layout, name: Name, page: PageNumber, column: Columns?) -> Layout {
  claim if succeeds { is_layout_of(result, layout.bookings, layout.plan) }
  claim if succeeds {
    any one in result.placed {
      one.ad.name == name
        and one.spot.page == page
        and (column is none or column == one.spot.column)
    }
  }

  // A trial may have ended since the designer opened this page.
  if page > layout.plan.page_count { fail Refusal.no_such_page(page) }
  ad = layout.booking(name)
  if layout.spot_of(name) is some(spot)
      and spot.page == page
      and (column else spot.column) == spot.column {
    return layout
  }

  layout.plan.check_draft(page)
  check_may_move(layout, name)
  if column is some(chosen)
      and layout.placement_of(name) is some(own)
      and own.spot.page == page
      and slides.slid_under(layout, own, chosen) is some(slid) {
    return slid
  }

  others = layout.placed.filter(one => one.ad.name != name)
  var next = resettle(layout.cleared(layout.plan), others)
  check_none_dropped(next, others)
  {
    match column {
      // allow(slow-guard): Placing an ad scans the layout anyway.
      some(chosen) => next.place(ad, page, chosen)
      none => stacker.place_at_best(edit next, ad, next.openings(ad, page))
    }
  } catch obstacle {
    fail Refusal.blocked(name, obstacle)
  }

  next
}

// If one of the two isn't placed, the other ends up unplaced instead. Their neighbors are pushed
// aside only if the swap can't be made around them.
pub fn swap_ads(edition: Edition, first: Name, second: Name) -> Layout {
  claim if succeeds {
    is_layout_of(result, edition.layout.bookings, edition.layout.plan)
  }

  layout = edition.layout
  if first == second { fail Refusal.named_twice(first) }
  (a, b) = (layout.booking(first), layout.booking(second))
  if not layout.is_placed(first) and not layout.is_placed(second) { fail Refusal.neither_placed }
  check_may_move(layout, first)
  check_may_move(layout, second)

  // Whichever of the two lands first may take room that the other needs, so both orders are tried.
  var attempts = List<Layout>()
  for (earlier, later) in [(a, b), (b, a)] {
    order = move_to_end(move_to_end(layout.placed, earlier), later)
    next = exchange(layout, a, b, order) catch _ { continue }
    if layout.placed.all(one => one.ad == a or one.ad == b or next.placed.has(one)) { return next }
    attempts.push(next)
  }

  slides.swapped(layout, a, b)
    else attempts.first_where(next => edition.pins.all(pin => next.placed.has(pin)))
    else exchange(layout, a, b, layout.placed)
}

// The same placements, with this ad and all that rests on it coming last.
fn move_to_end(placements: [Placement], ad: Ad) -> List<Placement> {
  var others = List<Placement>(), lifted = List<Placement>()
  for one in placements {
    if one.ad == ad or lifted.any(under => under.shares_column(one)) {
      lifted.push(one)
    } else {
      others.push(one)
    }
  }

  others + lifted
}

// Puts the ads back in this order, with each of the two in the other's place.
fn exchange(layout: Layout, a: Ad, b: Ad, order: [Placement]) -> Layout {
  var next = layout.cleared(layout.plan), loose = List<Placement>()
  for one in order {
    if one.ad == a or one.ad == b {
      incoming = if one.ad == a { b } else { a }
      is_new_to_page = layout.spot_of(incoming.name)?.page != one.spot.page
      take_place_of(edit next, incoming, one, is_new_to_page) catch obstacle {
        fail Refusal.blocked(incoming.name, obstacle)
      }
    } else {
      // allow(slow-guard): Placing an ad scans the layout anyway.
      next.place(one.ad, one.spot.page, one.spot.column) catch _ { loose.push(one) }
    }
  }

  place_on_own_pages(edit next, loose)
  check_none_dropped(next, loose)
  next
}

// Lines an ad up with the one that has left, so that the narrower is within the wider's columns. If
// that fails, an ad that's new to the page may go elsewhere on it.
fn take_place_of(edit layout: Layout, ad: Ad, vacated: Placement, is_new_to_page: Bool) {
  spots = layout.openings(ad, vacated.spot.page)
  lined_up = spots.filter(spot => vacated.lines_up_with(ad, spot.column))
  if not lined_up.is_empty() {
    stacker.place_at_best(edit layout, ad, lined_up)
  } else if is_new_to_page {
    stacker.place_at_best(edit layout, ad, spots)
  } else {
    // This isn't an opening, so it fails with what's in the way there.
    column = min(vacated.spot.column, layout.plan.page.width - ad.size.width + 1)

    // allow(slow-guard): Placing an ad scans the layout anyway.
    layout.place(ad, vacated.spot.page, column)
  }
}

// The edition would refuse too, but a released page has no openings, so an attempt to move the ad
// could fail first, with a less helpful refusal.
fn check_may_move(layout: Layout, name: Name) {
  if layout.spot_of(name) is some(spot) { layout.plan.check_draft(spot.page) }
}

fn check_none_dropped(layout: Layout, wanted: [Placement]) {
  for one in wanted {
    if not layout.is_placed(one.ad.name) { fail Refusal.would_drop(one.ad.name) }
  }
}

// The released pages' ads come first, so that they prevail even over a pinned rival.
fn held_in_place(edition: Edition) -> List<Placement> {
  layout = edition.layout
  released = layout.placed.filter(one => layout.plan.is_released(one.spot.page))
  others = layout.placed.filter(one => not layout.plan.is_released(one.spot.page))
  released + with_supports(others, one => edition.pins.has(one))
}

// Puts each ad back in its own column, or failing that on its own page, or else leaves it out.
fn resettle(take layout: Layout, placements: [Placement]) -> Layout {
  claim is_layout_of(result, old layout.bookings, old layout.plan)

  var loose = List<Placement>()
  for one in placements {
    // allow(slow-guard): Placing an ad scans the layout anyway.
    layout.place(one.ad, one.spot.page, one.spot.column) catch _ { loose.push(one) }
  }

  place_on_own_pages(edit layout, loose)
  layout
}

fn place_on_own_pages(edit layout: Layout, loose: [Placement]) {
  for one in loose {
    spots = layout.openings(one.ad, one.spot.page) catch _ { continue }
    stacker.place_at_best(edit layout, one.ad, spots)
  }
}
