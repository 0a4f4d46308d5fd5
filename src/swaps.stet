// Where `swap` puts its two ads, and any that they disturb.
import ./editions { Edition }
import ./hand_moves { check_may_move, check_none_dropped, replaced }
import ./layouts { Layout, is_layout_of }
import ./names { Name }
import ./placements { Ad, Level, Placement, Spot }
import ./positions { is_left }
import ./refusals { Refusal }
import ./resettling { place_on_own_pages }
import ./stacker

// If one of the two isn't placed, the other ends up unplaced instead. Their neighbors are pushed
// aside only if the swap can't be made around them.
pub fn swap_ads(edition: Edition, first: Name, second: Name) -> Layout {
  claim if succeeds {
    is_layout_of(result, edition.layout.bookings, edition.layout.plan)
  }

  layout = edition.layout
  (a, b) = ads_to_swap(layout, first, second)

  // The ways that disturb least come first. An exchange that moves no other ad is best, since it
  // picks the neatest openings.
  var disturbing = List<Layout>()
  for (earlier, later) in [(a, b), (b, a)] {
    next = exchange(layout, a, b, landing_order(layout.placed, earlier, later)) catch _ { continue }
    if moves_no_other(layout, next, a, b) { return next }
    disturbing.push(next)
  }

  // An exchange can't hold an ad up while the one under it changes, but this can.
  if swapped_in_place(layout, a, b) is some(next) { return next }

  // Some other ad has to move, and the edition would refuse if that were a pinned one.
  if disturbing.first_where(next => keeps_pins(edition, next)) is some(next) { return next }

  // The last resort puts the ads back in their old order. If it fails too, it supplies the refusal.
  exchange(layout, a, b, layout.placed)
}

// Fails if no arrangement could make this swap.
fn ads_to_swap(layout: Layout, first: Name, second: Name) -> (Ad, Ad) {
  if first == second { fail Refusal.named_twice(first) }
  (a, b) = (layout.booking(first), layout.booking(second))
  if not layout.is_placed(first) and not layout.is_placed(second) { fail Refusal.neither_placed }
  check_may_move(layout, first)
  check_may_move(layout, second)
  (a, b)
}

fn moves_no_other(before: Layout, after: Layout, a: Ad, b: Ad) -> Bool {
  before.placed.all(one => one.ad == a or one.ad == b or after.placed.has(one))
}

fn keeps_pins(edition: Edition, next: Layout) -> Bool {
  edition.pins.all(pin => next.placed.has(pin))
}

// ## Exchanging, which lets other ads fall or shift

// The two land after their neighbors. The earlier may take room that the later needs, so a swap
// tries both orders.
fn landing_order(placements: [Placement], earlier: Ad, later: Ad) -> List<Placement> {
  move_to_end(move_to_end(placements, earlier), later)
}

// The same placements, with this ad and all that rests on it coming last.
fn move_to_end(placements: [Placement], ad: Ad) -> List<Placement> {
  var others = List<Placement>(), lifted = List<Placement>()
  for one in placements {
    if one.ad == ad or lifted.any(under => under.shares_column(one)) {
      lifted.push(one)
    } else {
      others.push(one)
    }
  }

  others + lifted
}

// Puts the ads back in this order, with each of the two in the other's place.
fn exchange(layout: Layout, a: Ad, b: Ad, order: [Placement]) -> Layout {
  var next = layout.cleared(layout.plan), loose = List<Placement>()
  for one in order {
    if one.ad == a or one.ad == b {
      incoming = if one.ad == a { b } else { a }
      is_new_to_page = layout.spot_of(incoming.name)?.page != one.spot.page
      take_place_of(edit next, incoming, one, is_new_to_page) catch obstacle {
        fail Refusal.blocked(incoming.name, obstacle)
      }
    } else {
      // allow(slow-guard): Placing an ad scans the layout anyway.
      next.place(one.ad, one.spot.page, one.spot.column) catch _ { loose.push(one) }
    }
  }

  place_on_own_pages(edit next, loose)
  check_none_dropped(next, loose)
  next
}

// Lines an ad up with the one that has left, so that the narrower is within the wider's columns. If
// that fails, an ad that's new to the page may go elsewhere on it.
fn take_place_of(edit layout: Layout, ad: Ad, vacated: Placement, is_new_to_page: Bool) {
  spots = layout.openings(ad, vacated.spot.page)
  lined_up = spots.filter(spot => vacated.lines_up_with(ad, spot.column))
  if not lined_up.is_empty() {
    stacker.place_at_best(edit layout, ad, lined_up)
  } else if is_new_to_page {
    stacker.place_at_best(edit layout, ad, spots)
  } else {
    // This isn't an opening, so it fails with what's in the way there.
    column = min(vacated.spot.column, layout.plan.page.width - ad.size.width + 1)

    // allow(slow-guard): Placing an ad scans the layout anyway.
    layout.place(ad, vacated.spot.page, column)
  }
}

// ## Swapping in place, which leaves every other ad in its spot

// Lines each ad up with the other's old columns, as low as they'll go, and then as far out.
fn swapped_in_place(layout: Layout, a: Ad, b: Ad) -> Layout? {
  claim if result is some(next) { is_layout_of(next, layout.bookings, layout.plan) }

  lifted = layout.placed.filter(one => one.ad == a or one.ad == b)
  var choices: List<List<Placement>> = [[]]
  for vacated in lifted {
    places = in_place_of(layout, if vacated.ad == a { b } else { a }, vacated)
    choices = choices.flat_map(earlier => places.map(one => earlier + [one]))
  }

  for moved in choices.sorted_by(choice => choice.sum(one => Int(one.spot.bottom))) {
    if replaced(layout, lifted, moved) is some(next) { return next }
  }

  none
}

// Where an ad might stand to take another's place, from the page's outer edge in.
fn in_place_of(layout: Layout, ad: Ad, vacated: Placement) -> List<Placement> {
  page = vacated.spot.page
  var levels: List<Level> = [vacated.spot.bottom]

  // If the other was higher up the page, it comes down, and this one may go on it or beside it.
  if layout.spot_of(ad.name) is some(own)
      and own.page == page
      and own.bottom < vacated.spot.bottom {
    levels.push_unique(own.bottom + vacated.ad.size.height)
    levels.push_unique(own.bottom)
  }

  var found = List<Placement>()
  for column in 1..=layout.plan.page.width - ad.size.width + 1 {
    if not vacated.lines_up_with(ad, column) { continue }
    for bottom in levels {
      found.push(Placement { ad, spot: Spot { page, column, bottom } })
    }
  }

  if is_left(page) { found } else { found.reversed() }
}
