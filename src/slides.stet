// Moves that leave every other ad in its spot, even one that rests on an ad that moves.
import ./layouts { Layout, is_layout_of }
import ./mockups { Mockup }
import ./placements { Ad, Level, Placement, Spot }
import ./plans { Columns }
import ./positions { is_left }

// Moves an ad along its page, under those that rest on it. It's none if nothing does, or if
// that would break a rule.
pub fn slid_under(layout: Layout, one: Placement, column: Columns) -> Layout? {
  if not layout.placed.any(above => above.rests_on(one)) { return none }
  replaced(layout, [one], [Placement { ad: one.ad, spot: Spot { ..one.spot, column } }])
}

// Lines each ad up with the other's old columns, as low as they'll go, and then as far out.
pub fn swapped(layout: Layout, a: Ad, b: Ad) -> Layout? {
  claim if result is some(next) { is_layout_of(next, layout.bookings, layout.plan) }

  lifted = layout.placed.filter(one => one.ad == a or one.ad == b)
  var choices: List<List<Placement>> = [[]]
  for vacated in lifted {
    places = in_place_of(layout, if vacated.ad == a { b } else { a }, vacated)
    choices = choices.flat_map(earlier => places.map(one => earlier + [one]))
  }

  for moved in choices.sorted_by(choice => choice.sum(one => Int(one.spot.bottom))) {
    if replaced(layout, lifted, moved) is some(next) { return next }
  }

  none
}

// Where an ad might stand to take another's place, from the page's outer edge in.
fn in_place_of(layout: Layout, ad: Ad, vacated: Placement) -> List<Placement> {
  page = vacated.spot.page
  var levels: List<Level> = [vacated.spot.bottom]

  // If the other was higher up the page, it comes down, and this one may go on it or beside it.
  if layout.spot_of(ad.name) is some(own)
      and own.page == page
      and own.bottom < vacated.spot.bottom {
    levels.push_unique(own.bottom + vacated.ad.size.height)
    levels.push_unique(own.bottom)
  }

  var found = List<Placement>()
  for column in 1..=layout.plan.page.width - ad.size.width + 1 {
    if not vacated.lines_up_with(ad, column) { continue }
    for bottom in levels {
      found.push(Placement { ad, spot: Spot { page, column, bottom } })
    }
  }

  if is_left(page) { found } else { found.reversed() }
}

// The layout with `moved` in place of `lifted`, on the same pages. It's none if that breaks a rule.
fn replaced(layout: Layout, lifted: [Placement], moved: [Placement]) -> Layout? {
  claim if result is some(next) { is_layout_of(next, layout.bookings, layout.plan) }
  claim if result is some(next) {
    every one in moved { is_in_its_column(next, one) }
  }

  pages = Set.of(lifted.map(one => one.spot.page))
  others = layout.placed.filter(one => pages.has(one.spot.page) and not lifted.has(one))
  wanted = (others + moved).sorted_by(one => one.spot.bottom)
  for page, on_page in wanted.group_by(one => one.spot.page) {
    var mockup = Mockup(layout.plan, page)
    _ = mockup.lower(on_page)
    if mockup.placed != on_page { return none }
  }

  // The shapes fit, which leaves promises, color and rivals.
  var next = copy layout
  for page in pages { next.clear_page(page) }
  for at, one in wanted {
    invariant every earlier in wanted[..at] { is_in_its_column(next, earlier) }

    // allow(slow-guard): Placing an ad scans the layout anyway.
    next.place(one.ad, one.spot.page, one.spot.column) catch _ { return none }
  }

  next
}

spec fn is_in_its_column(layout: Layout, wanted: Placement) -> Bool {
  any one in layout.placed {
    one.ad == wanted.ad
      and one.spot.page == wanted.spot.page
      and one.spot.column == wanted.spot.column
  }
}
