// After stacking, ads with no promise come off a page for a promised one that was left out.
import ./arrangements { Arrival }
import ./evictions { replace_spread }
import ./layouts { Layout, is_layout_of }
import ./placements { Ad, Placement, on_spread, stand_alone, with_supports }
import ./plans { PageNumber }
import ./rankings { Ranking, has_promise, is_gain }
import ./stacker
import ./vacancies { has_opening_among, has_room_among }

pub fn honor(take layout: Layout, pins: [Placement]) -> Layout {
  claim is_layout_of(result, old layout.bookings, old layout.plan)
  claim result.placed == old layout.placed or is_gain(old layout, result)
  claim puts_promises_first(result, pins)

  (blank, ranking) = (Layout(layout.plan), Ranking {})
  loop {
    pages = stacker.pages_by_preference(layout, :spread)
      .filter(page => not kept_off(layout, blank, page, pins).is_empty())
    if pages.is_empty() { return layout }

    var next = copy layout
    for page in pages { admit(edit next, blank, page, pins) }

    // The ads that came off get any other openings, and may make a level base there.
    filled = stacker.complete(next, ranking)
    if not ranking.prefers(filled, layout) { panic("each round keeps another promise") }
    layout = filled
  }
}

// Puts on this page the promised ads that are kept off it, from the largest, while there are any.
fn admit(edit layout: Layout, blank: Layout, page: PageNumber, pins: [Placement]) {
  loop {
    waiting = kept_off(layout, blank, page, pins)
    ad = waiting.max_by(other => other.size.area()) else return
    peers = Set.of(staying(layout, page, pins))
    arranged = Arrival { blank, ad, peers, anchored: peers }.make_room(
      page,
      on_spread(layout.placed, page),
    ) else panic("it has an opening among them")
    replace_spread(edit layout, page, arranged)
  }
}

// The unplaced, promised ads that would have an opening on this page but for those with no promise.
fn kept_off(layout: Layout, blank: Layout, page: PageNumber, pins: [Placement]) -> List<Ad> {
  claim if result.is_empty() and blank.placed.is_empty() and identical(blank.plan, layout.plan) {
    keeps_no_promise_off(layout, page, pins)
  }

  others = staying(layout, page, pins)
  layout.bookings.filter(ad => {
    has_promise(ad) and has_opening_among(blank, ad, page, others) and not layout.is_placed(ad.name)
  })
}

fn staying(layout: Layout, page: PageNumber, pins: [Placement]) -> List<Placement> {
  with_supports(on_spread(layout.placed, page), one => {
    one.spot.page != page or has_promise(one.ad) or pins.has(one)
  })
}

// ## What `stack` may leave out
// These are for claims to use.

// No promised ad is left out that would have an opening if a page's unpinned ads with no promise
// came off it. This says nothing of a page where one of those holds up an ad that stays.
pub spec fn puts_promises_first(layout: Layout, pins: [Placement]) -> Bool {
  every page in 1..=layout.plan.page_count { keeps_no_promise_off(layout, page, pins) }
}

spec fn keeps_no_promise_off(layout: Layout, page: Int, pins: [Placement]) -> Bool {
  spread = layout.placed.filter(one => one.spot.page / 2 == page / 2)
  not stand_alone(spread, one => stays(one, page, pins)) or every ad in layout.bookings {
    ad.promise is :anywhere
      or layout.placed.any(one => one.ad.name == ad.name)
      or not has_room_among(layout.plan, ad, page, spread.filter(one => stays(one, page, pins)))
  }
}

spec fn stays(one: Placement, page: Int, pins: [Placement]) -> Bool {
  one.spot.page != page or one.ad.promise is not :anywhere or pins.has(one)
}
