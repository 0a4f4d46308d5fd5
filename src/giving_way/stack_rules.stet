// Decides who gives way in `stack`: a page's ads with no promise, for a promised one that's left
// out.
import ../layouts { Layout }
import ../placements { Ad, Placement, on_spread, stand_alone, with_supports }
import ../plans { PageNumber }
import ../preferences { has_promise }
import ./opening_rules { has_opening_among, has_room_among }

// The unplaced, promised ads that would have an opening on this page but for those with no promise.
pub fn kept_off(layout: Layout, page: PageNumber, pins: [Placement]) -> List<Ad> {
  claim if result.is_empty() { keeps_no_promise_off(layout, page, pins) }

  others = staying(layout, page, pins)
  layout.bookings.filter(ad => {
    has_promise(ad)
      and has_opening_among(layout.plan, ad, page, others)
      and not layout.is_placed(ad.name)
  })
}

// The ads on this page's spread that don't give way.
pub fn staying(layout: Layout, page: PageNumber, pins: [Placement]) -> List<Placement> {
  with_supports(on_spread(layout.placed, page), one => {
    one.spot.page != page or has_promise(one.ad) or pins.has(one)
  })
}

// ## What `stack` may leave out
// These are for claims to use.

// No promised ad is left out that would have an opening if a page's unpinned ads with no promise
// came off it. This says nothing of a page where one of those holds up an ad that stays.
pub spec fn puts_promises_first(layout: Layout, pins: [Placement]) -> Bool {
  every page in 1..=layout.plan.page_count { keeps_no_promise_off(layout, page, pins) }
}

spec fn keeps_no_promise_off(layout: Layout, page: Int, pins: [Placement]) -> Bool {
  spread = layout.placed.filter(one => one.spot.page / 2 == page / 2)
  not stand_alone(spread, one => stays(one, page, pins)) or every ad in layout.bookings {
    ad.promise is :anywhere
      or layout.placed.any(one => one.ad.name == ad.name)
      or not has_room_among(layout.plan, ad, page, spread.filter(one => stays(one, page, pins)))
  }
}

spec fn stays(one: Placement, page: Int, pins: [Placement]) -> Bool {
  one.spot.page != page or one.ad.promise is not :anywhere or pins.has(one)
}
