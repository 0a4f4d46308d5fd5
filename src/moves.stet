// The difference between two layouts.
import ./layouts { Layout }
import ./placements { Ad, Placement, Spot }

// An ad that isn't placed has no spot.
pub data Move { ad: Ad, from: Spot?, to: Spot? }

pub fn between(before: Layout, after: Layout) -> List<Move> {
  // Every ad that's still booked either stands exactly where it stood, or is listed.
  claim every one in before.placed {
    if after.bookings.has(one.ad) { stands_in(after, one) or is_listed(result, one.ad) }
  }

  after.bookings
    .map(ad => Move { ad, from: before.spot_of(ad.name), to: after.spot_of(ad.name) })
    .filter(move => move.from != move.to)
}

pub spec fn stands_in(layout: Layout, one: Placement) -> Bool {
  any other in layout.placed { other.ad.name == one.ad.name and other.spot == one.spot }
}

pub spec fn is_listed(moves: [Move], ad: Ad) -> Bool {
  any move in moves { move.ad == ad }
}
