// The difference between two layouts.
import ./layouts { Layout }
import ./placements { Ad, Placement, Spot }

// An ad that isn't placed has no spot.
pub data Move { ad: Ad, from: Spot?, to: Spot? }

pub fn between(before: Layout, after: Layout) -> List<Move> {
  // Every ad that's still booked either stands exactly where it stood, or is listed.
  claim every one in before.placed {
    if after.bookings.has(one.ad) { stands_in(after, one) or is_listed(result, one.ad) }
  }

  claim every one in after.placed { stands_in(before, one) or is_listed(result, one.ad) }
  claim every move in result { is_true_move(move, before, after) }

  after.bookings
    .map(ad => Move { ad, from: before.spot_of(ad.name), to: after.spot_of(ad.name) })
    .filter(move => move.from != move.to)
}

pub fn count_dropped(before: Layout, after: Layout) -> Int {
  claim if result == 0 and after.bookings == before.bookings {
    every one in before.placed {
      any other in after.placed { other.ad == one.ad }
    }
  }

  before.placed.count(one => not after.is_placed(one.ad.name))
}

pub spec fn stands_in(layout: Layout, one: Placement) -> Bool {
  any other in layout.placed { other.ad.name == one.ad.name and other.spot == one.spot }
}

pub spec fn is_listed(moves: [Move], ad: Ad) -> Bool {
  any move in moves { move.ad == ad }
}

// The ad was where the move says, and is now where it says, which is somewhere else.
pub spec fn is_true_move(move: Move, before: Layout, after: Layout) -> Bool {
  after.bookings.has(move.ad)
    and move.from != move.to
    and is_at(before, move.ad, move.from)
    and is_at(after, move.ad, move.to)
}

spec fn is_at(layout: Layout, ad: Ad, where_said: Spot?) -> Bool {
  match where_said {
    some(spot) => stands_in(layout, Placement { ad, spot })
    none => every one in layout.placed { one.ad.name != ad.name }
  }
}
