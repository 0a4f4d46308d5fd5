// Which ads matter most, when there isn't room for all.
import ./layouts { Layout }
import ./names { Name }
import ./placements { Ad }

// In a trial, the incumbents are the ads that the accepted layout has placed.
pub data Ranking { incumbents: Set<Name> = Set() }

pub fn Ranking.rank(self, ad: Ad) -> (Bool, Bool) { (has_promise(ad), @incumbents.has(ad.name)) }

pub fn Ranking.prefers(self, layout: Layout, other: Layout) -> Bool {
  @worth(layout) > @worth(other)
}

// Keeping promises matters most, and then the amount of space that's sold. For each of those, the
// incumbents come first.
fn Ranking.worth(self, layout: Layout) -> (Int, Int, Int, Int) {
  staying = layout.placed.filter(one => @incumbents.has(one.ad.name))
  (
    staying.count(one => has_promise(one.ad)),
    layout.placed.count(one => has_promise(one.ad)),
    staying.sum(one => one.ad.size.area()),
    layout.placed.sum(one => one.ad.size.area()),
  )
}

fn has_promise(ad: Ad) -> Bool { ad.promise is not :anywhere }
