// Which ads the stacker favors, and which of two layouts it prefers, when there isn't room for all.
import ./layouts { Layout }
import ./names { Name }
import ./placements { Ad, Placement }

// In a trial, the incumbents are the ads that the accepted layout has placed.
pub data Preference { incumbents: Set<Name> = Set() }

// Promised ads are in a higher tier than the rest, and within each, the incumbents are.
pub fn Preference.tier(self, ad: Ad) -> (Bool, Bool) { (has_promise(ad), @incumbents.has(ad.name)) }

pub fn Preference.prefers(self, layout: Layout, other: Layout) -> Bool {
  claim if @incumbents.is_empty() { result == is_gain(other, layout) }

  @worth(layout) > @worth(other)
}

// Keeping promises matters most, and then the amount of space that's sold. For each of those, the
// incumbents come first.
fn Preference.worth(self, layout: Layout) -> (Int, Int, Int, Int) {
  staying = layout.placed.filter(one => @incumbents.has(one.ad.name))
  (
    staying.count(one => has_promise(one.ad)),
    layout.placed.count(one => has_promise(one.ad)),
    staying.sum(one => one.ad.size.area()),
    layout.placed.sum(one => one.ad.size.area()),
  )
}

pub fn has_promise(ad: Ad) -> Bool { ad.promise is not :anywhere }

// ## What an ad may be dropped for
// These are for claims to use. They call none of the code, so a slip there would show.

pub spec fn drops_only_for_gain(before: Layout, after: Layout) -> Bool {
  every one in before.placed {
    any other in after.placed { other.ad.name == one.ad.name }
  } or is_gain(before, after)
}

pub spec fn is_gain(before: Layout, after: Layout) -> Bool {
  promises_kept(after) > promises_kept(before)
    or (promises_kept(after) == promises_kept(before) and space_sold(after) > space_sold(before))
}

spec fn promises_kept(layout: Layout) -> Int {
  layout.placed.count(one => one.ad.promise is not :anywhere)
}

spec fn space_sold(layout: Layout) -> Int {
  layout.placed.sum(one => one.ad.size.width * one.ad.size.height)
}

// Keeping every ad loses no promise and no space.
pub proof fn keeping_all_loses_nothing(before: [Placement], after: [Placement]) {
  require every i in 0..before.size {
    every j in 0..i { before[i].ad.name != before[j].ad.name }
  }

  require every one in before {
    any other in after { other.ad == one.ad }
  }

  claim before.count(one => one.ad.promise is not :anywhere)
    <= after.count(one => one.ad.promise is not :anywhere)
  claim before.sum(one => one.ad.size.width * one.ad.size.height)
    <= after.sum(one => one.ad.size.width * one.ad.size.height)

  if before.last() is some(last) and after.find_where(other => other.ad == last.ad) is some(at) {
    keeping_all_loses_nothing(before[..before.size - 1], after.without(at))
  }
}
