// Chooses where ads go. It can only propose: a Layout refuses whatever would break a rule.
import ./fits { has_landing }
import ./layouts { Layout, is_layout_of }
import ./placements { Ad, Spot }
import ./plans { Extent, PageNumber }
import ./positions { is_left }
import ./preferences { Preference, is_gain }
import ./tidying

const attempts_per_style = 3

// Spreading looks better, and packing fits more in.
pub type Style = spread | pack

// Adds as much as it can to a layout, and moves nothing that's already there.
pub fn complete(base: Layout, preference: Preference) -> Layout {
  claim only_adds_to(base, result)
  claim not is_gain(result, base)

  add_by_tier(base, base.unplaced(), preference)
}

spec fn only_adds_to(base: Layout, layout: Layout) -> Bool {
  is_layout_of(layout, base.bookings, base.plan)
    and base.placed.size <= layout.placed.size
    and layout.placed[..base.placed.size] == base.placed
}

// Ads pack best if they're all stacked together. But where that leaves out one from above the
// lowest tier, this also tries holding the lowest back until the rest are in.
pub fn add_by_tier(base: Layout, ads: [Ad], preference: Preference) -> Layout {
  claim only_adds_to(base, result)

  together = finish(base, best_attempt(base, ads, preference), ads)
  lowest = ads.map(ad => preference.tier(ad)).min() else return together
  higher = ads.filter(ad => preference.tier(ad) > lowest)
  if higher.all(ad => together.is_placed(ad.name)) { return together }

  // allow(may-not-terminate): Each call has one tier fewer.
  head_start = add_by_tier(base, higher, preference)
  in_turn = finish(base, best_attempt(head_start, ads, preference), ads)
  if preference.prefers(in_turn, together) { in_turn } else { together }
}

// Tidies what was added to `base`, which can make room for more of these ads.
fn finish(base: Layout, stacked: Layout, ads: [Ad]) -> Layout {
  var layout = tidying.tidy(base, stacked)
  _ = fill(edit layout, hardest_first(layout, ads), :spread)
  layout
}

// Each attempt starts with the ads that the last one left out.
fn best_attempt(base: Layout, ads: [Ad], preference: Preference) -> Layout {
  first_order = hardest_first(base, ads)
  var best = copy base
  for style in Style.all {
    var order = copy first_order
    for _ in 0..attempts_per_style {
      var attempt = copy base
      left_out = fill(edit attempt, order, style)
      if left_out.is_empty() { return attempt }

      order = left_out + order.filter(ad => attempt.is_placed(ad.name))
      if preference.prefers(attempt, best) { best = attempt }
    }
  }

  best
}

// Of these ads, the unplaced ones that some page might take. Those with the fewest pages to choose
// from go first, and then the wide ones, to be a base for the rest.
fn hardest_first(layout: Layout, ads: [Ad]) -> List<Ad> {
  pages = layout.plan.draft_pages()
  ads
    .filter(ad => not layout.is_placed(ad.name))
    .map(ad => (pages.count(page => layout.page_obstacle(ad, page) is none), ad))
    .filter(((choices, _)) => choices > 0)
    .sorted_by(((choices, ad)) => (choices, -ad.size.width, -ad.size.height))
    .map(((_, ad)) => ad)
}

// Places these ads in order, and returns those that don't fit. Two ads can make a level base for
// one that was passed over, so it goes round until nothing changes.
fn fill(edit layout: Layout, ads: [Ad], style: Style) -> List<Ad> {
  var waiting = copy ads
  var skylines = layout.plan.pages().map(page => layout.skyline(page))
  loop {
    var passed_over = List<Ad>()
    for ad in waiting {
      if not place_somewhere(edit layout, edit skylines, ad, style) { passed_over.push(ad) }
    }

    if passed_over.size == waiting.size { return passed_over }
    waiting = passed_over
  }
}

// Finding openings scans the whole edition, so each page's skyline is kept to rule it out cheaply.
fn place_somewhere(
  edit layout: Layout,
  edit skylines: List<List<Size>>,
  ad: Ad,
  style: Style,
) -> Bool {
  for page in pages_by_preference(layout, style) {
    if not has_landing(layout.plan, page, skylines[page - 1], ad.size) { continue }
    spots = layout.openings(ad, page) catch _ { continue }
    place_at_best(edit layout, ad, spots, style)
    skylines[page - 1] = layout.skyline(page)
    return true
  }

  false
}

// The draft pages. In either style, the front page is the last resort.
pub fn pages_by_preference(layout: Layout, style: Style) -> List<PageNumber> {
  claim every page in 1..=layout.plan.page_count {
    layout.plan.released.has(page) or result.has(page)
  }

  prove every page in 1..=layout.plan.page_count { layout.plan.pages()[page - 1] == page }

  var areas = List.filled(layout.plan.page_count, 0)
  for one in layout.placed { areas[one.spot.page - 1] += one.ad.size.area() }

  layout.plan.draft_pages().sorted_by(page => match style {
    :spread => (page == 1, areas[page - 1])
    :pack => (page == 1, -areas[page - 1])
  })
}

// `spots` has some of the ad's openings on one page.
pub fn place_at_best(edit layout: Layout, ad: Ad, spots: [Spot], style: Style = :spread) {
  require not spots.is_empty()
  claim any one in layout.placed {
    one.ad == ad and any spot in spots { one.spot.page == spot.page }
  }

  skyline = layout.skyline(spots[0].page)
  best = best_spot(layout.plan.page, skyline, ad.size, spots, style) else panic("there's a spot")

  // allow(slow-guard): Placing an ad scans the layout anyway.
  layout.place(ad, best.page, best.column) catch _ { panic("an ad fits its own opening") }
}

// Of these openings on one page, the one that suits the style best.
pub fn best_spot(
  page: Extent,
  skyline: [Size],
  size: Extent,
  spots: [Spot],
  style: Style,
) -> Spot? {
  spots.min_by(spot => {
    level = if style is :pack { spot.bottom } else { 0 }  // Packing finishes a row before the next.
    (level, awkwardness(page, skyline, size, spot))
  })
}

// Ads should step down from the page's outer bottom corner, which leaves the news in one piece. So
// this scores a spot by how much the skyline would climb on its way in from the outer edge, and
// then by its distance from that corner, as a share of the page.
fn awkwardness(page: Extent, skyline: [Size], size: Extent, spot: Spot) -> (Int, Int) {
  (start, end) = (spot.column - 1, spot.column - 1 + size.width)
  var heights = copy skyline
  for index in start..end { heights[index] += size.height }

  inset = if is_left(spot.page) { start } else { page.width - end }
  (climb(heights, spot.page), inset * page.height + spot.bottom * page.width)
}

// The total of a skyline's steps up, on its way in from the page's outer edge.
pub fn climb(skyline: [Size], page: PageNumber) -> Int {
  var total = 0
  for index in 1..skyline.size {
    step = skyline[index] - skyline[index - 1]
    total += max(if is_left(page) { step } else { -step }, 0)
  }

  total
}
