// Chooses where ads go. It can only propose: a Layout refuses whatever would break a rule.
import ./layouts { Layout }
import ./placements { Ad, Spot }
import ./plans { Extent, PageNumber, Plan }
import ./positions { is_left }

// Stacks every booking afresh.
pub fn restack(layout: Layout) -> Layout {
  var fresh = layout.cleared()
  fill(edit fresh, hardest_first(fresh.plan, fresh.unplaced()))
  fresh
}

// Ads with the fewest pages to choose from go first. Then wide ones do, to be a base for the rest.
fn hardest_first(plan: Plan, ads: [Ad]) -> List<Ad> {
  ranked = ads.map(ad => ((choice_count(plan, ad), -ad.size.width, -ad.size.height), ad))
  ranked.sorted_by(((rank, _)) => rank).map(((_, ad)) => ad)
}

fn choice_count(plan: Plan, ad: Ad) -> Int {
  plan.pages().count(page => ad.promise.includes(page, plan.page_count))
}

// Places these ads in order. Two of them can make a level base for one that was passed over, so it
// goes round until none fits.
fn fill(edit layout: Layout, ads: [Ad]) {
  var waiting = copy ads
  loop {
    var passed_over = List<Ad>()
    for ad in waiting {
      if not place_somewhere(edit layout, ad) { passed_over.push(ad) }
    }

    if passed_over.size == waiting.size { return }
    waiting = passed_over
  }
}

fn place_somewhere(edit layout: Layout, ad: Ad) -> Bool {
  for page in pages_by_preference(layout) {
    spots = layout.openings(ad, page) catch _ { continue }
    place_at_best(edit layout, ad, spots)
    return true
  }

  false
}

// The emptiest page comes first, but the front page is the last resort.
fn pages_by_preference(layout: Layout) -> List<PageNumber> {
  var areas = List.filled(layout.plan.page_count, 0)
  for one in layout.placed { areas[one.spot.page - 1] += one.ad.size.area() }

  layout.plan.pages().sorted_by(page => (page == 1, areas[page - 1]))
}

// `spots` has some of the ad's openings on one page.
pub fn place_at_best(edit layout: Layout, ad: Ad, spots: [Spot]) {
  require not spots.is_empty()

  skyline = layout.skyline(spots[0].page)
  best = spots.min_by(spot => awkwardness(layout.plan.page, skyline, ad.size, spot))
    else panic("there's a spot")
  layout.place(ad, best.page, best.column) catch _ { panic("an ad fits its own opening") }
}

// Ads should step down from the page's outer bottom corner, which leaves the news in one piece. So
// this ranks a spot by how much the skyline would climb on its way in from the outer edge, and then
// by its distance from that corner, as a share of the page.
fn awkwardness(page: Extent, skyline: [Size], size: Extent, spot: Spot) -> (Int, Int) {
  (start, end) = (spot.column - 1, spot.column - 1 + size.width)
  var heights = copy skyline
  for index in start..end { heights[index] += size.height }

  if not is_left(spot.page) { heights.reverse() }
  var climb = 0
  for index in 1..heights.size { climb += max(heights[index] - heights[index - 1], 0) }

  inset = if is_left(spot.page) { start } else { page.width - end }
  (climb, inset * page.height + spot.bottom * page.width)
}
