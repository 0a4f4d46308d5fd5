// The ways to fit an ad onto a page where ads of lower rank give way to it. Its peers are those of
// equal or higher rank, and they all have to stay on the page.
import ./mockups { Mockup }
import ./placements { Ad, Placement, ad_area }
import ./plans { PageNumber }
import ./precedence { Precedence, gives_way, priority }
import ./rearrange { with_supports }

// The ad has to be allowed on this page. `on_page` is what stands there, from the bottom up.
pub fn fitting(ad: Ad, page: PageNumber, on_page: [Placement], rules: Precedence) -> List<Mockup> {
  plan = rules.blank.plan
  peers = on_page.filter(one => not gives_way(one.ad, ad))
  if not plan.leaves_news_room(page, ad_area(peers, page) + ad.size.area()) { return [] }
  if peers.any(one => plan.are_rivals(ad.advertiser, one.ad.advertiser)) { return [] }

  residents = on_page.filter(one => not plan.are_rivals(ad.advertiser, one.ad.advertiser))
  by_priority = residents.sorted_by(one => priority(one.ad))
  empty = Mockup(rules.blank, page)
  var found = List<Mockup>()

  // The peers either keep all that they rest on, or fall when it goes.
  var foundations: List<List<Placement>> = [
    with_supports(residents, one => not gives_way(one.ad, ad)),
  ]
  foundations.push_unique(peers)
  for foundation in foundations {
    start = empty.settled(foundation)
    found += around(ad, refilled(start, ad, residents), residents)
    found += around(ad, refilled(start, ad, by_priority), by_priority)
  }

  if not found.is_empty() { return found }

  // A peer that the trial has moved anyway needn't keep the spot that it happened to get.
  around(ad, empty.settled(peers.filter(one => rules.accepted.has(one))), by_priority)
}

// Puts back as many of the first residents as leave the ad an opening.
fn refilled(take start: Mockup, ad: Ad, residents: [Placement]) -> Mockup {
  from start

  var full = copy start, end = start.placed.size
  for one in start.missing(residents) {
    full.put(one.ad, full.spot_in(one.ad, one.spot.column) else continue)
    if not full.openings(ad).is_empty() { end = full.placed.size }
  }

  start.settled(full.placed[start.placed.size..end])
}

// Tries the ad in each of its openings, with the other residents settling around it if they can.
fn around(ad: Ad, take base: Mockup, residents: [Placement]) -> List<Mockup> {
  from base

  rest = base.missing(residents)
  peers = rest.filter(one => not gives_way(one.ad, ad))
  lower = rest.filter(one => gives_way(one.ad, ad))
  base.openings(ad).filter_map(spot => {
    arranged = base.settled([Placement { ad, spot }]).settled(peers)
    if arranged.placed.size < base.placed.size + 1 + peers.size { return none }
    arranged.settled(lower)
  })
}
