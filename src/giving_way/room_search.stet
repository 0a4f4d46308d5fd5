// Searches for a way to fit an ad onto a page, given which of the ads there have to stay.
import ../mockups { Mockup }
import ../placements { Ad, Placement, Spot, ad_area, with_supports }
import ../plans { Columns, PageNumber, Plan }
import ../preferences { has_promise }
import ../stacker { climb }
import ./ranks { priority }

// An ad that needs room on a spread.
pub data Arrival {
  plan: read Plan,
  ad: Ad,
  peers: Set<Placement>,     // These don't give way, so they all have to stay on their pages.
  anchored: Set<Placement>,  // Unless they give way, these move only if they lose their support.
}

// Arranges the spread with the ad on this page, which has to suit it. Of the ads that are there, it
// tries to keep the promised ones, then as many as it can, and then to leave them where they are.
pub fn Arrival.make_room(self, page: PageNumber, spread: [Placement]) -> List<Placement>? {
  if @peers.any(one => @is_rival(one)) { return none }
  facing = try @without_rivals(spread.filter(one => one.spot.page != page))
  residents = spread.filter(one => one.spot.page == page and not @is_rival(one))
  unmoved = Set.of(residents)
  choices = @fitting(page, residents)
  best = try choices.max_by(
    choice => (
      choice.placed.count(one => has_promise(one.ad)),
      choice.placed.size,
      choice.placed.count(one => unmoved.has(one)),
      choice.area,
      -climb(choice.skyline, page),
    )
  )
  facing + best.placed
}

fn Arrival.is_rival(self, one: Placement) -> Bool {
  @plan.are_rivals(@ad.advertiser, one.ad.advertiser)
}

// The facing page once the rivals have gone, and what rested on them has settled. It's none if a
// peer would have no place there.
fn Arrival.without_rivals(self, facing: [Placement]) -> List<Placement>? {
  rest = facing.filter(one => not @is_rival(one))
  if rest.size == facing.size { return rest }

  // If the peers don't all fit where they fall, whatever isn't anchored makes way for them.
  for foundation in [copy rest, rest.filter(one => @peers.has(one) or @anchored.has(one))] {
    var fallen = Mockup(@plan, facing[0].spot.page)
    _ = fallen.lower(foundation)
    arranged = @settle(fallen, fallen.missing(rest)) else continue
    return copy arranged.placed
  }

  none
}

// The arrangements of the first search that finds any. The residents are what stands on the page,
// from the bottom up, apart from any rivals.
fn Arrival.fitting(self, page: PageNumber, residents: [Placement]) -> List<Mockup> {
  peers = residents.filter(one => @peers.has(one))
  if not @plan.leaves_news_room(page, ad_area(peers, page) + @ad.size.area()) { return [] }

  var found = @after_all_peers(page, residents, peers)
  if found.is_empty() { found = @before_loose_peers(page, residents, peers) }
  if found.is_empty() { found = @on_chosen_supports(page, residents, peers) }
  found
}

// The peers go back first, then as many others as leave an opening, and then the ad.
fn Arrival.after_all_peers(
  self,
  page: PageNumber,
  residents: [Placement],
  peers: [Placement],
) -> List<Mockup> {
  from self

  // The peers either keep all that they rest on, or fall when it goes.
  var foundations: List<List<Placement>> = [with_supports(residents, one => @peers.has(one))]
  foundations.push_unique(peers)

  by_priority = residents.sorted_by(one => priority(one.ad))
  var found = List<Mockup>()
  for foundation in foundations {
    start = Mockup(@plan, page).settled(foundation)
    found += @around(refilled(start, @ad, residents), residents)
    found += @around(refilled(start, @ad, by_priority), by_priority)
  }

  found
}

// Only the anchored peers go back ahead of the ad, and the other peers have to fit around it.
fn Arrival.before_loose_peers(
  self,
  page: PageNumber,
  residents: [Placement],
  peers: [Placement],
) -> List<Mockup> {
  from self

  start = Mockup(@plan, page).settled(peers.filter(one => @anchored.has(one)))
  @around(start, residents.sorted_by(one => priority(one.ad)))
}

// It may take just the right ones of the other residents to make the ad a level base. So for each
// column, this keeps the peers and those that the ad would rest on there.
fn Arrival.on_chosen_supports(
  self,
  page: PageNumber,
  residents: [Placement],
  peers: [Placement],
) -> List<Mockup> {
  from self

  rows = residents.group_by(one => one.top()).values().sorted_by(row => row[0].top())
  var found = List<Mockup>()
  for column in 1..=@plan.page.width - @ad.size.width + 1 {
    wanted = @lowest_perch(page, column, rows, peers) else continue
    foundation = with_supports(residents, one => @peers.has(one) or wanted.rests_on(one))
    found += @around(Mockup(@plan, page).settled(foundation), residents)
  }

  found
}

// The lowest place in this column where the ad would rest on others, with no peer above it. The ads
// in each row have level tops.
fn Arrival.lowest_perch(
  self,
  page: PageNumber,
  column: Columns,
  rows: [List<Placement>],
  peers: [Placement],
) -> Placement? {
  for row in rows {
    wanted = Placement { ad: @ad, spot: Spot { page, column, bottom: row[0].top() } }
    gap = @plan.page.height - wanted.top()
    if gap < 0 or @plan.is_too_shallow(page, gap) or not wanted.is_resting(row) { continue }
    if not peers.any(one => one.shares_column(wanted) and one.top() > wanted.spot.bottom) {
      return wanted
    }
  }

  none
}

// Puts back as many of the first residents as leave the ad an opening.
fn refilled(take start: Mockup, ad: Ad, residents: [Placement]) -> Mockup {
  from start

  var full = copy start, end = start.placed.size
  for one in start.missing(residents) {
    full.put(one.ad, full.spot_in(one.ad, one.spot.column) else continue)
    if not full.openings(ad).is_empty() { end = full.placed.size }
  }

  start.settled(full.placed[start.placed.size..end])
}

// Tries the ad in each of its openings, with the other residents settling around it if they can.
fn Arrival.around(self, take base: Mockup, residents: [Placement]) -> List<Mockup> {
  from base

  rest = base.missing(residents)
  base.openings(@ad).filter_map(spot => @settle(base.settled([Placement { ad: @ad, spot }]), rest))
}

// Puts these ads back, with the peers first. It's none if one of those doesn't fit.
fn Arrival.settle(self, take base: Mockup, loose: [Placement]) -> Mockup? {
  from base

  peers = loose.filter(one => @peers.has(one))
  wanted = base.placed.size + peers.size
  arranged = base.settled(peers)
  if arranged.placed.size < wanted { return none }
  arranged.settled(loose.filter(one => not @peers.has(one)))
}
