// One page, for trying out many arrangements. It's quicker than a Layout, since it keeps its
// skyline and judges only shape and area. So give it only ads that may be on that page together.
import ./fits { landing }
import ./placements { Ad, Placement, Spot }
import ./plans { Columns, PageNumber, Plan }
import ./stacker { Style, best_spot }

pub type Mockup {
  plan: read Plan,
  pub readonly page: PageNumber,
  pub readonly skyline: List<Size>,
  pub readonly area: Int = 0,
  pub readonly placed: List<Placement> = [],
}

// The page starts out empty.
pub fn Mockup.new(plan: Plan, page: PageNumber) -> Mockup {
  Mockup { plan, page, skyline: List.filled(plan.page.width, 0) }
}

// Where the ad would come to rest, with its left edge in this column.
pub fn Mockup.spot_in(self, ad: Ad, column: Columns) -> Spot? {
  spot = try @landing_in(ad, column)
  if @can_spare_area(ad) { spot } else { none }
}

pub fn Mockup.openings(self, ad: Ad) -> List<Spot> {
  var spots = List<Spot>()
  for column in 1..=@plan.page.width - ad.size.width + 1 {
    if @landing_in(ad, column) is some(spot) { spots.push(spot) }
  }

  // The area is judged last, since it's slow to find a page's share among many news settings.
  if spots.is_empty() or @can_spare_area(ad) { spots } else { [] }
}

fn Mockup.landing_in(self, ad: Ad, column: Columns) -> Spot? {
  bottom = landing(@plan, @page, @skyline, ad.size, column) catch _ { return none }
  Spot { page: @page, column, bottom }
}

fn Mockup.can_spare_area(self, ad: Ad) -> Bool {
  @plan.leaves_news_room(@page, @area + ad.size.area())
}

// The spot has to be one of the ad's openings.
pub fn Mockup.put(edit self, ad: Ad, spot: Spot) {
  for column in spot.column..spot.column + ad.size.width { @skyline[column - 1] += ad.size.height }

  @area += ad.size.area()
  @placed.push(Placement { ad, spot })
}

// Puts the ad in its best opening, or leaves it out if it has none.
pub fn Mockup.put_at_best(edit self, ad: Ad, style: Style = :spread) {
  if best_spot(@plan.page, @skyline, ad.size, @openings(ad), style) is some(spot) { @put(ad, spot) }
}

// Puts each ad back in its own column, and returns those that can't rest there.
pub fn Mockup.lower(edit self, placements: [Placement]) -> List<Placement> {
  var loose = List<Placement>()
  for one in placements {
    if @spot_in(one.ad, one.spot.column) is some(spot) {
      @put(one.ad, spot)
    } else {
      loose.push(one)
    }
  }

  loose
}

// Puts each ad back in its own column, or failing that in its best opening, or else leaves it out.
pub fn Mockup.settled(take self, placements: [Placement]) -> Mockup {
  from self

  for one in @lower(placements) { @put_at_best(one.ad) }

  self
}

// Those of these whose ads aren't on the page.
pub fn Mockup.missing(self, placements: [Placement]) -> List<Placement> {
  names = Set.of(@placed.map(one => one.ad.name))
  placements.filter(one => not names.has(one.ad.name))
}
