// The ranks of promises in a trial, and when they entitle an ad to a page that others stand on.
import ./arrangements { Arrival }
import ./editions { Edition }
import ./layouts { Layout }
import ./names { Name }
import ./placements { Ad, Placement, Spot, on_spread, with_supports }
import ./plans { PageNumber, Plan, is_color_page, is_declared, share_set_by }
import ./positions { Position, names_page }
import ./vacancies { could_take, has_opening_among }

pub fn rank(promise: Position) -> Int {
  match promise {
    :front | :back => 2
    :pages(first, last) => if first == last { 2 } else { 1 }
    :left | :right => 1
    :anywhere => 0
  }
}

// Sorting by this puts the highest rank first, and then the largest ad.
pub fn priority(ad: Ad) -> (Int, Int) { (-rank(ad.promise), -ad.size.area()) }

// Why an ad gives way to one that would be dropped. Leaving out late bookings costs no placed ad
// its page, so that's tried first.
pub type Grounds = late_booking | lower_rank | either

// What decides whether an ad is owed a page, apart from the ads that stand in the trial.
pub type Precedence {
  pub readonly blank: Layout,
  pub readonly pins: List<Placement>,
  pub readonly accepted: Map<Name, Spot>,  // Where the ads stood before the trial.
}
  claim @blank.placed.is_empty()

pub fn Precedence.new(edition: Edition, plan: Plan) -> Precedence {
  accepted = Map.of(edition.layout.placed, one => (one.ad.name, one.spot))
  Precedence { blank: Layout(plan), pins: edition.pins, accepted }
}

// Whether it's a draft page that would take this ad, if the ads that may give way to it did so.
pub fn Precedence.owes(
  self,
  ad: Ad,
  page: PageNumber,
  standing: [Placement],
  grounds: Grounds,
) -> Bool {
  claim if grounds is :lower_rank and is_owed(ad, page, @blank.plan, @pins, standing) { result }

  if not could_take(@blank, ad, page) { return false }
  spread = on_spread(standing, page)
  leaving = Set.of(@giving_way(ad, spread, grounds).filter(one => {
    one.spot.page == page or @blank.plan.are_rivals(ad.advertiser, one.ad.advertiser)
  }))

  // If all that's there is staying, any opening is for the stacker to find.
  if leaving.is_empty() and spread.any(one => one.spot.page == page) { return false }

  // It's quicker to see if there's an opening for which no other ad has to fall.
  has_opening_among(@blank, ad, page, with_supports(spread, one => not leaving.has(one)))
    or (not leaving.is_empty() and @make_room(ad, page, standing, grounds) is not none)
}

// The ads on a spread that go if they're in this one's way.
fn Precedence.giving_way(self, ad: Ad, spread: [Placement], grounds: Grounds) -> List<Placement> {
  held = Set.of(@held(spread))
  spread.filter(one => {
    is_lower = rank(one.ad.promise) < rank(ad.promise)
    is_late = rank(one.ad.promise) <= rank(ad.promise) and not @accepted.has(one.ad.name)
    not held.has(one) and match grounds {
      :late_booking => is_late
      :lower_rank => is_lower
      :either => is_late or is_lower
    }
  })
}

fn Precedence.held(self, spread: [Placement]) -> List<Placement> {
  with_supports(spread, one => @blank.plan.is_released(one.spot.page) or @pins.has(one))
}

// The page's spread with this ad on it, if it's owed that page.
pub fn Precedence.make_room(
  self,
  ad: Ad,
  page: PageNumber,
  standing: [Placement],
  grounds: Grounds,
) -> List<Placement>? {
  spread = on_spread(standing, page)
  peers = Set.of(spread).difference(Set.of(@giving_way(ad, spread, grounds)))

  // An ad that the trial has moved anyway needn't keep the spot that it happened to get.
  anchored = Set.of(@held(spread) + spread.filter(one => @accepted.get(one.ad.name) == one.spot))
  Arrival { blank: @blank, ad, peers, anchored }.make_room(page, spread)
}

// Those of these ads that aren't standing, though they're owed a page.
pub fn Precedence.wronged(self, ads: [Ad], standing: [Placement]) -> List<Ad> {
  claim if result.is_empty() {
    every ad in ads { has_its_due(ad, @blank.plan, @pins, standing) }
  }

  pages = @blank.plan.pages()
  prove every page in 1..=@blank.plan.page_count { pages[page - 1] == page }

  ads.filter(ad => {
    not standing.any(one => one.ad.name == ad.name)
      and Grounds.all.any(grounds => pages.any(page => @owes(ad, page, standing, grounds)))
  })
}

// ## What a trial may leave out
// These are for claims to use. They call none of the code, so a slip there would show.

// No ad is dropped while a draft page that could take it holds only unpinned ads of lower rank.
pub spec fn drops_only_by_rank(edition: Edition, trial: Layout) -> Bool {
  every one in edition.layout.placed { has_its_due(one.ad, trial.plan, edition.pins, trial.placed) }
}

pub spec fn has_its_due(ad: Ad, plan: Plan, pins: [Placement], standing: [Placement]) -> Bool {
  any one in standing { one.ad.name == ad.name }
    or every page in 1..=plan.page_count { not is_owed(ad, page, plan, pins, standing) }
}

spec fn is_owed(ad: Ad, page: Int, plan: Plan, pins: [Placement], standing: [Placement]) -> Bool {
  is_draft = every released in plan.released { released != page }
  is_draft and suits_empty_page(ad, page, plan) and every one in standing {
    if one.spot.page == page {
      outranks(ad.promise, one.ad.promise) and not pins.has(one)
    } else if one.spot.page / 2 == page / 2 {
      one.ad.advertiser == ad.advertiser or not is_declared(plan, ad.advertiser, one.ad.advertiser)
    } else {
      true
    }
  }
}

spec fn suits_empty_page(ad: Ad, page: Int, plan: Plan) -> Bool {
  whole = plan.page.width * plan.page.height
  share = share_set_by(plan.news, page, plan.page_count)
  gap = plan.page.height - ad.size.height
  names_page(ad.promise, page, plan.page_count)
    and ad.size.width <= plan.page.width
    and (gap == 0 or gap >= 50 or (gap > 0 and share == 0))
    and (not ad.is_color or is_color_page(plan, page))
    and 100 * (whole - ad.size.width * ad.size.height) >= share * whole
}

spec fn outranks(promise: Position, other: Position) -> Bool {
  (is_one_page(promise) and not is_one_page(other))
    or (promise is not :anywhere and other is :anywhere)
}

spec fn is_one_page(promise: Position) -> Bool {
  promise is :front | :back or (promise is :pages(first, last) and first == last)
}
