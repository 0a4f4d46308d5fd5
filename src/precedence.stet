// The ranks of promises in a trial, and when they entitle an ad to a page that others stand on.
import ./arrangements
import ./editions { Edition }
import ./layouts { Layout }
import ./placements { Ad, Placement }
import ./plans { PageNumber, Plan, is_color_page, is_declared, share_set_by }
import ./positions { Position, are_open_together, names_page }

pub fn rank(promise: Position) -> Int {
  match promise {
    :front | :back => 2
    :pages(first, last) => if first == last { 2 } else { 1 }
    :left | :right => 1
    :anywhere => 0
  }
}

pub fn gives_way(ad: Ad, to: Ad) -> Bool { rank(ad.promise) < rank(to.promise) }

// Sorting by this puts the highest rank first, and then the largest ad.
pub fn priority(ad: Ad) -> (Int, Int) { (-rank(ad.promise), -ad.size.area()) }

// What decides whether an ad is owed a page, apart from the ads that stand in the trial.
pub type Precedence {
  pub readonly blank: Layout,
  pub readonly pins: List<Placement>,
  pub readonly accepted: Set<Placement>,  // Where the ads stood before the trial.
}
  claim @blank.placed.is_empty()

pub fn Precedence.new(edition: Edition, plan: Plan) -> Precedence {
  Precedence { blank: Layout(plan), pins: edition.pins, accepted: Set.of(edition.layout.placed) }
}

// Whether it's a draft page with no pins, which would take this ad if those of lower rank gave way.
pub fn Precedence.owes(self, ad: Ad, page: PageNumber, standing: [Placement]) -> Bool {
  claim if is_owed(ad, page, @blank.plan, @pins, standing) { result }

  if @blank.plan.is_released(page) or @blank.page_obstacle(ad, page) is not none { return false }
  on_page = standing.filter(one => one.spot.page == page)
  has_peers = on_page.any(one => not gives_way(one.ad, ad))
  if has_peers and not on_page.any(one => gives_way(one.ad, ad)) { return false }

  is_open = standing.all(one => if one.spot.page == page {
    not @pins.has(one)
  } else {
    not are_open_together(page, one.spot.page)
      or not @blank.plan.are_rivals(ad.advertiser, one.ad.advertiser)
  })

  if not is_open { return false }
  if has_peers {
    return not arrangements.fitting(ad, page, on_page, self).is_empty()
  }

  _ = @blank.openings(ad, page) catch _ { return false }
  true
}

// Those of these ads that aren't standing, though they're owed a page.
pub fn Precedence.wronged(self, ads: [Ad], standing: [Placement]) -> List<Ad> {
  claim if result.is_empty() {
    every ad in ads { has_its_due(ad, @blank.plan, @pins, standing) }
  }

  pages = @blank.plan.pages()
  prove every page in 1..=@blank.plan.page_count { pages[page - 1] == page }

  ads.filter(ad => {
    not standing.any(one => one.ad.name == ad.name) and pages.any(page => @owes(ad, page, standing))
  })
}

// ## What a trial may leave out
// These are for claims to use. They call none of the code, so a slip there would show.

// No ad is dropped while a draft page that could take it holds only unpinned ads of lower rank.
pub spec fn drops_only_by_rank(edition: Edition, trial: Layout) -> Bool {
  every one in edition.layout.placed { has_its_due(one.ad, trial.plan, edition.pins, trial.placed) }
}

pub spec fn has_its_due(ad: Ad, plan: Plan, pins: [Placement], standing: [Placement]) -> Bool {
  any one in standing { one.ad.name == ad.name }
    or every page in 1..=plan.page_count { not is_owed(ad, page, plan, pins, standing) }
}

spec fn is_owed(ad: Ad, page: Int, plan: Plan, pins: [Placement], standing: [Placement]) -> Bool {
  is_draft = every released in plan.released { released != page }
  is_draft and suits_empty_page(ad, page, plan) and every one in standing {
    if one.spot.page == page {
      outranks(ad.promise, one.ad.promise) and not pins.has(one)
    } else if one.spot.page / 2 == page / 2 {
      one.ad.advertiser == ad.advertiser or not is_declared(plan, ad.advertiser, one.ad.advertiser)
    } else {
      true
    }
  }
}

spec fn suits_empty_page(ad: Ad, page: Int, plan: Plan) -> Bool {
  whole = plan.page.width * plan.page.height
  share = share_set_by(plan.news, page, plan.page_count)
  gap = plan.page.height - ad.size.height
  names_page(ad.promise, page, plan.page_count)
    and ad.size.width <= plan.page.width
    and (gap == 0 or gap >= 50 or (gap > 0 and share == 0))
    and (not ad.is_color or is_color_page(plan, page))
    and 100 * (whole - ad.size.width * ad.size.height) >= share * whole
}

spec fn outranks(promise: Position, other: Position) -> Bool {
  (is_one_page(promise) and not is_one_page(other))
    or (promise is not :anywhere and other is :anywhere)
}

spec fn is_one_page(promise: Position) -> Bool {
  promise is :front | :back or (promise is :pages(first, last) and first == last)
}
