// Decides who gives way in a trial: when an ad that would be dropped is owed a page that others
// stand on.
import ../editions { Edition }
import ../layouts { Layout }
import ../names { Name }
import ../placements { Ad, Placement, Spot, on_spread, stand_alone, with_supports }
import ../plans { PageNumber, Plan, is_declared }
import ../positions { Position }
import ./opening_rules { could_take, has_opening_among, has_room_among }
import ./ranks { rank }
import ./room_search { Arrival }

// Why an ad gives way to one that would be dropped. Leaving out late bookings costs no placed ad
// its page, so that's tried first.
pub type Grounds = late_booking | lower_rank | either

// What decides whether an ad is owed a page, apart from the ads that stand in the trial.
pub type TrialRules {
  pub readonly plan: Plan,
  pub readonly pins: List<Placement>,
  pub readonly accepted: Map<Name, Spot>,  // Where the ads stood before the trial.
}

pub fn TrialRules.new(edition: Edition, plan: Plan) -> TrialRules {
  accepted = Map.of(edition.layout.placed, one => (one.ad.name, one.spot))
  TrialRules { plan, pins: edition.pins, accepted }
}

// Whether it's a draft page that would take this ad, if the ads that may give way to it did so.
pub fn TrialRules.owes(
  self,
  ad: Ad,
  page: PageNumber,
  standing: [Placement],
  grounds: Grounds,
) -> Bool {
  claim if grounds is :lower_rank and is_owed(ad, page, @plan, @pins, standing) { result }

  if not could_take(@plan, ad, page) { return false }
  spread = on_spread(standing, page)
  can_clear = spread.any(one => @clears_for(one, ad, page, grounds))

  // If all that's there is staying, any opening is for the stacker to find.
  if not can_clear and spread.any(one => one.spot.page == page) { return false }

  // The quick test lets no ad fall. The search also finds the openings for which some have to.
  has_opening_among(@plan, ad, page, @left_standing(ad, page, spread, grounds))
    or (can_clear and @make_room(ad, page, standing, grounds) is not none)
}

// The page's spread with this ad on it, if it's owed that page.
pub fn TrialRules.make_room(
  self,
  ad: Ad,
  page: PageNumber,
  standing: [Placement],
  grounds: Grounds,
) -> List<Placement>? {
  spread = on_spread(standing, page)
  held = with_supports(spread, one => @is_fixed(one))

  // These have to stay on their pages, but they may fall. So unlike `left_standing`, this leaves
  // out an ad that yields even if it holds a peer up, or is on the facing page and may lose its
  // support.
  peers = Set.of(held + spread.filter(one => not @yields(one.ad, ad, grounds)))

  // An ad that the trial has moved anyway needn't keep the spot that it happened to get.
  anchored = Set.of(held + spread.filter(one => @accepted.get(one.ad.name) == one.spot))
  Arrival { plan: @plan, ad, peers, anchored }.make_room(page, spread)
}

// What's left of the spread if ads give way only where no other would fall. So an ad that would
// give way stays if it's under one that doesn't.
fn TrialRules.left_standing(
  self,
  ad: Ad,
  page: PageNumber,
  spread: [Placement],
  grounds: Grounds,
) -> List<Placement> {
  claim if grounds is :lower_rank
      and stand_alone(spread, one => not gives_way(one, ad, page, @plan, @pins)) {
    result == spread.filter(one => not gives_way(one, ad, page, @plan, @pins))
  }

  with_supports(spread, one => not @clears_for(one, ad, page, grounds))
}

// Whether it would go to let the ad onto this page, unless it's under a pinned one.
fn TrialRules.clears_for(self, one: Placement, ad: Ad, page: PageNumber, grounds: Grounds) -> Bool {
  claim if grounds is :lower_rank { result == gives_way(one, ad, page, @plan, @pins) }

  @yields(one.ad, ad, grounds)
    and (one.spot.page == page or @plan.are_rivals(ad.advertiser, one.ad.advertiser))
    and not @is_fixed(one)
}

// Whether these grounds put one ad behind another, wherever they stand.
fn TrialRules.yields(self, ad: Ad, to: Ad, grounds: Grounds) -> Bool {
  if rank(ad.promise) > rank(to.promise) { return false }
  is_lower = rank(ad.promise) < rank(to.promise)
  match grounds {
    :late_booking => not @accepted.has(ad.name)
    :lower_rank => is_lower
    :either => is_lower or not @accepted.has(ad.name)
  }
}

fn TrialRules.is_fixed(self, one: Placement) -> Bool {
  @plan.is_released(one.spot.page) or @pins.has(one)
}

// Those of these ads that aren't standing, though they're owed a page.
pub fn TrialRules.wronged(self, ads: [Ad], standing: [Placement]) -> List<Ad> {
  claim if result.is_empty() {
    every ad in ads { has_its_due(ad, @plan, @pins, standing) }
  }

  pages = @plan.pages()
  prove every page in 1..=@plan.page_count { pages[page - 1] == page }

  ads.filter(ad => {
    not standing.any(one => one.ad.name == ad.name)
      and Grounds.all.any(grounds => pages.any(page => @owes(ad, page, standing, grounds)))
  })
}

// ## What a trial may leave out
// These are for claims to use. They call no code but `shares_column`, so a slip would show.

// No ad is dropped that would have an opening once those of lower rank gave way, if no other fell.
pub spec fn drops_only_by_rank(edition: Edition, trial: Layout) -> Bool {
  every one in edition.layout.placed { has_its_due(one.ad, trial.plan, edition.pins, trial.placed) }
}

pub spec fn has_its_due(ad: Ad, plan: Plan, pins: [Placement], standing: [Placement]) -> Bool {
  any one in standing { one.ad.name == ad.name }
    or every page in 1..=plan.page_count { not is_owed(ad, page, plan, pins, standing) }
}

spec fn is_owed(ad: Ad, page: Int, plan: Plan, pins: [Placement], standing: [Placement]) -> Bool {
  spread = standing.filter(one => one.spot.page / 2 == page / 2)
  (spread.any(one => gives_way(one, ad, page, plan, pins))
      or spread.all(one => one.spot.page != page))
    and stand_alone(spread, one => not gives_way(one, ad, page, plan, pins))
    and has_room_among(
      plan,
      ad,
      page,
      spread.filter(one => not gives_way(one, ad, page, plan, pins)),
    )
}

spec fn gives_way(one: Placement, ad: Ad, page: Int, plan: Plan, pins: [Placement]) -> Bool {
  is_rival =
    one.ad.advertiser != ad.advertiser and is_declared(plan, ad.advertiser, one.ad.advertiser)
  outranks(ad.promise, one.ad.promise)
    and (one.spot.page == page or is_rival)
    and not pins.has(one)
    and not plan.released.has(one.spot.page)
}

spec fn outranks(promise: Position, other: Position) -> Bool {
  (is_one_page(promise) and not is_one_page(other))
    or (promise is not :anywhere and other is :anywhere)
}

spec fn is_one_page(promise: Position) -> Bool {
  promise is :front | :back or (promise is :pages(first, last) and first == last)
}
