// In a trial, ads give way to one of higher rank that would otherwise be dropped.
import ./editions { Edition }
import ./layouts { Layout, is_layout_of }
import ./mockups { Mockup }
import ./placements { Ad, Placement }
import ./plans { PageNumber }
import ./precedence { Precedence, drops_only_by_rank, has_its_due, rank }
import ./rankings { Ranking, has_promise }
import ./stacker { climb }
import ./tidying { replay }

// Adds as much as it can to `base`, and moves what's there only for an ad that's owed its page.
pub fn complete_trial(edition: Edition, base: Layout, ranking: Ranking) -> Layout {
  claim is_layout_of(result, base.bookings, base.plan)
  claim drops_only_by_rank(edition, result)

  rules = Precedence(base.plan, edition.pins)
  incumbents = edition.layout.placed.map(one => one.ad).sorted_by(ad => priority(ad))
  promised = incumbents.filter(ad => has_promise(ad))
  var layout = stacker.complete(base, ranking)

  // An ad that's new to the paper can't hold a page against a promised one that was in it.
  staying = layout.placed.filter(one => ranking.incumbents.has(one.ad.name))
  if not rules.wronged(promised, staying).is_empty() {
    // This starts again, so that the ads which give way get their turn before the unplaced ones.
    var head_start = stacker.add_by_rank(base, promised, ranking)
    give_owed_pages(edit head_start, promised, rules)
    layout = stacker.complete(head_start, ranking)
  }

  // The stacker should have left nothing owed, but the rule doesn't depend on that.
  give_owed_pages(edit layout, incumbents, rules)
  layout
}

// Sorting by this puts the highest rank first, and then the largest ad.
fn priority(ad: Ad) -> (Int, Int) { (-rank(ad.promise), -ad.size.area()) }

// An ad that gives way may be owed another page, or may have kept a rival off the facing one. This
// ends, since each ad that goes in puts out only ads of lower rank.
fn give_owed_pages(edit layout: Layout, ads: [Ad], rules: Precedence) {
  claim is_layout_of(layout, old layout.bookings, old layout.plan)
  claim every ad in ads { has_its_due(ad, rules.blank.plan, rules.pins, layout.placed) }

  loop {
    wronged = rules.wronged(ads, layout.placed)
    if wronged.is_empty() { return }
    for ad in wronged { give_page(edit layout, ad, rules) }
  }
}

// If the ad is still owed a page, it gets any opening, or else the emptiest page that it's owed.
fn give_page(edit layout: Layout, ad: Ad, rules: Precedence) {
  pages = stacker.pages_by_preference(layout, :spread)
  owed = pages.first_where(page => rules.owes(ad, page, layout.placed)) else return
  for page in pages {
    spots = layout.openings(ad, page) catch _ { continue }
    stacker.place_at_best(edit layout, ad, spots)
    return
  }

  arranged = make_room(layout, ad, owed)
  layout.clear_page(owed)
  replay(edit layout, arranged)
}

// Arranges the page with this ad on it. Of the ads that are there, it tries to keep the promised
// ones, then as many as it can, and then to leave them where they are.
fn make_room(layout: Layout, ad: Ad, page: PageNumber) -> List<Placement> {
  residents =
    layout.on_page(page).filter(one => not layout.plan.are_rivals(ad.advertiser, one.ad.advertiser))
  empty = Mockup(layout, page)
  choices = arrangements_with(empty, ad, residents)
    + arrangements_with(empty, ad, residents.sorted_by(one => priority(one.ad)))
  best = choices.max_by(
    choice => (
      choice.placed.count(one => has_promise(one.ad)),
      choice.placed.size,
      choice.placed.count(one => residents.has(one)),
      choice.area,
      -climb(choice.skyline, page),
    )
  ) else panic("an ad has an opening on a page that it's owed")
  copy best.placed
}

// Puts back as many of the first residents as leave the ad an opening. There's an arrangement for
// each opening, in which the rest settle around it if they can.
fn arrangements_with(start: Mockup, ad: Ad, residents: [Placement]) -> List<Mockup> {
  var refilled = copy start, kept = 0
  for one in residents {
    refilled.put(one.ad, refilled.spot_in(one.ad, one.spot.column) else continue)
    if not refilled.openings(ad).is_empty() { kept = refilled.placed.size }
  }

  var base = copy start
  base.settle(refilled.placed[..kept])
  rest = base.missing(residents)
  base.openings(ad).map(spot => {
    var arranged = copy base
    arranged.put(ad, spot)
    arranged.settle(rest)
    arranged
  })
}
