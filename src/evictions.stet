// In a trial, ads give way to one of higher rank that would otherwise be dropped.
import ./arrangements
import ./editions { Edition }
import ./layouts { Layout, is_layout_of }
import ./placements { Ad, Placement }
import ./plans { PageNumber }
import ./precedence { Precedence, drops_only_by_rank, has_its_due, priority }
import ./rankings { Ranking, has_promise }
import ./stacker { climb }
import ./tidying { replay }

// Adds as much as it can to `base`, and moves what's there only for an ad that's owed its page.
pub fn complete_trial(edition: Edition, base: Layout, ranking: Ranking) -> Layout {
  claim is_layout_of(result, base.bookings, base.plan)
  claim drops_only_by_rank(edition, result)

  rules = Precedence(edition, base.plan)
  incumbents = edition.layout.placed.map(one => one.ad).sorted_by(ad => priority(ad))
  promised = incumbents.filter(ad => has_promise(ad))
  var layout = stacker.complete(base, ranking)

  // An ad that's new to the paper can't hold a page against a promised one that was in it.
  staying = layout.placed.filter(one => ranking.incumbents.has(one.ad.name))
  if not rules.wronged(promised, staying).is_empty() {
    // This starts again, so that the ads which give way get their turn before the unplaced ones.
    head_start = stacker.add_by_rank(base, promised, ranking)
    layout = stacker.complete(give_owed_pages(head_start, promised, rules), ranking)
  }

  // What the stacker adds can make a level base for a dropped ad, which is then owed that page.
  while not rules.wronged(incumbents, layout.placed).is_empty() {
    layout = stacker.complete(give_owed_pages(layout, incumbents, rules), ranking)
  }

  layout
}

// An ad that gives way may be owed another page, or may have kept a rival off the facing one. This
// ends, since each ad that goes in puts out only ads of lower rank.
fn give_owed_pages(take layout: Layout, ads: [Ad], rules: Precedence) -> Layout {
  claim is_layout_of(result, old layout.bookings, old layout.plan)
  claim every ad in ads { has_its_due(ad, rules.blank.plan, rules.pins, result.placed) }

  loop {
    wronged = rules.wronged(ads, layout.placed)
    if wronged.is_empty() { return layout }
    for ad in wronged { give_page(edit layout, ad, rules) }
  }
}

// If the ad is still owed a page, it gets any opening, or else the emptiest page that it's owed.
fn give_page(edit layout: Layout, ad: Ad, rules: Precedence) {
  pages = stacker.pages_by_preference(layout, :spread)
  owed = pages.first_where(page => rules.owes(ad, page, layout.placed)) else return
  for page in pages {
    spots = layout.openings(ad, page) catch _ { continue }
    stacker.place_at_best(edit layout, ad, spots)
    return
  }

  arranged = make_room(layout, ad, owed, rules)
  layout.clear_page(owed)
  replay(edit layout, arranged)
}

// Arranges the page with this ad on it. Of the ads that are there, it tries to keep the promised
// ones, then as many as it can, and then to leave them where they are.
fn make_room(layout: Layout, ad: Ad, page: PageNumber, rules: Precedence) -> List<Placement> {
  residents = Set.of(layout.on_page(page))
  best = arrangements.fitting(ad, page, residents.keys(), rules).max_by(
    choice => (
      choice.placed.count(one => has_promise(one.ad)),
      choice.placed.size,
      choice.placed.count(one => residents.has(one)),
      choice.area,
      -climb(choice.skyline, page),
    )
  ) else panic("an ad has an opening on a page that it's owed")
  copy best.placed
}
