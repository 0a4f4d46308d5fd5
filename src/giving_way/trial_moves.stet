// Moves the ads that give way in a trial, until no ad that's dropped is owed a page.
import ../editions { Edition }
import ../layouts { Layout, is_layout_of }
import ../placements { Ad }
import ../plans { PageNumber }
import ../preferences { Preference, has_promise }
import ../stacker
import ./ranks { priority }
import ./trial_rules { Grounds, TrialRules, drops_only_by_rank, has_its_due }

// Adds as much as it can to `base`, and moves what's there only for an ad that's owed its page.
pub fn complete_trial(edition: Edition, base: Layout, preference: Preference) -> Layout {
  claim is_layout_of(result, base.bookings, base.plan)
  claim drops_only_by_rank(edition, result)

  rules = TrialRules(edition, base.plan)
  incumbents = edition.layout.placed.map(one => one.ad).sorted_by(ad => priority(ad))
  promised = incumbents.filter(ad => has_promise(ad))
  var layout = stacker.complete(base, preference)

  // An ad that's new to the paper can't hold a page against a promised one that was in it.
  staying = layout.placed.filter(one => preference.incumbents.has(one.ad.name))
  if not rules.wronged(promised, staying).is_empty() {
    // This starts again, so that the ads which give way get their turn before the unplaced ones.
    head_start = stacker.add_by_tier(base, promised, preference)
    layout = stacker.complete(give_owed_pages(head_start, promised, rules), preference)
  }

  // What the stacker adds can make a level base for a dropped ad, which is then owed that page.
  while not rules.wronged(incumbents, layout.placed).is_empty() {
    layout = stacker.complete(give_owed_pages(layout, incumbents, rules), preference)
  }

  layout
}

// An ad that gives way may be owed another page, or may have kept a rival off the facing one. This
// ends, since each ad that goes in puts out only ads of lower rank, or late bookings of equal rank.
fn give_owed_pages(take layout: Layout, ads: [Ad], rules: TrialRules) -> Layout {
  claim is_layout_of(result, old layout.bookings, old layout.plan)
  claim every ad in ads { has_its_due(ad, rules.plan, rules.pins, result.placed) }

  loop {
    wronged = rules.wronged(ads, layout.placed)
    if wronged.is_empty() { return layout }
    for ad in wronged { give_page(edit layout, ad, rules) }
  }
}

// If the ad is still owed a page, it gets any opening, or else the emptiest page that it's owed.
fn give_page(edit layout: Layout, ad: Ad, rules: TrialRules) {
  pages = stacker.pages_by_preference(layout, :spread)
  (owed, grounds) = first_owed(layout, ad, pages, rules) else return
  for page in pages {
    spots = layout.openings(ad, page) catch _ { continue }
    stacker.place_at_best(edit layout, ad, spots)
    return
  }

  arranged =
    rules.make_room(ad, owed, layout.placed, grounds) else panic("an ad fits a page that it's owed")
  layout.replace_spread(owed, arranged)
}

fn first_owed(
  layout: Layout,
  ad: Ad,
  pages: [PageNumber],
  rules: TrialRules,
) -> (PageNumber, Grounds)? {
  for grounds in Grounds.all {
    for page in pages {
      if rules.owes(ad, page, layout.placed, grounds) { return (page, grounds) }
    }
  }

  none
}
