// The layout that `pages` proposes. The edition keeps it until it's accepted or discarded.
import ./editions { Edition }
import ./giving_way/trial_moves { complete_trial }
import ./giving_way/trial_rules { drops_only_by_rank }
import ./layouts { Layout, is_layout_of }
import ./moves { count_dropped }
import ./plans { PageCount, Plan }
import ./preferences { Preference }
import ./refusals { Refusal }
import ./resettling { replan, strip_to_held }

// Leaves every ad where it is that needn't give way, unless stacking afresh keeps more in the
// paper.
pub fn with_page_count(edition: Edition, page_count: PageCount) -> Layout {
  claim succeeds == (page_count != edition.layout.plan.page_count)
  claim if succeeds {
    is_layout_of(result, edition.layout.bookings, Plan { ..edition.layout.plan, page_count })
  }

  claim if succeeds { drops_only_by_rank(edition, result) }

  if page_count == edition.layout.plan.page_count { fail Refusal.same_page_count }
  plan = Plan { ..edition.layout.plan, page_count }
  preference = Preference { incumbents: Set.of(edition.layout.placed.map(one => one.ad.name)) }
  gentle = complete_trial(edition, replan(edition, plan), preference)
  dropped = count_dropped(edition.layout, gentle)
  if dropped == 0 { return gentle }

  fresh = complete_trial(edition, strip_to_held(edition, plan), preference)
  is_better = count_dropped(edition.layout, fresh) < dropped and preference.prefers(fresh, gentle)
  if is_better { fresh } else { gentle }
}
