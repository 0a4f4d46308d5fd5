// The layout that `stack` makes.
import ./editions { Edition }
import ./giving_way/stack_moves { honor_promises }
import ./giving_way/stack_rules { puts_promises_first }
import ./layouts { Layout, is_layout_of }
import ./moves { count_dropped }
import ./preferences { Preference, drops_only_for_gain, keeping_all_loses_nothing }
import ./resettling { strip_to_held }
import ./stacker

// Stacks afresh, unless that drops an ad and does no better than adding to what stands.
pub fn restack(edition: Edition) -> Layout {
  claim is_layout_of(result, edition.layout.bookings, edition.layout.plan)
  claim drops_only_for_gain(edition.layout, result)
  claim puts_promises_first(result, edition.pins)

  preference = Preference {}
  fresh = stacker.complete(strip_to_held(edition, edition.layout.plan), preference)
  if count_dropped(edition.layout, fresh) == 0 {
    proof keeping_all_loses_nothing(edition.layout.placed, fresh.placed)
    return honor_promises(fresh, edition.pins)
  }

  gentle = stacker.complete(edition.layout, preference)
  honor_promises(if preference.prefers(fresh, gentle) { fresh } else { gentle }, edition.pins)
}
