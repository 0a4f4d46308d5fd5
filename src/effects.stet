// What each command may do to an edition, whatever the stacker proposes. The console is proved to
// keep to this. A command that isn't named here has to leave the bookings, settings and pins alone.
import ./console { Session }
import ./editions { Edition, adds_pin, is_as_listed }
import ./giving_way/stack_rules { puts_promises_first }
import ./giving_way/trial_rules { drops_only_by_rank }
import ./layouts { Layout, keeps_released_pages }
import ./moves { stands_in }
import ./names { Name }
import ./placements { Ad, Placement }
import ./plans {
  Plan, differs_only_by_news_rule, differs_only_in_releases, differs_only_in_rivalry,
  has_same_settings, is_declared,
}
import ./preferences { drops_only_for_gain }
import ./protocol { Command, Revision, Setting }

// The session is as it was when the command came, with this edition open.
pub spec fn is_effect(command: Command, session: Session, before: Edition, after: Edition) -> Bool {
  match command {
    :revise(revision) => is_revision(revision, session, before, after)
    :accept => session.shown_trial is some(listing)
      and is_as_listed(listing, before, after)
      and after.layout.bookings == before.layout.bookings
      and has_same_settings(after.layout.plan, before.layout.plan)
    :pages(_) => is_undisturbed(before, after)
      and after.trial is some(trial)
      and drops_only_by_rank(before, trial)
    else => is_undisturbed(before, after)
  }
}

// A correction may change an advertiser on a released page, so it's held to moving no ad anywhere.
pub spec fn spares_released_pages(command: Command, before: Layout, after: Layout) -> Bool {
  if command is not :revise(:correct(_, _)) { return keeps_released_pages(before, after) }
  identical(after.plan, before.plan)
    and every one in before.placed { stands_in(after, one) }
    and every one in after.placed { stands_in(before, one) }
}

spec fn is_undisturbed(before: Edition, after: Edition) -> Bool {
  identical(after.layout, before.layout) and after.pins == before.pins
}

pub spec fn is_revision(
  revision: Revision,
  session: Session,
  before: Edition,
  after: Edition,
) -> Bool {
  has_right_bookings(revision, before.layout.bookings, after.layout.bookings)
    and has_right_plan(revision, before.layout.plan, after.layout.plan)
    and has_right_pins(revision, session, before, after)
    and (revision is not :stack or drops_only_for_gain(before.layout, after.layout))
    and (revision is not :stack or puts_promises_first(after.layout, after.pins))
    and (revision is not :release(_) | :recall(_) or after.layout.placed == before.layout.placed)
    and if revision is :correct(name, advertiser) {
      are_corrected_in_place(before.layout.placed, after.layout.placed, name, advertiser)
    }
}

spec fn has_right_bookings(revision: Revision, before: [Ad], after: [Ad]) -> Bool {
  match revision {
    :book(ad) => after == before + [ad]
    :cancel(name) => after == before.filter(ad => ad.name != name)
    :correct(name, advertiser) => after.size == before.size
      and before.any(ad => ad.name == name)
      and every i in 0..before.size { is_corrected(before[i], after[i], name, advertiser) }
    else => after == before
  }
}

// The named ad gets that advertiser, and nothing else differs.
spec fn is_corrected(before: Ad, after: Ad, name: Name, advertiser: Name) -> Bool {
  after == Ad { ..before, advertiser: after.advertiser }
    and after.advertiser == if before.name == name { advertiser } else { before.advertiser }
}

spec fn are_corrected_in_place(
  before: [Placement],
  after: [Placement],
  name: Name,
  advertiser: Name,
) -> Bool {
  after.size == before.size and every i in 0..before.size {
    after[i].spot == before[i].spot and is_corrected(before[i].ad, after[i].ad, name, advertiser)
  }
}

spec fn has_right_plan(revision: Revision, before: Plan, after: Plan) -> Bool {
  match revision {
    :set(setting) => is_set(setting, before, after)
    :release(position) => differs_only_in_releases(before, after, position, true)
    :recall(position) => differs_only_in_releases(before, after, position, false)
    else => identical(after, before)
  }
}

pub spec fn is_set(setting: Setting, before: Plan, after: Plan) -> Bool {
  match setting {
    :color(positions) => identical(after, Plan { ..before, color: positions })
    :news(rule) => differs_only_by_news_rule(before, after, rule)
    :rivals(a, b) => is_declared(after, a, b) and differs_only_in_rivalry(before, after, a, b)
    :truce(a, b) => not is_declared(after, a, b) and differs_only_in_rivalry(before, after, a, b)
  }
}

// A pin records its ad's spot, so one that's kept means that the ad hasn't moved.
spec fn has_right_pins(
  revision: Revision,
  session: Session,
  before: Edition,
  after: Edition,
) -> Bool {
  match revision {
    :pin(name, column) => adds_pin(before.pins, after.pins, name) and every pin in after.pins {
      if pin.ad.name == name {
        session.page == pin.spot.page and (column is none or column == pin.spot.column)
      }
    }
    :unpin(name) => after.pins == before.pins.filter(pin => pin.ad.name != name)
    :correct(name, advertiser) => are_corrected_in_place(before.pins, after.pins, name, advertiser)
    else => after.pins == before.pins
  }
}
