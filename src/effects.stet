// What each command may do to an edition, whatever the stacker proposes. The console is proved to
// keep to this. A command that isn't named here has to leave the bookings, settings and pins alone.
import ./console { Session }
import ./editions { Edition, adds_pin, is_as_listed }
import ./placements { Ad }
import ./plans {
  Plan, differs_only_by_news_rule, differs_only_in_releases, differs_only_in_rivalry,
  has_same_settings, is_declared,
}
import ./precedence { drops_only_by_rank }
import ./protocol { Command, Revision, Setting }
import ./rankings { drops_only_for_gain }

// The session is as it was when the command came, with this edition open.
pub spec fn is_effect(command: Command, session: Session, before: Edition, after: Edition) -> Bool {
  match command {
    :revise(revision) => is_revision(revision, session, before, after)
    :accept => session.shown_trial is some(listing)
      and is_as_listed(listing, before, after)
      and after.layout.bookings == before.layout.bookings
      and has_same_settings(after.layout.plan, before.layout.plan)
    :pages(_) => is_undisturbed(before, after)
      and after.trial is some(trial)
      and drops_only_by_rank(before, trial)
    else => is_undisturbed(before, after)
  }
}

spec fn is_undisturbed(before: Edition, after: Edition) -> Bool {
  identical(after.layout, before.layout) and after.pins == before.pins
}

pub spec fn is_revision(
  revision: Revision,
  session: Session,
  before: Edition,
  after: Edition,
) -> Bool {
  has_right_bookings(revision, before.layout.bookings, after.layout.bookings)
    and has_right_plan(revision, before.layout.plan, after.layout.plan)
    and has_right_pins(revision, session, before, after)
    and (revision is not :stack or drops_only_for_gain(before.layout, after.layout))
    and (revision is not :release(_) | :recall(_) or after.layout.placed == before.layout.placed)
}

spec fn has_right_bookings(revision: Revision, before: [Ad], after: [Ad]) -> Bool {
  match revision {
    :book(ad) => after == before + [ad]
    :cancel(name) => after == before.filter(ad => ad.name != name)
    else => after == before
  }
}

spec fn has_right_plan(revision: Revision, before: Plan, after: Plan) -> Bool {
  match revision {
    :set(setting) => is_set(setting, before, after)
    :release(position) => differs_only_in_releases(before, after, position, true)
    :recall(position) => differs_only_in_releases(before, after, position, false)
    else => identical(after, before)
  }
}

pub spec fn is_set(setting: Setting, before: Plan, after: Plan) -> Bool {
  match setting {
    :color(positions) => identical(after, Plan { ..before, color: positions })
    :news(rule) => differs_only_by_news_rule(before, after, rule)
    :rivals(a, b) => is_declared(after, a, b) and differs_only_in_rivalry(before, after, a, b)
    :truce(a, b) => not is_declared(after, a, b) and differs_only_in_rivalry(before, after, a, b)
  }
}

// A pin records its ad's spot, so one that's kept means that the ad hasn't moved.
spec fn has_right_pins(
  revision: Revision,
  session: Session,
  before: Edition,
  after: Edition,
) -> Bool {
  match revision {
    :pin(name, column) => adds_pin(before.pins, after.pins, name) and every pin in after.pins {
      if pin.ad.name == name {
        session.page == pin.spot.page and (column is none or column == pin.spot.column)
      }
    }
    :unpin(name) => after.pins == before.pins.filter(pin => pin.ad.name != name)
    else => after.pins == before.pins
  }
}
