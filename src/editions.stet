// One day's paper: its layout, the designer's pins, and any trial of another page count. Every new
// layout comes in through here.
import bytes { Bytes }
import json { Json }
import ./layouts { Layout, keeps_released_pages }
import ./moves { Move, is_listed, is_true_move, stands_in }
import ./names { Name }
import ./placements { Placement }
import ./plans { Plan, has_same_settings }
import ./refusals { Refusal }

pub type Edition {
  pub readonly layout: Layout,
  pub readonly pins: List<Placement> = [],
  pub readonly trial: Layout? = none,
}
  // A trial has the same bookings as the layout that it would replace.
  claim if @trial is some(proposed) { proposed.bookings == @layout.bookings }
  // It has the same settings too, apart from the page count.
  claim if @trial is some(proposed) { has_same_settings(proposed.plan, @layout.plan) }
  // A released page exists, and a trial keeps it as it is.
  claim every page in @layout.plan.released { page <= @layout.plan.page_count }
  // allow(slow-guard): There are at most max_pages, and max_bookings.
  claim if @trial is some(proposed) { keeps_released_pages(@layout, proposed) }
  // A pinned ad stands exactly where it was pinned.
  // allow(slow-guard): There are at most max_bookings.
  claim every pin in @pins { @layout.placed.has(pin) }

pub Edition is Json, Bytes

pub fn Edition.new(plan: Plan) -> Edition {
  require plan.released.is_empty()

  Edition { layout: Layout(plan) }
}

pub fn Edition.revise(edit self, take next: Layout) {
  proved require next.plan.page_count == @layout.plan.page_count  // Changing that takes a trial.
  proved require every page in next.plan.released { page <= next.plan.page_count }
  claim @pins == old @pins
  claim identical(@layout, if succeeds { next } else { old @layout })

  @check_no_trial()
  @layout.check_releases_kept(next)
  if @pins.first_where(pin => not next.placed.has(pin)) is some(moved) {
    fail Refusal.would_move_pin(moved.ad.name)
  }

  @layout = next
}

// This moves no ad, so neither a pin nor a release stands in its way.
pub fn Edition.correct(edit self, name: Name, advertiser: Name) {
  @check_no_trial()
  @layout.correct(name, advertiser)
  @pins = @pins.map(pin => pin.corrected(name, advertiser))
}

pub fn Edition.is_pinned(self, name: Name) -> Bool { @pins.any(pin => pin.ad.name == name) }

pub fn Edition.pin(edit self, name: Name) {
  claim identical(self, Edition { ..old self, pins: @pins })
  claim succeeds == (old @trial is none)
  claim if succeeds { adds_pin(old @pins, @pins, name) }

  @check_no_trial()
  one = @layout.placement_of(name) else panic("an ad is placed before it's pinned")
  @pins.push_unique(one)
}

pub fn Edition.unpin(edit self, name: Name) {
  claim identical(self, Edition { ..old self, pins: @pins })
  claim succeeds == (old @trial is none and any pin in old @pins { pin.ad.name == name })
  claim if succeeds { @pins == (old @pins).filter(pin => pin.ad.name != name) }

  @check_no_trial()
  if not @is_pinned(name) { fail Refusal.not_pinned(name) }
  @pins.retain(pin => pin.ad.name != name)
}

// That ad is pinned, and every other is pinned only if it was before.
pub spec fn adds_pin(before: [Placement], after: [Placement], name: Name) -> Bool {
  any pin in after { pin.ad.name == name }
    and every pin in before { after.has(pin) }
    and every pin in after { pin.ad.name == name or before.has(pin) }
}

// ## Trials

// What a designer has to be shown before accepting a trial. Print a trial from this alone, so that
// accepting notices any change to what was printed.
pub data TrialListing { proposed: Layout, moves: List<Move>, lost_pins: List<Placement> }

pub fn Edition.check_no_trial(self) {
  if @trial is not none { fail Refusal.trial_in_progress }
}

// Unless it's refused, this replaces any earlier trial.
pub fn Edition.start_trial(edit self, take proposed: Layout) {
  proved require proposed.bookings == @layout.bookings
  proved require has_same_settings(proposed.plan, @layout.plan)
  claim identical(@layout, old @layout) and @pins == old @pins
  claim succeeds == keeps_released_pages(@layout, proposed)

  @layout.check_releases_kept(proposed)
  @trial = proposed
}

pub fn Edition.trial_listing(self) -> TrialListing {
  proposed = @trial else fail Refusal.no_trial
  TrialListing {
    proposed: copy proposed,
    moves: moves.between(@layout, proposed),
    lost_pins: @pins.filter(pin => not proposed.placed.has(pin)),
  }
}

// The edition as it would be if any trial were accepted. A displaced ad loses its pin.
pub fn Edition.preview(self) -> Edition {
  proposed = @trial else return self
  Edition { layout: copy proposed, pins: @pins.filter(pin => proposed.placed.has(pin)) }
}

pub fn Edition.accept_trial(edit self, shown: TrialListing?) {
  claim if succeeds {
    shown is some(listing) and is_as_listed(listing, old self, self)
  }

  claim succeeds == ((old self).trial_listing() returns listing and shown == listing)
  claim if succeeds { @trial is none } else { identical(self, old self) }
  claim @layout.bookings == old @layout.bookings
  claim has_same_settings(@layout.plan, old @layout.plan)

  if shown != @trial_listing() { fail Refusal.trial_not_shown }
  self = @preview()
}

// Accepting a trial has done just what its listing said.
pub spec fn is_as_listed(listing: TrialListing, before: Edition, after: Edition) -> Bool {
  after.layout == listing.proposed
    // Each ad that's listed has made that very move.
    and every move in listing.moves { is_true_move(move, before.layout, after.layout) }
    // Any other stands where it stood, or is still unplaced.
    and every one in before.layout.placed {
      stands_in(after.layout, one) or is_listed(listing.moves, one.ad)
    }
    and every one in after.layout.placed {
      stands_in(before.layout, one) or is_listed(listing.moves, one.ad)
    }
    // An ad loses its pin only if it's listed, and none gains one.
    and every pin in before.pins { after.pins.has(pin) != is_listed(listing.moves, pin.ad) }
    and every pin in before.pins { after.pins.has(pin) != listing.lost_pins.has(pin) }
    and every pin in after.pins { before.pins.has(pin) }
}

pub fn Edition.discard_trial(edit self) {
  claim identical(@layout, old @layout) and @pins == old @pins

  if @trial is none { fail Refusal.no_trial }
  @trial = none
}
