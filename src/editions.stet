// One day's paper: its layout, and the designer's pins. Every new layout comes in through here.
import bytes { Bytes }
import json { Json }
import ./layouts { Layout }
import ./names { Name }
import ./placements { Placement }
import ./plans { Plan }
import ./refusals { Refusal }

pub type Edition { pub readonly layout: Layout, pub readonly pins: List<Placement> = [] }
  // A pinned ad stands exactly where it was pinned.
  // allow(slow-guard): There are at most max_bookings.
  claim every pin in @pins { @layout.placed.has(pin) }

pub Edition is Json, Bytes

pub fn Edition.new(plan: Plan) -> Edition { Edition { layout: Layout(plan) } }

pub fn Edition.revise(edit self, take next: Layout) {
  claim @pins == old @pins

  if @pins.first_where(pin => not next.placed.has(pin)) is some(moved) {
    fail Refusal.would_move_pin(moved.ad.name)
  }

  @layout = next
}

pub fn Edition.is_pinned(self, name: Name) -> Bool { @pins.any(pin => pin.ad.name == name) }

pub fn Edition.pin(edit self, name: Name) {
  one = @layout.placement_of(name) else panic("an ad is placed before it's pinned")
  @pins.push_unique(one)
}

pub fn Edition.unpin(edit self, name: Name) {
  index = @pins.find_where(pin => pin.ad.name == name) else fail Refusal.not_pinned(name)
  _ = @pins.remove(index)
}
