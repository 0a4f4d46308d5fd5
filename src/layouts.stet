// An edition's bookings. Other modules can't write a Layout's fields, so its claims hold
// everywhere.
import bytes { Bytes }
import json { Json }
import ./names { Name }
import ./plans { Extent, Plan }
import ./positions { Position }
import ./refusals { Refusal }

pub const max_bookings = 1_000

pub data Ad { name: Name, advertiser: Name, size: Extent, promise: Position, is_color: Bool }

pub type Layout { pub readonly plan: Plan, pub readonly bookings: List<Ad> = [] }
  // A name stands for one booking.
  // allow(slow-guard): Only our own store is read, and `book` limits the size.
  claim every i in 0..@bookings.size {
    every j in 0..i { @bookings[i].name != @bookings[j].name }
  }

pub Layout is Json, Bytes

pub fn Layout.new(plan: Plan) -> Layout { Layout { plan } }

// ## Bookings

pub fn Layout.booking(self, name: Name) -> Ad {
  @bookings.first_where(ad => ad.name == name) else fail Refusal.no_such_ad(name)
}

pub fn Layout.book(edit self, ad: Ad) {
  claim if succeeds { @bookings == old @bookings + [ad] }

  if @bookings.any(other => other.name == ad.name) { fail Refusal.ad_exists(ad.name) }
  if @bookings.size >= max_bookings { fail Refusal.over_quota(max_bookings, "ads in an edition") }
  @bookings.push(ad)
}
