// Describes a layout in words.
import ./layouts { Layout }
import ./placements { Ad }
import ./protocol { Reply }

pub fn bookings(layout: Layout) -> Reply {
  Reply { details: layout.bookings.map(describe_ad), summary: "{layout.bookings.size} booked" }
}

pub fn describe_ad(ad: Ad) -> Text {
  color = if ad.is_color { " color" } else { "" }
  "{ad.name} ({ad.advertiser} {ad.size} {ad.promise.word()}{color})"
}
