import ./plans { Extent, Height }

fn ad_of(name: Name, width: Columns, height: Height) -> Ad {
  Ad { name, advertiser: name, size: Extent { width, height }, promise: :anywhere, is_color: false }
}

// Books the ad, and returns what keeps it from being placed there.
fn Layout.try_placing(edit self, ad: Ad, page: PageNumber, column: Columns) -> Obstacle? {
  @book(ad)
  @place(ad, page, column) catch obstacle { return obstacle }
  none
}

test "an ad can bridge two others, but only if they're level" {
  var layout = Layout(Plan { page_count: 4 })
  expect layout.try_placing(ad_of("a", 2, 100), 2, 1) is none
  expect layout.try_placing(ad_of("overhang", 3, 50), 2, 1) == :uneven
  expect layout.try_placing(ad_of("b", 1, 100), 2, 3) is none
  expect layout.try_placing(ad_of("c", 1, 101), 2, 4) is none
  expect layout.try_placing(ad_of("tilted", 4, 50), 2, 1) == :uneven
  expect layout.try_placing(ad_of("bridge", 3, 50), 2, 1) is none
  expect layout.spot_of("bridge") == Spot { page: 2, column: 1, bottom: 100 }
  expect layout.unplaced().map(ad => ad.name) == ["overhang", "tilted"]
}

test "an ad stays inside a page that it was promised" {
  var layout = Layout(Plan { page_count: 4 })
  expect layout.try_placing(ad_of("wide", 7, 10), 2, 1) == :too_big
  expect layout.try_placing(ad_of("edge", 2, 10), 2, 6) == :past_edge
  expect layout.try_placing(ad_of("tower", 1, 520), 2, 1) is none
  expect layout.try_placing(ad_of("flag", 1, 1), 2, 1) == :too_high
  expect layout.try_placing(ad_of("beyond", 1, 1), 5, 1) == :no_such_page
  expect layout.try_placing(Ad { ..ad_of("recto", 1, 1), promise: :right }, 2, 2) == :not_promised
}
