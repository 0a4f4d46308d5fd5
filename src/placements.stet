// Ads, and the geometry of where they stand.
import ./names { Name }
import ./plans { Columns, Extent, PageNumber, max_height }
import ./positions { Position, are_open_together }

pub data Ad { name: Name, advertiser: Name, size: Extent, promise: Position, is_color: Bool }

// If this is the named ad, it gets that advertiser.
pub fn Ad.corrected(self, name: Name, advertiser: Name) -> Ad {
  if @name == name { Ad { ..self, advertiser } } else { self }
}

// Millimeters above the bottom of the page.
pub type Level = Int where 0 <= it <= max_height

// An ad's bottom left corner. Columns count from 1, at the left.
pub data Spot { page: PageNumber, column: Columns, bottom: Level }

pub data Placement { ad: Ad, spot: Spot }

pub fn Placement.corrected(self, name: Name, advertiser: Name) -> Placement {
  Placement { ad: @ad.corrected(name, advertiser), spot: @spot }
}

pub fn Placement.top(self) -> Int { @spot.bottom + @ad.size.height }

pub fn Placement.last_column(self) -> Int { @spot.column + @ad.size.width - 1 }

pub fn Placement.covers(self, page: Int, column: Int) -> Bool {
  @spot.page == page and @spot.column <= column <= @last_column()
}

pub fn Placement.shares_column(self, other: Placement) -> Bool {
  @spot.page == other.spot.page
    and @spot.column <= other.last_column()
    and other.spot.column <= @last_column()
}

// Whether the narrower ad would be within the wider's columns, if the other began in this column.
pub fn Placement.lines_up_with(self, other: Ad, column: Int) -> Bool {
  flush_right = @last_column() - other.size.width + 1
  min(@spot.column, flush_right) <= column <= max(@spot.column, flush_right)
}

pub fn Placement.rests_on(self, under: Placement) -> Bool {
  @shares_column(under) and under.top() == @spot.bottom
}

// Whether there's something directly under every column of this ad.
pub fn Placement.is_resting(self, others: [Placement]) -> Bool {
  @spot.bottom == 0 or every column in @spot.column..@spot.column + @ad.size.width {
    others.any(under => under.covers(@spot.page, column) and under.top() == @spot.bottom)
  }
}

// The chosen ads and all that they rest on, from the bottom up.
pub fn with_supports(placements: [Placement], is_chosen: fn(Placement) -> Bool) -> List<Placement> {
  claim if stand_alone(placements, is_chosen) { result == placements.filter(is_chosen) }

  var held = List<Placement>()
  for at, one in reverse placements {
    invariant if stand_alone(placements, is_chosen) {
      held.reversed() == placements[at..].filter(is_chosen)
    }

    if is_chosen(one) or held.any(above => above.shares_column(one)) { held.push(one) }
  }

  held.reversed()
}

// Whatever is under a chosen ad is chosen too. An ad comes after those under it.
pub spec fn stand_alone(placements: [Placement], is_chosen: fn(Placement) -> Bool) -> Bool {
  every i in 0..placements.size {
    every j in 0..i {
      if is_chosen(placements[i]) and placements[i].shares_column(placements[j]) {
        is_chosen(placements[j])
      }
    }
  }
}

// Those on this page, and on the one that faces it.
pub fn on_spread(placements: [Placement], page: PageNumber) -> List<Placement> {
  claim result == placements.filter(one => one.spot.page / 2 == page / 2)

  placements.filter(one => are_open_together(page, one.spot.page))
}

// How high the ads reach in one column of a page.
pub fn stack_height(placements: [Placement], page: PageNumber, column: Int) -> Size {
  claim every placed in placements {
    if placed.covers(page, column) { placed.top() <= result }
  }

  claim result == 0
    or any placed in placements { placed.covers(page, column) and placed.top() == result }

  var height = 0
  for placed in placements {
    if placed.covers(page, column) { height = max(height, placed.top()) }
  }

  height
}

// The area that the ads on a page take up, in column-millimeters.
pub fn ad_area(placements: [Placement], page: PageNumber) -> Int {
  placements.sum(one => if one.spot.page == page { one.ad.size.area() } else { 0 })
}
