// An edition's bookings, and where they stand. Other modules can't write a Layout's fields, so its
// claims hold for every layout that's stacked, shown or saved.
import bytes { Bytes }
import json { Json }
import ./coverage { is_top_of_column }
import ./fits { fits_some_column, landing, landings, mismatch }
import ./names { Name }
import ./obstacles { Obstacle }
import ./placements { Ad, Placement, Spot, ad_area, stack_height }
import ./plans { Columns, PageNumber, Plan, is_declared }
import ./positions { Position, are_open_together }
import ./reasons { rules_out_columns, rules_out_page }
import ./refusals { Refusal }

pub const max_bookings = 1_000

pub type Layout {
  pub readonly plan: Plan,
  pub readonly bookings: List<Ad> = [],
  pub readonly placed: List<Placement> = [],  // An ad comes after those under it.
}
  // A name stands for one booking.
  // allow(slow-guard): There are at most max_bookings.
  claim every i in 0..@bookings.size {
    every j in 0..i { @bookings[i].name != @bookings[j].name }
  }
  // Only booked ads are placed, and none of them twice.
  // allow(slow-guard): As above.
  claim every one in @placed { @bookings.has(one.ad) }
  // allow(slow-guard): As above.
  claim every i in 0..@placed.size {
    every j in 0..i { @placed[i].ad.name != @placed[j].ad.name }
  }
  // No ad runs off its page.
  claim every one in @placed {
    one.last_column() <= @plan.page.width and one.top() <= @plan.page.height
  }
  // Ads never overlap: of two in the same column, the later is wholly above the earlier.
  // allow(slow-guard): As above.
  claim every i in 0..@placed.size {
    every j in 0..i {
      if @placed[i].shares_column(@placed[j]) { @placed[j].top() <= @placed[i].spot.bottom }
    }
  }
  // Each ad rests on the page bottom or on other ads.
  claim every one in @placed { one.is_resting(@placed) }
  // Each ad is on a page that exists, and that it was promised.
  claim every one in @placed { one.ad.promise.includes(one.spot.page, @plan.page_count) }
  // Color ads land only on color pages.
  claim every one in @placed {
    if one.ad.is_color { @plan.has_color(one.spot.page) }
  }
  // Rivals never face each other, or share a page.
  // allow(slow-guard): As above.
  claim every a in @placed {
    every b in @placed {
      if are_open_together(a.spot.page, b.spot.page) {
        not @plan.are_rivals(a.ad.advertiser, b.ad.advertiser)
      }
    }
  }
  // A page with ads keeps its share for the news.
  claim every one in @placed {
    @plan.leaves_news_room(one.spot.page, ad_area(@placed, one.spot.page))
  }
  // On a page that keeps any news, a gap above an ad is deep enough for a story.
  claim every one in @placed {
    not @plan.is_too_shallow(one.spot.page, @plan.page.height - one.top())
  }

pub Layout is Json, Bytes

pub fn Layout.new(plan: Plan) -> Layout { Layout { plan } }

// ## Bookings

pub fn Layout.booking(self, name: Name) -> Ad {
  @bookings.first_where(ad => ad.name == name) else fail Refusal.no_such_ad(name)
}

// Those with a booking, whether or not it's placed.
pub fn Layout.advertisers(self) -> Set<Name> { Set.of(@bookings.map(ad => ad.advertiser)) }

pub fn Layout.book(edit self, ad: Ad) {
  claim if succeeds { @bookings == old @bookings + [ad] }

  if @bookings.any(other => other.name == ad.name) { fail Refusal.ad_exists(ad.name) }
  if @bookings.size >= max_bookings { fail Refusal.over_quota(max_bookings, "ads in an edition") }
  @bookings.push(ad)
}

// No ad may move to make way for a correction, so one that would bring rivals together is refused.
pub fn Layout.correct(edit self, name: Name, advertiser: Name) {
  claim succeeds
    == (any ad in old @bookings { ad.name == name }
      and not would_meet_rival(old self, name, advertiser))

  if not @bookings.any(ad => ad.name == name) { fail Refusal.no_such_ad(name) }
  if @spot_of(name) is some(spot) {
    for other in @placed {
      if other.ad.name != name
          and are_open_together(spot.page, other.spot.page)
          and @plan.are_rivals(advertiser, other.ad.advertiser) {
        fail Refusal.would_meet_rival(name, other.ad.advertiser)
      }
    }
  }

  placed = @placed.map(one => one.corrected(name, advertiser))
  prove every i in 0..placed.size { placed[i].is_resting(placed) } by {
    prove @placed[i].is_resting(@placed)
    prove @placed[i].is_resting(placed)
  }

  @bookings = @bookings.map(ad => ad.corrected(name, advertiser))
  @placed = placed
}

spec fn would_meet_rival(layout: Layout, name: Name, advertiser: Name) -> Bool {
  any one in layout.placed {
    one.ad.name == name and any other in layout.placed {
      other.ad.name != name
        and other.spot.page / 2 == one.spot.page / 2
        and other.ad.advertiser != advertiser
        and is_declared(layout.plan, advertiser, other.ad.advertiser)
    }
  }
}

// ## Placing

pub fn Layout.placement_of(self, name: Name) -> read Placement? {
  @placed.first_where(one => one.ad.name == name)
}

pub fn Layout.spot_of(self, name: Name) -> Spot? { @placement_of(name)?.spot }

pub fn Layout.on_page(self, page: PageNumber) -> List<Placement> {
  @placed.filter(one => one.spot.page == page)
}

pub fn Layout.is_placed(self, name: Name) -> Bool { @placed.any(one => one.ad.name == name) }

pub fn Layout.unplaced(self) -> List<Ad> {
  // No booking is forgotten, and none is both placed and unplaced.
  claim every ad in @bookings {
    result.has(ad) != any one in @placed { one.ad == ad }
  }

  @bookings.filter(ad => not @is_placed(ad.name))
}

// It has just these bookings and this plan, wherever its ads stand.
pub spec fn is_layout_of(layout: Layout, bookings: [Ad], plan: Plan) -> Bool {
  layout.bookings == bookings and identical(layout.plan, plan)
}

// The same bookings under this plan, with none of them placed.
pub fn Layout.cleared(self, take plan: Plan) -> Layout { Layout { plan, bookings: copy @bookings } }

// The same without this booking, under the present plan.
pub fn Layout.cleared_without(self, name: Name) -> Layout {
  index = @bookings.find_where(ad => ad.name == name) else fail Refusal.no_such_ad(name)
  var bookings = copy @bookings
  _ = bookings.remove(index)
  Layout { plan: @plan, bookings }
}

// Its ads are still booked.
pub fn Layout.clear_page(edit self, page: PageNumber) {
  kept = @placed.filter(one => one.spot.page != page)
  prove every one in kept { one.is_resting(kept) } by {
    prove @placed.has(one)
    prove one.is_resting(@placed)
  }

  @placed = kept
}

// Lowers an ad onto the page with its left edge in this column, until it comes to rest. This works
// on a released page too, so that a layout which is being rebuilt can put that page's ads back.
pub fn Layout.place(edit self, ad: Ad, page: PageNumber, column: Columns) fails Obstacle {
  require @bookings.has(ad) and not @is_placed(ad.name)
  claim if succeeds {
    any one in @placed {
      one.ad == ad and one.spot.page == page and one.spot.column == column
    }
  }

  claim if fails { @placed == old @placed }

  if @page_obstacle(ad, page) is some(obstacle) { fail obstacle }
  skyline = @skyline(page)
  bottom = landing(@plan, page, skyline, ad.size, column)
  added = Placement { ad, spot: Spot { page, column, bottom } }

  // The new ad clears each other one in the leftmost column that they share.
  prove every one in @placed {
    if added.shares_column(one) {
      one.top() <= skyline[max(column, one.spot.column) - 1] <= bottom
    }
  }

  // It's held up in every column, since the skyline is level there.
  prove every under in column..column + ad.size.width { skyline[under - 1] == bottom }
  prove added.is_resting(@placed)

  @placed.push(added)
}

// Places these ads in order, each in its column. They have to be known to fit.
pub fn Layout.place_all(edit self, placements: [Placement]) {
  for one in placements {
    // allow(slow-guard): Placing an ad scans the layout anyway.
    @place(one.ad, one.spot.page, one.spot.column) catch _ { panic("it's known to fit") }
  }
}

// The page and the one that faces it get just these ads, which have to fit there.
pub fn Layout.replace_spread(edit self, page: PageNumber, arranged: [Placement]) {
  for side in @plan.pages().filter(other => are_open_together(page, other)) { @clear_page(side) }

  @place_all(arranged)
}

// Every spot on this page where the ad could be placed. If there's none, this fails with the
// reason.
pub fn Layout.openings(self, ad: Ad, page: PageNumber) -> List<Spot> fails Obstacle {
  claim if fails obstacle {
    rules_out_page(obstacle, self, ad, page)
      or rules_out_columns(obstacle, @skyline(page), ad.size, @plan, page)
  }

  // A release is the reason only where the ad would otherwise have an opening.
  claim if fails obstacle {
    if obstacle is :released {
      @page_obstacle(ad, page) is none and fits_some_column(@skyline(page), ad.size, @plan, page)
    }
  }

  claim if succeeds {
    not result.is_empty() and every spot in result { spot.page == page }
  }

  if @page_obstacle(ad, page) is some(obstacle) { fail obstacle }
  spots = landings(@plan, page, @skyline(page), ad.size)

  // This comes last, so that it's only said of a page that's worth recalling.
  if @plan.is_released(page) { fail Obstacle.released }
  spots
}

// How high the ads reach in each of a page's columns, from the left.
pub fn Layout.skyline(self, page: PageNumber) -> List<Size> {
  claim result.size == @plan.page.width
  claim every index, height in result { is_top_of_column(self, page, index + 1, height) }

  List.filled_by(@plan.page.width, index => stack_height(@placed, page, index + 1))
}

// The room that's free above the ads in each of a page's columns, from the left.
pub fn Layout.depths(self, page: PageNumber) -> List<Int> {
  claim result.size == @plan.page.width
  claim every index, depth in result {
    is_top_of_column(self, page, index + 1, @plan.page.height - depth)
  }

  @skyline(page).map(height => @plan.page.height - height)
}

// What keeps an ad off this page, whatever its column.
pub fn Layout.page_obstacle(self, ad: Ad, page: PageNumber) -> Obstacle? {
  claim if result is some(obstacle) { rules_out_page(obstacle, self, ad, page) }
  claim if result is none { ad.promise.includes(page, @plan.page_count) }
  claim if result is none and ad.is_color { @plan.has_color(page) }
  claim every one in @placed {
    if result is none and are_open_together(page, one.spot.page) {
      not @plan.are_rivals(ad.advertiser, one.ad.advertiser)
    }
  }

  claim if result is none {
    @plan.leaves_news_room(page, ad_area(@placed, page) + ad.size.area())
  }

  if mismatch(@plan, ad, page) is some(obstacle) { return obstacle }
  if not @plan.leaves_news_room(page, ad_area(@placed, page) + ad.size.area()) {
    share = @plan.news_share(page)
    return if share == 0 { :page_full } else { :crowds_news(share) }
  }

  for one in @placed {
    if are_open_together(page, one.spot.page)
        and @plan.are_rivals(ad.advertiser, one.ad.advertiser) {
      return :rival(one.ad.advertiser)
    }
  }

  none
}

// ## Released pages

pub fn Layout.set_released(edit self, position: Position, is_released: Bool) {
  @plan.set_released(position, is_released)
}

// Fails unless `next` has each page that's released here, with the same ads in the same spots.
pub fn Layout.check_releases_kept(self, next: Layout) {
  claim succeeds == keeps_released_pages(self, next)

  for page in @plan.released {
    (before, after) = (@on_page(page), next.on_page(page))
    is_unchanged = before.all(one => after.has(one)) and after.all(one => before.has(one))
    if page > next.plan.page_count or not is_unchanged { fail Refusal.would_change_released(page) }
  }
}

// Each released page is still there, and no ad has arrived on it, left it or moved on it.
pub spec fn keeps_released_pages(before: Layout, after: Layout) -> Bool {
  every page in before.plan.released {
    page <= after.plan.page_count
      and every one in before.placed { one.spot.page != page or after.placed.has(one) }
      and every one in after.placed { one.spot.page != page or before.placed.has(one) }
  }
}
