// A slow and plain model of the rules, for a small paper. It calls none of the program's code.

pub const columns = 4
pub const depth = 200

pub data Booking { advertiser: Text, width: Int, height: Int, promise: Text, is_color: Bool }
pub data Place { page: Int, column: Int, bottom: Int }

pub data Model {
  page_count: Int = 4,
  color: List<Text> = [],
  news: List<(Text, Int)> = [],  // Every position and share that was ever set, in order.
  rivals: Set<(Text, Text)> = Set(),
  booked: Map<Text, Booking> = Map(),
  places: Map<Text, Place> = Map(),
  pinned: Set<Text> = Set(),
  released: Map<Int, Map<Text, Place>> = Map(),  // The ads that each page was released with.
}

pub fn Model.pages(self) -> List<Int> { List.filled_by(@page_count, index => index + 1) }

pub fn Model.is_within(self, position: Str, page: Int) -> Bool {
  match position {
    "any" => true
    "left" => page is 2 | 4 | 6
    "right" => page is 1 | 3 | 5
    "front" => page == 1
    "back" => page == @page_count
    "2" => page == 2
    "2-3" => page is 2 | 3
    "3-5" => page is 3 | 4 | 5
    "6" => page == 6
    else => false
  }
}

pub fn Model.has_color(self, page: Int) -> Bool {
  @color.any(position => @is_within(position, page))
}

pub fn Model.news_share(self, page: Int) -> Int {
  var share = 40
  for (position, percent) in @news {
    if @is_within(position, page) { share = percent }
  }

  share
}

pub fn Model.without_bookings(self, advertisers: [Text]) -> List<Text> {
  advertisers.filter(advertiser => not @booked.any((_, ad) => ad.advertiser == advertiser))
}

pub fn Model.ads_on(self, page: Int) -> Map<Text, Place> {
  @places.filter((_, place) => place.page == page)
}

// What's left of a column once each ad in it has had its share.
pub fn Model.room_in(self, page: Int, column: Int) -> Int {
  var room = depth
  for name, place in @ads_on(page) {
    ad = @booked[name]
    if place.column <= column < place.column + ad.width { room -= ad.height }
  }

  room
}

// The released pages that couldn't keep their ads, even if every draft were cleared.
pub fn Model.spoiled_releases(self) -> List<Int> {
  var frozen = copy self
  frozen.places.retain((_, place) => @released.has(place.page))
  @released.keys().filter(page => {
    @released[page].any((name, place) => not @booked.has(name) or not frozen.allows(name, place))
  })
}

// ## Where an ad may stand
// Each of these takes the other ads as they are, wherever the named one is now.

pub fn Model.allows(self, name: Text, place: Place) -> Bool {
  ad = @booked[name]
  top = place.bottom + ad.height
  1 <= place.page <= @page_count
    and @is_within(ad.promise, place.page)
    and (not ad.is_color or @has_color(place.page))
    and @rivals_in_sight(name, place.page).is_empty()
    and 100 * @area_sold_with(name, place.page) <= (100 - @news_share(place.page)) * columns * depth
    and @can_rest(name, place)
    and top <= depth
    and (top == depth or top <= depth - 50 or @news_share(place.page) == 0)
}

pub fn Model.has_room_for(self, name: Text) -> Bool {
  @pages().any(page => @has_room_on(name, page))
}

fn Model.has_room_on(self, name: Text, page: Int) -> Bool {
  not @released.has(page) and @would_fit_draft(name, page)
}

pub fn Model.would_fit_draft(self, name: Text, page: Int) -> Bool {
  @footings(name, page).any(place => @allows(name, place))
}

// Whether two ads could exchange pages while every other stands still.
pub fn Model.can_swap_freely(self, a: Text, b: Text) -> Bool {
  rest = @without(a).without(b)
  @places.get(a)?.page != @places.get(b)?.page and [(a, b), (b, a)].all(((name, other)) => {
    if not @booked.has(name) or @pinned.has(name) or @has_ad_above(name) { return false }
    rest.has_room_on(name, @places.get(other)?.page else return true)
  })
}

// Whether two ads could change places, each lined up with the other's old columns, while every
// other stands still. They may be on one page, and hold others up.
pub fn Model.can_swap_in_place(self, a: Text, b: Text) -> Bool {
  if a == b or not @may_move(a) or not @may_move(b) { return false }
  if not @places.has(a) and not @places.has(b) { return false }

  @lined_up(a, b).any(place_of_a => @lined_up(b, a).any(place_of_b => {
    var after = @without(a).without(b)
    if place_of_a is some(place) { after.places[a] = place }
    if place_of_b is some(place) { after.places[b] = place }
    after.keeps_every_rule()
  }))
}

// Where an ad could take another's place, with the narrower within the wider's columns.
fn Model.lined_up(self, name: Text, other: Text) -> List<Place?> {
  there = @places.get(other) else return [none]
  (ad, leaving) = (@booked[name], @booked[other])

  // The lower of two ads on a page may also end up on the other, or beside it.
  var levels = Set.of([there.bottom]), found = List<Place?>()
  if @places.get(name) is some(own) and own.page == there.page and own.bottom < there.bottom {
    levels.extend([own.bottom + leaving.height, own.bottom])
  }

  for column in 1..=columns {
    common = min(column + ad.width, there.column + leaving.width) - max(column, there.column)
    if common < min(ad.width, leaving.width) { continue }
    for bottom in levels { found.push(Place { page: there.page, column, bottom }) }
  }

  found
}

// Whether an ad could go along this page to that column, while every other stands still.
pub fn Model.can_slide(self, name: Text, page: Int, column: Int) -> Bool {
  place = @places.get(name) else return false
  var after = copy self
  after.places[name] = Place { ..place, column }
  place.page == page and @may_move(name) and after.keeps_every_rule()
}

fn Model.may_move(self, name: Text) -> Bool {
  is_released = @places.get(name) is some(place) and @released.has(place.page)
  @booked.has(name) and not @pinned.has(name) and not is_released
}

fn Model.keeps_every_rule(self) -> Bool { @places.all((name, place) => @allows(name, place)) }

pub fn Model.has_ad_above(self, name: Text) -> Bool {
  rest = @without(name)
  rest.places.any((other, place) => not rest.can_rest(other, place))
}

// The ad is still booked, and nothing falls.
pub fn Model.without(self, name: Text) -> Model {
  var rest = copy self
  _ = rest.places.swap_remove(name)
  rest
}

// Whether it would be between the page's sides, clear of the others, and held up all along.
fn Model.can_rest(self, name: Text, place: Place) -> Bool {
  ad = @booked[name]
  (top, end) = (place.bottom + ad.height, place.column + ad.width)
  var supported_columns = 0
  for other_name, there in @places {
    if other_name == name or there.page != place.page { continue }
    other = @booked[other_name]
    common = min(end, there.column + other.width) - max(place.column, there.column)
    if common <= 0 { continue }
    if there.bottom < top and place.bottom < there.bottom + other.height { return false }
    if there.bottom + other.height == place.bottom { supported_columns += common }
  }

  place.column >= 1 and end - 1 <= columns and (place.bottom == 0 or supported_columns == ad.width)
}

// Everywhere on a page that it could rest, if no other rule mattered.
fn Model.footings(self, name: Text, page: Int) -> List<Place> {
  var levels = Set.of([0]), found = List<Place>()
  for other, there in @places {
    if there.page == page { levels.add(there.bottom + @booked[other].height) }
  }

  for bottom in levels {
    for column in 1..=columns { found.push(Place { page, column, bottom }) }
  }

  found.filter(place => @can_rest(name, place))
}

fn are_in_sight(page: Int, other: Int) -> Bool {
  pair = (min(page, other), max(page, other))
  page == other or pair == (2, 3) or pair == (4, 5)
}

pub fn Model.rivals_in_sight(self, name: Text, page: Int) -> List<Text> {
  @places.filter_map((other, there) => {
    meet = are_in_sight(page, there.page)
    advertiser = @booked[other].advertiser
    if meet and @rivals.has((@booked[name].advertiser, advertiser)) { advertiser } else { none }
  })
}

fn Model.area_sold_with(self, name: Text, page: Int) -> Int {
  @booked
    .map((other, ad) => {
      if other == name or @places.get(other)?.page == page { ad.width * ad.height } else { 0 }
    })
    .sum()
}

// ## Which ads give way

fn Model.rank(self, name: Text) -> Int {
  match @booked[name].promise {
    "any" => 0
    "left" | "right" | "2-3" | "3-5" => 1
    else => 2
  }
}

// Whether some draft page would have room for this ad, if the ads of lower rank there gave way, and
// its rivals of lower rank on the facing page.
pub fn Model.is_owed_a_page(self, name: Text) -> Bool {
  @pages().any(page => {
    rivals = @rivals_in_sight(name, page)
    lower = @places.keys().filter(other => {
      is_in_the_way = @places[other].page == page
        or (are_in_sight(page, @places[other].page) and rivals.has(@booked[other].advertiser))
      is_in_the_way and @rank(other) < @rank(name) and not @is_held(other)
    })

    @after_taking_off(lower) is some(after) and after.has_room_on(name, page)
  })
}

// Whether this ad would have room, if the bookings of its rank or lower that weren't placed before
// were left out.
pub fn Model.is_kept_out_by_late_bookings(self, name: Text, before: Model) -> Bool {
  late = @places.keys().filter(other => {
    not before.places.has(other) and @rank(other) <= @rank(name) and not @is_held(other)
  })

  @after_taking_off(late) is some(after) and after.has_room_for(name)
}

// Whether this is a promised ad that some draft page would have room for, if the ads with no
// promise came off it, and no other moved.
pub fn Model.is_kept_out_by_ordinary_ads(self, name: Text) -> Bool {
  @rank(name) > 0 and @pages().any(page => {
    ordinary = @ads_on(page).keys().filter(other => {
      not @is_held(other) and @with_all_above(other).all(above => @rank(above) == 0)
    })

    @after_taking_off(ordinary) is some(after) and after.has_room_on(name, page)
  })
}

fn Model.is_held(self, name: Text) -> Bool {
  @released.has(@places[name].page) or @with_all_above(name).any(other => @pinned.has(other))
}

// The ad, and all that would come down if it were pulled out.
fn Model.with_all_above(self, name: Text) -> List<Text> {
  var rest = @without(name)
  for other in rest.from_the_bottom() {
    if not rest.can_rest(other, @places[other]) { _ = rest.places.swap_remove(other) }
  }

  @places.keys().filter(other => not rest.places.has(other))
}

fn Model.from_the_bottom(self) -> List<Text> {
  @places.keys().sorted_by(name => @places[name].bottom)
}

// The other ads fall straight down. It's none if one of them couldn't stand there.
fn Model.after_taking_off(self, names: [Text]) -> Model? {
  var after = Model { ..self, places: Map() }
  for other in @from_the_bottom() {
    if names.has(other) { continue }
    place = @places[other]
    fallen = Place { ..place, bottom: depth - after.room_in(place.page, place.column) }
    if not after.allows(other, fallen) { return none }
    after.places[other] = fallen
  }

  after
}

// ## What keeps an ad off a page

// Every reason that it would be true to give, for that column or else for the whole page.
pub fn Model.true_reasons(self, name: Text, page: Int, column: Int? = none) -> List<Text> {
  ad = @booked[name]
  var reasons = @rivals_in_sight(name, page).map(rival => "rival {rival} is on the spread")
  if not @is_within(ad.promise, page) { reasons.push("not its promised position") }
  if ad.width > columns or ad.height > depth { reasons.push("larger than the page") }
  if ad.is_color and not @has_color(page) { reasons.push("no color") }

  (sold, share) = (@area_sold_with(name, page), @news_share(page))
  if sold > columns * depth { reasons.push("not enough room left on the page") }
  if share > 0 and 100 * (columns * depth - sold) < share * columns * depth {
    reasons.push("would leave under {share}% for news")
  }

  gaps = @footings(name, page)
    .filter(place => place.column == (column else place.column))
    .map(place => depth - place.bottom - ad.height)
  if column is some(start) and start + ad.width > columns + 1 {
    reasons.push("would run off the side")
  } else if gaps.is_empty() {
    reasons.push("nothing level to rest on")
  } else if gaps.all(gap => gap < 0) {
    reasons.push("not enough height left")
  } else if share > 0 and gaps.all(gap => gap != 0 and gap < 50) {
    reasons.push("would leave a strip of news under 50 mm deep")
  }

  reasons
}
