// Describes a layout in words.
import ./drawing
import ./editions { Edition, TrialListing }
import ./layouts { Layout }
import ./moves { Move }
import ./names { Name }
import ./obstacles { Obstacle }
import ./placements { Ad, Spot, ad_area }
import ./plans { PageNumber, Plan }
import ./positions { Position, is_left }
import ./protocol { Reply }

pub fn settings(layout: Layout) -> Reply {
  plan = layout.plan
  var details: List<Text> = [
    "color: {describe_pages(plan.pages().filter(page => plan.has_color(page)))}",
  ]
  for share, pages in plan.pages().group_by(page => plan.news_share(page)) {
    details.push("news: at least {share}% of {describe_pages(pages)}")
  }

  booked = layout.advertisers()
  for (a, b) in plan.rivals {
    absent = [a, b].filter(name => not booked.has(name)).map(name => "{name}")
    remark: Text = if absent.is_empty() { "" } else { " (no bookings: {absent.join(", ")})" }
    details.push("rivals: {a} and {b}{remark}")
  }

  if not plan.released.is_empty() { details.push("released: {describe_pages(plan.released)}") }
  Reply { details, summary: describe_plan(plan) }
}

// A rival with no bookings may be misspelled, or may just not have booked yet.
pub fn notes_on_rivals(layout: Layout, a: Name, b: Name) -> List<Text> {
  booked = layout.advertisers()
  [a, b].filter(name => not booked.has(name)).map(name => "note: {name} has no bookings")
}

pub fn describe_plan(plan: Plan) -> Text { "{plan.page_count} pages of {plan.page}" }

pub fn bookings(edition: Edition) -> Reply { listing(edition, edition.layout.bookings) }

pub fn unplaced(edition: Edition) -> Reply { listing(edition, edition.layout.unplaced()) }

pub fn page_view(edition: Edition, page: PageNumber) -> Reply {
  layout = edition.layout
  plan = layout.plan
  key = listing(edition, layout.on_page(page).map(one => one.ad)).details
  side = if is_left(page) { "left" } else { "right" }
  (ink, news) = (describe_ink(plan, page), news_percent(layout, page))
  status = if plan.is_released(page) { ", released" } else { "" }
  Reply {
    details: drawing.draw(edition, page) + key,
    summary: "page {page} of {plan.page_count}: {side}, {ink}, {news}% news{status}",
  }
}

// A line for each page that the position covers.
pub fn dummy(layout: Layout, position: Position) -> Reply {
  plan = layout.plan
  details = plan.pages_at(position).map(page => {
    status = if plan.is_released(page) { "released" } else { "draft" }
    (ink, news) = (describe_ink(plan, page), news_percent(layout, page))
    ads = layout.on_page(page).size.with_noun("ad", "ads")
    depths = layout.depths(page).map(depth => "{depth}").join(" ")
    "page {page}: {status}, {ink}, {ads}, {news}% news, depths {depths}"
  })

  Reply { details, summary: "{plan.released.size} of {plan.page_count} pages released" }
}

fn describe_ink(plan: Plan, page: PageNumber) -> Text {
  if plan.has_color(page) { "color" } else { "no color" }
}

fn news_percent(layout: Layout, page: PageNumber) -> Int {
  whole = layout.plan.page.area()
  100 * (whole - ad_area(layout.placed, page)) / whole
}

// Lists the ads that move, and then the others that the trial leaves out.
pub fn trial(shown: TrialListing) -> Reply {
  proposed = shown.proposed
  moved = shown.moves.map(move => {
    loses_pin = shown.lost_pins.any(lost => lost.ad == move.ad)
    pin = if loses_pin { " (loses its pin)" } else { "" }
    "{describe_move(proposed, move)}{pin}"
  })

  left_out = proposed.unplaced().filter(ad => not shown.moves.any(move => move.ad == ad))
  displaced = shown.moves.count(move => move.from is not none)
  Reply {
    details: moved + left_out.map(ad => describe_booking(proposed, ad)),
    summary: "trial of {proposed.plan.page_count} pages: {displaced} displaced, {tally(proposed)}; accept or discard",
  }
}

fn listing(edition: Edition, ads: [Ad]) -> Reply {
  details = ads.map(ad => {
    pin = if edition.is_pinned(ad.name) { ", pinned" } else { "" }
    "{describe_booking(edition.layout, ad)}{pin}"
  })

  Reply { details, summary: tally(edition.layout) }
}

fn tally(layout: Layout) -> Text { "{layout.placed.size} of {layout.bookings.size} placed" }

pub fn describe_ad(ad: Ad) -> Text {
  color = if ad.is_color { " color" } else { "" }
  "{ad.name} ({ad.advertiser} {ad.size} {ad.promise.word()}{color})"
}

fn describe_booking(layout: Layout, ad: Ad) -> Text {
  "{describe_ad(ad)}: {whereabouts(layout, ad)}"
}

pub fn describe_move(after: Layout, move: Move) -> Text {
  origin: Text = if move.from is some(spot) { describe_spot(spot) } else { "unplaced" }
  "{move.ad.name}: {origin} -> {whereabouts(after, move.ad)}"
}

fn whereabouts(layout: Layout, ad: Ad) -> Text {
  if layout.spot_of(ad.name) is some(spot) { describe_spot(spot) } else { why_unplaced(layout, ad) }
}

fn describe_spot(spot: Spot) -> Text {
  level = if spot.bottom == 0 { "at the bottom" } else { "{spot.bottom} mm up" }
  "page {spot.page}, column {spot.column}, {level}"
}

// This is worked out from the layout as it stands, so a reason is never out of date.
fn why_unplaced(layout: Layout, ad: Ad) -> Text {
  var pages_by_reason = Map<Text, List<PageNumber>>()
  for page in layout.plan.pages() {
    if not ad.promise.includes(page, layout.plan.page_count) { continue }
    _ = layout.openings(ad, page) catch obstacle {
      pages_by_reason.get_or_insert(obstacle.message(), []).push(page)
      continue
    }

    return "waiting to be stacked"
  }

  if pages_by_reason.is_empty() { return "BLOCKED: {Obstacle.no_such_page.message()}" }
  reasons = pages_by_reason.map((reason, pages) => "{reason} ({describe_pages(pages)})")
  "BLOCKED: {reasons.join("; ")}"
}

// The pages have to be in order.
fn describe_pages(pages: [PageNumber]) -> Text {
  if pages.is_empty() { return "no pages" }
  var runs = List<Text>(), start = 0
  for index, page in pages {
    if pages.get(index + 1) is some(next) and next == page + 1 { continue }
    runs.push(if index == start { "{page}" } else { "{pages[start]}-{page}" })
    start = index + 1
  }

  "{if pages.size == 1 { "page" } else { "pages" }} {runs.join(", ")}"
}

expect describe_pages([3]) == "page 3"
expect describe_pages([1, 3, 4, 5, 8]) == "pages 1, 3-5, 8"
