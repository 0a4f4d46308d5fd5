// Judges what the console printed against the model, and tells the model where the ads now stand.
import ./model as models { Model, Place, columns, depth }
import ./proofreading { proofread }
import ./replies { describe, number_in, read_entries, read_pages, read_place, would_change }

// ## Lists, settings and pages

// A blocked ad has to have one true reason for each page that it was promised.
fn judge_unplaced(model: Model, name: Text, whereabouts: Str) {
  if model.has_room_for(name) {
    expect whereabouts == "waiting to be stacked"
    return
  }

  promised = model.pages().filter(page => model.is_within(model.booked[name].promise, page))
  if promised.is_empty() {
    expect whereabouts == "BLOCKED: the edition has no such page"
    return
  }

  expect whereabouts.starts_with("BLOCKED: ")
  var explained = List<Int>()
  for clause in whereabouts.trim_prefix("BLOCKED: ").split_text("; ") {
    (reason, pages) = clause.trim_suffix(")").cut_text(" (")
    for page in read_pages(pages else panic("a reason names its pages")) {
      if model.would_fit_draft(name, page) {
        expect reason == "released to the news desk"
      } else {
        expect model.true_reasons(name, page).has(reason)
      }

      explained.push(page)
    }
  }

  expect explained.sorted() == promised
}

// Learns where the ads stand from what `list` printed, and judges all of it.
pub fn read_list(edit model: Model, printed: Str) {
  entries = Map.of_pairs(read_entries(printed, ": "))
  expect printed.lines().size == model.booked.size + 1

  model.places.clear()
  for name, ad in model.booked {
    if read_place(entries[describe(name, ad)]) is some(place) { model.places[name] = place }
  }

  for name, ad in model.booked {
    whereabouts = entries[describe(name, ad)]
    expect whereabouts.ends_with(", pinned") == model.pinned.has(name)
    match model.places.get(name) {
      some(place) => expect model.allows(name, place)
      none => judge_unplaced(model, name, whereabouts)
    }
  }

  expect printed.ends_with("ok {model.places.size} of {model.booked.size} placed")
}

pub fn judge_plan(model: Model, printed: Str) {
  var color = List<Int>(), shares = List<(Int, Int)>(), rivals = Set<(Text, Text)>()
  var released = List<Int>()
  for (setting, value) in read_entries(printed, ": ") {
    match (setting[..], value.words().list()) {
      ("color", ["no", "pages"]) => {}
      ("color", _) => color = read_pages(value)
      ("news", ["at", "least", share, "of", ..]) => for page in read_pages(
        value.cut_text(" of ").1 else ""
      ) {
        shares.push((page, number_in(share.trim_suffix("%"))))
      }
      ("rivals", [a, "and", b, ..]) => {
        rivals.extend([("{a}", "{b}"), ("{b}", "{a}")])
        absent = model.without_bookings(["{a}", "{b}"]).join(", ")
        remark: Text = if absent.is_empty() { "" } else { " (no bookings: {absent})" }
        expect value == "{a} and {b}{remark}"
      }
      ("released", _) => released = read_pages(value)
      else => panic("not a setting")
    }
  }

  expect color == model.pages().filter(page => model.has_color(page))
  expect shares.sorted() == model.pages().map(page => (page, model.news_share(page)))
  expect rivals == model.rivals
  expect released == model.released.keys().sorted()
  expect printed.ends_with("ok {model.page_count} pages of {columns}x{depth}")
}

pub fn judge_page(model: Model, page: Int, printed: Str) {
  proofread(printed, model, page)

  var key = Map<Text, Place?>(), sold = 0
  for name, place in model.places {
    if place.page != page { continue }
    key[describe(name, model.booked[name])] = place
    sold += model.booked[name].width * model.booked[name].height
  }

  expect Map.of(read_entries(printed, ": "), ((ad, place)) => (ad, read_place(place))) == key
  side = if model.is_within("left", page) { "left" } else { "right" }
  ink = if model.has_color(page) { "color" } else { "no color" }
  news = 100 * (columns * depth - sold) / (columns * depth)
  expect printed.contains("ok page {page} of {model.page_count}: {side}, {ink}, {news}% news")
  expect printed.contains("% news, released") == model.released.has(page)
}

pub fn expected_dummy(model: Model, position: Str) -> Text {
  lines = model.pages().filter(page => model.is_within(position, page)).map(page => {
    status = if model.released.has(page) { "released" } else { "draft" }
    ink = if model.has_color(page) { "color" } else { "no color" }
    count = model.ads_on(page).size
    noun = if count == 1 { "ad" } else { "ads" }
    room = List.filled_by(columns, index => model.room_in(page, index + 1))
    (news, depths) = (100 * room.sum() / (columns * depth), room.map(free => "{free}").join(" "))
    "  page {page}: {status}, {ink}, {count} {noun}, {news}% news, depths {depths}\n"
  })

  "{lines.join("")}ok {model.released.size} of {model.page_count} pages released"
}

// Makes each move that a reply lists. An ad that's moved loses its pin.
pub fn read_moves(edit model: Model, reply: Str) {
  moves = read_entries(reply, " -> ")
  for (origin, destination) in moves {
    (name, from) = origin.cut_text(": ")
    expect read_place(from else "") == model.places.get(name)
    expect read_place(destination) != model.places.get(name)
    expect destination.ends_with(" (loses its pin)") == model.pinned.has(name)
    model.pinned.swap_remove(name)
    _ = model.places.swap_remove(name)
    if read_place(destination) is some(place) { model.places[name] = place }
  }

  for (origin, destination) in moves {
    name = origin.cut(':').0
    if not model.places.has(name) {
      judge_unplaced(model, name, destination.trim_suffix(" (loses its pin)"))
    }
  }
}

// An ad that's unplaced both before and after a trial makes no move, and has to be listed anyway.
pub fn judge_left_out(model: Model, before: Model, reply: Str) {
  entries = Map.of_pairs(read_entries(reply, ": "))
  for name, ad in model.booked {
    entry = entries.get(describe(name, ad))
    expect (entry is none) == (model.places.has(name) or before.places.has(name))
    if entry is some(whereabouts) { judge_unplaced(model, name, whereabouts) }
  }
}

// ## Refusals

pub fn is_about_a_pin(model: Model, reply: Str) -> Bool {
  model.pinned.any(name => reply == "error that would move {name}, which is pinned")
}

pub fn is_about_a_release(model: Model, pages: [Int?], reply: Str) -> Bool {
  model.released.keys().any(page => pages.has(page) and reply == would_change(page))
}

const reasons_of_shape: List<Text> = [
  "nothing level to rest on",
  "not enough height left",
  "would leave a strip of news under 50 mm deep",
]

// The model doesn't know how ads fall or shift, so it believes any reason that depends on that.
pub fn true_refusals_of_swap(model: Model, a: Text, b: Text) -> List<Text> {
  if a == b { return ["error you named {a} twice"] }
  if not model.booked.has(a) { return ["error there's no ad {a}"] }
  if not model.booked.has(b) { return ["error there's no ad {b}"] }
  if not model.places.has(a) and not model.places.has(b) { return ["error neither ad is placed"] }

  rest = model.without(a).without(b)
  var refusals =
    rest.places.keys().map(name => "error that would leave {name} with no place on its page")
  for (incoming, outgoing) in [(a, b), (b, a)] {
    page = model.places.get(outgoing)?.page else continue
    for reason in rest.true_reasons(incoming, page) + reasons_of_shape {
      refusals.push("error {incoming} can't go there: {reason}")
    }
  }

  refusals
}

// The model doesn't know how ads fall, so it can't judge the reason if one would.
pub fn judge_refused_pin(model: Model, name: Text, page: Int, column: Int?, reply: Str) {
  if page > model.page_count {
    expect reply == "error there's no page {page}"
  } else if not model.booked.has(name) {
    expect reply == "error there's no ad {name}"
  } else if reply.contains("released") {
    expect is_about_a_release(model, [page, model.places.get(name)?.page], reply)
    expect not (model.places.get(name) is some(place)
      and place.page == page
      and place.column == (column else place.column))
  } else if not model.has_ad_above(name) {
    expect (model.pinned.has(name) and is_about_a_pin(model, reply))
      or model.without(name)
        .true_reasons(name, page, column)
        .any(reason => reply == "error {name} can't go there: {reason}")
  }
}
