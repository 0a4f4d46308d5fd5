// Types random commands, and judges what's printed against a model of the rules. The model keeps
// its own record of what was accepted.
import random
import ./desk as desks { Desk, desk_after }
import ./model as models { Booking, Model, Place, columns, depth }
import ./proofreading { drawing_in, proofread }

const promises: List<Text> = [
  "any", "any", "any", "left", "right", "front", "back", "2", "3-5", "6",
]

const reasons_of_shape: List<Text> = [
  "nothing level to rest on",
  "not enough height left",
  "would leave a strip of news under 50 mm deep",
]

// ## Reading replies

fn number_in(word: Str) -> Int { word.trim_suffix(",").to_int() else panic("not a number") }

// Reads "page 3, column 1, 120 mm up".
fn read_place(whereabouts: Str) -> Place? {
  ["page", page, "column", column, level, ..] = whereabouts.words().list() else return none
  bottom = if level == "at" { 0 } else { number_in(level) }
  Place { page: number_in(page), column: number_in(column), bottom }
}

// Reads "pages 1, 3-5".
fn read_pages(text: Str) -> List<Int> {
  var pages = List<Int>()
  for run in text.words().list()[1..] {
    (first, last) = run.cut('-')
    for page in number_in(first)..=number_in(last else first) { pages.push(page) }
  }

  pages
}

// A blocked ad has to have one true reason for each page that it was promised.
fn Model.judge_unplaced(self, name: Text, whereabouts: Str) {
  if @has_room_for(name) {
    expect whereabouts == "waiting to be stacked"
    return
  }

  promised = @pages().filter(page => @is_within(@booked[name].promise, page))
  if promised.is_empty() {
    expect whereabouts == "BLOCKED: the edition has no such page"
    return
  }

  expect whereabouts.starts_with("BLOCKED: ")
  var explained = List<Int>()
  for clause in whereabouts.trim_prefix("BLOCKED: ").split_text("; ") {
    (reason, pages) = clause.trim_suffix(")").cut_text(" (")
    for page in read_pages(pages else panic("a reason names its pages")) {
      if @would_fit_draft(name, page) {
        expect reason == "released to the news desk"
      } else {
        expect @true_reasons(name, page).has(reason)
      }

      explained.push(page)
    }
  }

  expect explained.sorted() == promised
}

// The indented lines of a reply that have the separator, cut there.
fn read_entries(reply: Str, separator: Str) -> List<(Text, Text)> {
  reply.lines().filter_map(line => {
    (before, after) = (try line.strip_prefix("  ")).cut_text(separator)
    ("{before}", "{try after}")
  })
}

fn describe(name: Str, ad: Booking) -> Text {
  color = if ad.is_color { " color" } else { "" }
  "{name} ({ad.advertiser} {ad.width}x{ad.height} {ad.promise}{color})"
}

// Learns where the ads stand from what `list` printed, and judges all of it.
fn Model.read_list(edit self, printed: Str) {
  entries = Map.of_pairs(read_entries(printed, ": "))
  expect printed.lines().size == @booked.size + 1

  @places.clear()
  for name, ad in @booked {
    if read_place(entries[describe(name, ad)]) is some(place) { @places[name] = place }
  }

  for name, ad in @booked {
    whereabouts = entries[describe(name, ad)]
    expect whereabouts.ends_with(", pinned") == @pinned.has(name)
    match @places.get(name) {
      some(place) => expect @allows(name, place)
      none => @judge_unplaced(name, whereabouts)
    }
  }

  expect printed.ends_with("ok {@places.size} of {@booked.size} placed")
}

fn Model.judge_plan(self, printed: Str) {
  var color = List<Int>(), shares = List<(Int, Int)>(), rivals = Set<(Text, Text)>()
  var released = List<Int>()
  for (setting, value) in read_entries(printed, ": ") {
    match (setting[..], value.words().list()) {
      ("color", ["no", "pages"]) => {}
      ("color", _) => color = read_pages(value)
      ("news", ["at", "least", share, "of", ..]) => for page in read_pages(
        value.cut_text(" of ").1 else ""
      ) {
        shares.push((page, number_in(share.trim_suffix("%"))))
      }
      ("rivals", [a, "and", b, ..]) => {
        rivals.extend([("{a}", "{b}"), ("{b}", "{a}")])
        absent = @without_bookings(["{a}", "{b}"]).join(", ")
        remark: Text = if absent.is_empty() { "" } else { " (no bookings: {absent})" }
        expect value == "{a} and {b}{remark}"
      }
      ("released", _) => released = read_pages(value)
      else => panic("not a setting")
    }
  }

  expect color == @pages().filter(page => @has_color(page))
  expect shares.sorted() == @pages().map(page => (page, @news_share(page)))
  expect rivals == @rivals
  expect released == @released.keys().sorted()
  expect printed.ends_with("ok {@page_count} pages of {columns}x{depth}")
}

fn Model.judge_page(self, page: Int, printed: Str) {
  proofread(printed, self, page)

  var key = Map<Text, Place?>(), sold = 0
  for name, place in @places {
    if place.page != page { continue }
    key[describe(name, @booked[name])] = place
    sold += @booked[name].width * @booked[name].height
  }

  expect Map.of(read_entries(printed, ": "), ((ad, place)) => (ad, read_place(place))) == key
  side = if @is_within("left", page) { "left" } else { "right" }
  ink = if @has_color(page) { "color" } else { "no color" }
  news = 100 * (columns * depth - sold) / (columns * depth)
  expect printed.contains("ok page {page} of {@page_count}: {side}, {ink}, {news}% news")
  expect printed.contains("% news, released") == @released.has(page)
}

fn Model.dummy(self, position: Str) -> Text {
  lines = @pages().filter(page => @is_within(position, page)).map(page => {
    status = if @released.has(page) { "released" } else { "draft" }
    ink = if @has_color(page) { "color" } else { "no color" }
    count = @ads_on(page).size
    noun = if count == 1 { "ad" } else { "ads" }
    room = List.filled_by(columns, index => @room_in(page, index + 1))
    (news, depths) = (100 * room.sum() / (columns * depth), room.map(free => "{free}").join(" "))
    "  page {page}: {status}, {ink}, {count} {noun}, {news}% news, depths {depths}\n"
  })

  "{lines.join("")}ok {@released.size} of {@page_count} pages released"
}

// Makes each move that a reply lists. An ad that's moved loses its pin.
fn Model.read_moves(edit self, reply: Str) {
  moves = read_entries(reply, " -> ")
  for (origin, destination) in moves {
    (name, from) = origin.cut_text(": ")
    expect read_place(from else "") == @places.get(name)
    expect read_place(destination) != @places.get(name)
    expect destination.ends_with(" (loses its pin)") == @pinned.has(name)
    @pinned.swap_remove(name)
    _ = @places.swap_remove(name)
    if read_place(destination) is some(place) { @places[name] = place }
  }

  for (origin, destination) in moves {
    name = origin.cut(':').0
    if not @places.has(name) {
      @judge_unplaced(name, destination.trim_suffix(" (loses its pin)"))
    }
  }
}

// An ad that's unplaced both before and after a trial makes no move, and has to be listed anyway.
fn Model.judge_left_out(self, before: Model, reply: Str) {
  entries = Map.of_pairs(read_entries(reply, ": "))
  for name, ad in @booked {
    entry = entries.get(describe(name, ad))
    expect (entry is none) == (@places.has(name) or before.places.has(name))
    if entry is some(whereabouts) { @judge_unplaced(name, whereabouts) }
  }
}

// ## Typing

// The model is what this designer believes, having read the replies.
type Designer { desk: Desk, rng: random.Rng, model: Model = Model {}, page: Int = 1 }

fn Designer.pick(edit self, words: [Text]) -> Text { words[@rng.below(words.size)] }

fn Designer.pick_firm(edit self) -> Text { "firm{@rng.below(5)}" }

// It's usually one that's booked.
fn Designer.pick_ad(edit self) -> Text {
  if @model.booked.is_empty() or @rng.below(8) == 0 { return "ad{@rng.below(16)}" }
  @pick(@model.booked.keys())
}

fn is_ok(reply: Str) -> Bool { not reply.starts_with("error") }

// A change that's made has to redraw the open page, if that's still there.
fn Designer.send(edit self, line: Str) -> Text {
  reply = @desk.send(line)
  if is_ok(reply) {
    expect drawing_in(reply) == drawing_in(@desk.send("page {@page}"))
  }

  reply
}

fn Model.is_about_a_pin(self, reply: Str) -> Bool {
  @pinned.any(name => reply == "error that would move {name}, which is pinned")
}

fn would_change(page: Int) -> Text { "error that would change page {page}, which is released" }

fn Model.is_about_a_release(self, pages: [Int?], reply: Str) -> Bool {
  @released.keys().any(page => pages.has(page) and reply == would_change(page))
}

// Only a pin or a release may stand in the way of this change. If it's made, its details end with
// the notes.
fn Designer.change(edit self, line: Str, changed: fn(edit Model), notes: List<Text> = []) {
  reply = @send(line)
  if is_ok(reply) {
    expect reply.count("note: ") == notes.size
    expect reply.cut_last('\n').0.ends_with(notes.join("\n"))
    changed(edit @model)
    @model.read_moves(reply)
  } else {
    var wanted = copy @model
    changed(edit wanted)
    expect @model.is_about_a_pin(reply)
      or wanted.spoiled_releases().any(page => reply == would_change(page))
  }
}

fn Designer.book(edit self) {
  name: Text = "ad{@rng.below(16)}"
  ad = Booking {
    advertiser: @pick_firm(),
    width: if @rng.below(20) == 0 { columns + 1 } else { 1 + @rng.below(columns) },
    height: [25, 25, 50, 50, 50, 75, 100, 100, 175, 200, 200, 201][@rng.below(12)],
    promise: @pick(promises),
    is_color: @rng.below(4) == 0,
  }

  @submit(name, ad)
}

fn Designer.submit(edit self, name: Text, ad: Booking) {
  color = if ad.is_color { "color" } else { "" }
  reply = @send("book {name} {ad.advertiser} {ad.width}x{ad.height} {ad.promise} {color}")
  expect is_ok(reply) == not @model.booked.has(name)
  if is_ok(reply) { @model.booked[name] = ad }
}

fn Designer.book_plain(edit self, width: Int, height: Int, promise: Text) {
  ad = Booking { advertiser: @pick_firm(), width, height, promise, is_color: false }
  @submit("ad{@model.booked.size}", ad)
}

fn Designer.cancel(edit self) {
  name = @pick_ad()
  if not @model.booked.has(name) {
    expect @desk.send("cancel {name}") == "error there's no ad {name}"
    return
  }

  @change("cancel {name}", (edit model) => {
    _ = model.booked.swap_remove(name)
    _ = model.places.swap_remove(name)
  })
}

// Only a rival may stand in the way of a correction.
fn Designer.correct(edit self) {
  (name, advertiser) = (@pick_ad(), @pick_firm())
  reply = @send("advertiser {name} {advertiser}")
  if not @model.booked.has(name) {
    expect reply == "error there's no ad {name}"
    return
  }

  var wanted = copy @model
  wanted.booked[name].advertiser = advertiser
  rivals: List<Text> = match wanted.places.get(name) {
    some(place) => wanted.rivals_in_sight(name, place.page)
    none => []
  }

  if rivals.is_empty() {
    expect reply.ends_with("ok corrected {describe(name, wanted.booked[name])}")
    @model = wanted
  } else {
    expect rivals.any(
      rival => reply == "error that would put {name} on a spread with rival {rival}"
    )
  }
}

fn Designer.set_color(edit self) {
  var positions = List<Text>()
  for _ in 0..@rng.below(4) { positions.push(@pick(promises[2..])) }

  words: Text = if positions.is_empty() { "none" } else { positions.join(" ") }
  @change("color {words}", (edit model) => model.color = positions)
}

fn Designer.set_news(edit self) {
  (share, position) = ([0, 0, 20, 40, 60, 100][@rng.below(6)], @pick(promises[2..]))
  if share < 100 and @rng.below(3) == 0 {
    @change("news {share}", (edit model) => model.news.push(("any", share)))
  } else {
    @change("news {share} {position}", (edit model) => model.news.push((position, share)))
  }
}

fn Designer.declare_rivals(edit self) {
  (a, b) = (@pick_firm(), @pick_firm())
  if a == b {
    expect @desk.send("rivals {a} {b}") == "error you named {a} twice"
  } else {
    notes = @model.without_bookings([a, b]).map(name => "  note: {name} has no bookings")
    @change("rivals {a} {b}", (edit model) => model.rivals.extend([(a, b), (b, a)]), notes)
  }
}

fn Designer.call_truce(edit self) {
  (a, b) = (@pick_firm(), @pick_firm())
  expect is_ok(@send("truce {a} {b}")) == @model.rivals.has((a, b))
  @model.rivals.retain(pair => pair != (a, b) and pair != (b, a))
}

// Its reply lists the blocked ads, and not the moves.
fn Designer.stack(edit self) {
  before = copy @model.places
  blocked = read_entries(@send("stack"), ": BLOCKED: ").map(((ad, _)) => ad)
  @model.read_list(@desk.send("list"))
  unplaced = @model.booked.filter((name, _) => not @model.places.has(name))
  expect blocked.sorted() == unplaced.map((name, ad) => describe(name, ad)).sorted()
  for name in @model.pinned { expect @model.places.get(name) == before.get(name) }
  for name, _ in unplaced { expect not @model.is_kept_out_by_ordinary_ads(name) }
}

fn Designer.swap(edit self) {
  (a, b) = (@pick_ad(), @pick_ad())
  before = copy @model
  is_free = before.can_swap_freely(a, b) or before.can_swap_in_place(a, b)
  reply = @send("swap {a} {b}")
  if not is_ok(reply) {
    expect not is_free
    expect before.true_refusals_of_swap(a, b).has(reply)
      or before.is_about_a_pin(reply)
      or before.is_about_a_release([a, b].map(name => before.places.get(name)?.page), reply)
    return
  }

  @model.read_moves(reply)
  expect @model.places.get(a) != before.places.get(a)
  if is_free {
    expect @model.without(a).without(b).places == before.without(a).without(b).places
  }

  for name in before.booked.keys() {
    replaced = if name == a { b } else if name == b { a } else { name }
    expect @model.places.get(name)?.page == before.places.get(replaced)?.page
  }
}

// The model doesn't know how ads fall or shift, so it believes any reason that depends on that.
fn Model.true_refusals_of_swap(self, a: Text, b: Text) -> List<Text> {
  if a == b { return ["error you named {a} twice"] }
  if not @booked.has(a) { return ["error there's no ad {a}"] }
  if not @booked.has(b) { return ["error there's no ad {b}"] }
  if not @places.has(a) and not @places.has(b) { return ["error neither ad is placed"] }

  rest = @without(a).without(b)
  var refusals =
    rest.places.keys().map(name => "error that would leave {name} with no place on its page")
  for (incoming, outgoing) in [(a, b), (b, a)] {
    page = @places.get(outgoing)?.page else continue
    for reason in rest.true_reasons(incoming, page) + reasons_of_shape {
      refusals.push("error {incoming} can't go there: {reason}")
    }
  }

  refusals
}

fn Designer.turn_page(edit self, shown: Model) {
  @page = 1 + @rng.below(shown.page_count)
  shown.judge_page(@page, @desk.send("page {@page}"))
}

fn Designer.pin(edit self) {
  if @rng.below(3) > 0 { @turn_page(@model) }
  name = @pick_ad()
  @pin_at(name, if @rng.below(2) == 0 { none } else { some(1 + @rng.below(columns)) })
}

fn Designer.pin_at(edit self, name: Text, column: Int?) {
  before = copy @model
  is_free = column is some(chosen) and before.can_slide(name, @page, chosen)
  reply = @send("pin {name} {column.map(number => "{number}") else ""}")
  if not is_ok(reply) {
    expect not is_free
    before.judge_refused_pin(name, @page, column, reply)
    return
  }

  @model.read_moves(reply)
  @model.pinned.add(name)
  expect @model.places[name].page == @page
  expect column is none or @model.places[name].column == column
  if is_free {
    expect @model.places[name].bottom == before.places[name].bottom
    expect @model.without(name).places == before.without(name).places
  }

  for other, place in before.places {
    expect other == name or @model.places[other].page == place.page
  }
}

// The model doesn't know how ads fall, so it can't judge the reason if one would.
fn Model.judge_refused_pin(self, name: Text, page: Int, column: Int?, reply: Str) {
  if page > @page_count {
    expect reply == "error there's no page {page}"
  } else if not @booked.has(name) {
    expect reply == "error there's no ad {name}"
  } else if reply.contains("released") {
    expect @is_about_a_release([page, @places.get(name)?.page], reply)
    expect not (@places.get(name) is some(place)
      and place.page == page
      and place.column == (column else place.column))
  } else if not @has_ad_above(name) {
    expect (@pinned.has(name) and @is_about_a_pin(reply))
      or @without(name)
        .true_reasons(name, page, column)
        .any(reason => reply == "error {name} can't go there: {reason}")
  }
}

fn Designer.unpin(edit self) {
  name = @pick_ad()
  expect is_ok(@send("unpin {name}")) == @model.pinned.has(name)
  @model.pinned.swap_remove(name)
}

fn Designer.release_or_recall(edit self, verb: Str, position: Text) {
  reply = @send("{verb} {position}")
  covered = @model.pages().filter(page => @model.is_within(position, page))
  if covered.is_empty() {
    expect reply == "error the edition has no such page"
    return
  }

  for page in covered {
    _ = @model.released.swap_remove(page)
    if verb == "release" { @model.released[page] = @model.ads_on(page) }
  }

  expect reply.ends_with(@model.dummy(position))
  expect reply.count(" depths ") == covered.size
}

fn Designer.release(edit self) { @release_or_recall("release", @pick(promises[2..])) }

// It's often of every page, so that there are drafts for the other commands to work on.
fn Designer.recall(edit self) { @release_or_recall("recall", @pick(promises)) }

fn Designer.try_page_count(edit self) { @try_pages(2 + 2 * @rng.below(3)) }

// A trial has to list exactly the ads that accepting it moves, and where each of them ends up.
fn Designer.try_pages(edit self, count: Int) {
  shown = @desk.send("pages {count}")
  var proposed = Model { ..@model, page_count: count }
  lost = proposed.spoiled_releases() + @model.released.keys().filter(page => page > count)
  expect is_ok(shown) == (count != @model.page_count and lost.is_empty())
  expect lost.is_empty() or lost.any(page => shown == would_change(page))
  if not is_ok(shown) { return }

  proposed.read_moves(shown)
  proposed.judge_left_out(@model, shown)
  for name in @model.places.keys() {
    expect proposed.places.has(name) or not proposed.is_owed_a_page(name)
    expect proposed.places.has(name) or not proposed.is_kept_out_by_late_bookings(name, @model)
  }

  expect @desk.send("trial") == shown
  expect @desk.send("dummy") == "{proposed.dummy("any")} (trial)"
  if @rng.below(2) == 0 { @turn_page(proposed) }
  if @rng.below(3) == 0 {
    expect is_ok(@send("discard"))
  } else {
    expect is_ok(@send("accept"))
    @model = proposed
  }
}

fn Designer.type_something(edit self) {
  match @rng.below(22) {
    0..=4 => @book()
    5 => @cancel()
    6 => @set_color()
    7 | 8 => @set_news()
    9 => @declare_rivals()
    10 => @call_truce()
    11 | 12 => @stack()
    13 | 14 => @swap()
    15 | 16 => @pin()
    17 => @unpin()
    18 | 19 => @correct()
    else => @try_page_count()
  }

  @check_edition()
}

// Nothing has changed that the designer wasn't told of, or on a released page.
fn Designer.check_edition(edit self) {
  @model.judge_plan(@desk.send("plan"))
  told = copy @model.places
  @model.read_list(@desk.send("list"))
  expect @model.places == told
  for page, ads in @model.released {
    expect page <= @model.page_count and @model.ads_on(page) == ads
  }

  expect @desk.send("dummy") == @model.dummy("any")
  if @page <= @model.page_count { @model.judge_page(@page, @desk.send("page {@page}")) }
}

fn Designer.new(seed: u32) -> Designer {
  Designer { desk: desk_after(["new friday 4 {columns}x{depth}", "page 1"]), rng: random.new(seed) }
}

test "whatever a designer types, what's printed is true and keeps every rule" (seed: u32) {
  var designer = Designer(seed)
  for _ in 0..100 { designer.type_something() }
}

test "whatever a designer types, a released page keeps its ads until it's recalled" (seed: u32) {
  var designer = Designer(seed)
  for _ in 0..12 { designer.book() }

  designer.stack()
  for _ in 0..16 {
    if designer.rng.below(2) == 0 { designer.release() } else { designer.recall() }
    designer.check_edition()
    for _ in 0..5 { designer.type_something() }
  }
}

// The sessions above seldom correct an ad that's held in place, or that's near a rival.
test "a correction changes one advertiser alone, and only a rival stops it" (seed: u32) {
  var designer = Designer(seed)
  for _ in 0..3 { designer.declare_rivals() }
  for number in 0..10 {
    (width, height) = (1 + designer.rng.below(2), 25 + 25 * designer.rng.below(3))
    ad = Booking {
      advertiser: designer.pick_firm(),
      width,
      height,
      promise: "any",
      is_color: false,
    }

    designer.submit("ad{number}", ad)
  }

  designer.stack()
  for _ in 0..4 { designer.pin() }

  designer.release()
  for _ in 0..15 {
    designer.correct()
    designer.check_edition()
  }
}

// They seldom have small ads side by side, with room to spare.
test "on pages that were laid by hand, a swap disturbs no ad that it needn't" (seed: u32) {
  var designer = Designer(seed)
  for number in 0..7 {
    (width, height) = (1 + designer.rng.below(2), 25 + 25 * designer.rng.below(3))
    ad = Booking { advertiser: "firm0", width, height, promise: "any", is_color: false }
    designer.submit("ad{number}", ad)
  }

  for _ in 0..15 { designer.pin() }
  for _ in 0..15 { designer.unpin() }
  for _ in 0..30 { designer.swap() }
}

// Nor ads of one height, which can take over holding each other's neighbors up.
fn Designer.lay_bricks(edit self) {
  for number in 0..8 {
    @book_plain([1, 1, 2, 3][@rng.below(4)], 25, "any")
    @pin_at("ad{number}", 1 + @rng.below(3))
  }

  for _ in 0..20 { @unpin() }
}

test "two ads that can change places under others do so, and nothing else moves" (seed: u32) {
  var designer = Designer(seed)
  designer.lay_bricks()
  for _ in 0..30 { designer.swap() }

  designer.check_edition()
}

test "an ad that can slide under others is pinned there, and nothing else moves" (seed: u32) {
  var designer = Designer(seed)
  designer.lay_bricks()
  for _ in 0..30 {
    designer.pin_at(designer.pick_ad(), 1 + designer.rng.below(columns))
    for _ in 0..3 { designer.unpin() }
  }

  designer.check_edition()
}

// Nor do they often have a full paper, with few ads to a page.
test "a trial of a full paper drops no ad for those of lower rank" (seed: u32) {
  var designer = Designer(seed)
  designer.try_page_count()
  for _ in 0..2 { designer.declare_rivals() }

  designer.set_color()
  for _ in 0..designer.rng.below(3) { designer.set_news() }

  for number in 0..12 {
    designer.submit("ad{number}", Booking {
      advertiser: designer.pick_firm(),
      width: 2 + designer.rng.below(3),
      height: [50, 100, 100, 120, 175][designer.rng.below(5)],
      promise: designer.pick(["any", "any", "any", "any", "left", "right", "3-5", "back", "2"]),
      is_color: designer.rng.below(10) == 0,
    })
  }

  for _ in 0..6 {
    designer.stack()
    if designer.rng.below(3) == 0 { designer.pin() } else { designer.unpin() }
    designer.try_page_count()
  }
}

// There, a page seldom has ads of several ranks.
test "a trial drops no ad for those of lower rank that share a page with its equals" (seed: u32) {
  var designer = Designer(seed)
  designer.try_page_count()
  designer.declare_rivals()
  for number in 0..16 {
    designer.submit("ad{number}", Booking {
      advertiser: designer.pick_firm(),
      width: [1, 2, 2, 4, 4][designer.rng.below(5)],
      height: [25, 25, 50, 75][designer.rng.below(4)],
      promise: designer.pick(["any", "any", "any", "any", "left", "right", "3-5", "back"]),
      is_color: false,
    })
  }

  for _ in 0..6 {
    designer.stack()
    designer.try_page_count()
  }
}

// Nor do those have many pins or rivals.
test "neither a pin nearby nor a facing rival costs an ad its rank in a trial" (seed: u32) {
  var designer = Designer(seed)
  designer.try_page_count()
  for _ in 0..8 { designer.declare_rivals() }
  for number in 0..12 {
    designer.submit("ad{number}", Booking {
      advertiser: designer.pick_firm(),
      width: [1, 1, 2, 3, 4][designer.rng.below(5)],
      height: [25, 50, 100][designer.rng.below(3)],
      promise: designer.pick(["any", "any", "any", "left", "right", "3-5", "back", "2"]),
      is_color: false,
    })
  }

  for _ in 0..6 {
    designer.stack()
    for _ in 0..3 { designer.pin() }

    designer.unpin()
    designer.try_page_count()
  }
}

// Nor does a displaced ad often have to wait for others to make it a level base.
test "a trial drops no ad for late bookings of its rank or lower" (seed: u32) {
  var designer = Designer(seed), rng = random.new(seed)
  designer.declare_rivals()
  designer.change("news 100 2", (edit model) => model.news.push(("2", 100)))
  designer.book_plain(1 + rng.below(2), 25, "front")
  designer.pin_at("ad0", none)
  for _ in 0..1 + rng.below(2) { designer.book_plain(1 + rng.below(2), 25, "any") }
  for _ in 0..1 + rng.below(2) {
    designer.book_plain(columns, 25, designer.pick(["right", "right", "any"]))
  }

  designer.stack()
  for _ in 0..1 + rng.below(3) {
    designer.book_plain(1 + rng.below(2), 10, designer.pick(["right", "right", "any", "front"]))
  }

  designer.try_pages(2)
}

// Nor do large ads often have promises that overlap.
test "stack leaves out no promised ad for those with no promise" (seed: u32) {
  var designer = Designer(seed), rng = random.new(seed)
  for promise in ["2-3", "right", "right", "left", "back", "any", "any"] {
    width = if promise == "back" { 1 + rng.below(2) } else { 2 + rng.below(3) }
    designer.book_plain(width, 60 + 20 * rng.below(4), promise)
  }

  for _ in 0..3 {
    designer.stack()
    designer.pin()
    designer.declare_rivals()
  }
}
