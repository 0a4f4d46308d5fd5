// A designer who types random commands, and has each reply judged against a model of the rules.
import random
import ./desk as desks { Desk, desk_after }
import ./judges {
  expected_dummy, is_about_a_pin, is_about_a_release, judge_left_out, judge_page, judge_plan,
  judge_refused_pin, read_list, read_moves, true_refusals_of_swap,
}
import ./model as models { Booking, Model, columns, depth }
import ./proofreading { drawing_in }
import ./replies { describe, is_ok, read_entries, would_change }

const each_position: List<Text> = ["any", "left", "right", "front", "back", "2", "3-5", "6"]

const often_any: List<Text> = [
  "any", "any", "any", "left", "right", "front", "back", "2", "3-5", "6",
]

// The model is what this designer believes, having read the replies.
pub type Designer { desk: Desk, pub rng: random.Rng, model: Model = Model {}, page: Int = 1 }

pub fn Designer.new(seed: u32) -> Designer {
  Designer { desk: desk_after("new friday 4 {columns}x{depth}; page 1"), rng: random.new(seed) }
}

pub fn Designer.pick(edit self, words: [Text]) -> Text { words[@rng.below(words.size)] }

pub fn Designer.pick_firm(edit self) -> Text { "firm{@rng.below(5)}" }

// It's usually one that's booked.
pub fn Designer.pick_ad(edit self) -> Text {
  if @model.booked.is_empty() or @rng.below(8) == 0 { return "ad{@rng.below(16)}" }
  @pick(@model.booked.keys())
}

// A change that's made has to redraw the open page, if that's still there.
fn Designer.send(edit self, line: Str) -> Text {
  reply = @desk.send(line)
  if is_ok(reply) {
    expect drawing_in(reply) == drawing_in(@desk.send("page {@page}"))
  }

  reply
}

// Only a pin or a release may stand in the way of this change. If it's made, its details end with
// the notes.
pub fn Designer.change(edit self, line: Str, changed: fn(edit Model), notes: List<Text> = []) {
  reply = @send(line)
  if is_ok(reply) {
    expect reply.count("note: ") == notes.size
    expect reply.cut_last('\n').0.ends_with(notes.join("\n"))
    changed(edit @model)
    read_moves(edit @model, reply)
  } else {
    var wanted = copy @model
    changed(edit wanted)
    expect is_about_a_pin(@model, reply)
      or wanted.spoiled_releases().any(page => reply == would_change(page))
  }
}

pub fn Designer.book(edit self) {
  name: Text = "ad{@rng.below(16)}"
  ad = Booking {
    advertiser: @pick_firm(),
    width: if @rng.below(20) == 0 { columns + 1 } else { 1 + @rng.below(columns) },
    height: [25, 25, 50, 50, 50, 75, 100, 100, 175, 200, 200, 201][@rng.below(12)],
    promise: @pick(often_any),
    is_color: @rng.below(4) == 0,
  }

  @submit(name, ad)
}

pub fn Designer.submit(edit self, name: Text, ad: Booking) {
  color = if ad.is_color { "color" } else { "" }
  reply = @send("book {name} {ad.advertiser} {ad.width}x{ad.height} {ad.promise} {color}")
  expect is_ok(reply) == not @model.booked.has(name)
  if is_ok(reply) { @model.booked[name] = ad }
}

pub fn Designer.book_plain(edit self, width: Int, height: Int, promise: Text) {
  ad = Booking { advertiser: @pick_firm(), width, height, promise, is_color: false }
  @submit("ad{@model.booked.size}", ad)
}

pub fn Designer.book_small(edit self) {
  @book_plain(1 + @rng.below(2), 25 + 25 * @rng.below(3), "any")
}

fn Designer.cancel(edit self) {
  name = @pick_ad()
  if not @model.booked.has(name) {
    expect @desk.send("cancel {name}") == "error there's no ad {name}"
    return
  }

  @change("cancel {name}", (edit model) => {
    _ = model.booked.swap_remove(name)
    _ = model.places.swap_remove(name)
  })
}

// Only a rival may stand in the way of a correction.
pub fn Designer.correct(edit self) {
  (name, advertiser) = (@pick_ad(), @pick_firm())
  reply = @send("advertiser {name} {advertiser}")
  if not @model.booked.has(name) {
    expect reply == "error there's no ad {name}"
    return
  }

  var wanted = copy @model
  wanted.booked[name].advertiser = advertiser
  rivals: List<Text> = match wanted.places.get(name) {
    some(place) => wanted.rivals_in_sight(name, place.page)
    none => []
  }

  if rivals.is_empty() {
    expect reply.ends_with("ok corrected {describe(name, wanted.booked[name])}")
    @model = wanted
  } else {
    expect rivals.any(
      rival => reply == "error that would put {name} on a spread with rival {rival}"
    )
  }
}

pub fn Designer.set_color(edit self) {
  var positions = List<Text>()
  for _ in 0..@rng.below(4) { positions.push(@pick(each_position)) }

  words: Text = if positions.is_empty() { "none" } else { positions.join(" ") }
  @change("color {words}", (edit model) => model.color = positions)
}

pub fn Designer.set_news(edit self) {
  (share, position) = ([0, 0, 20, 40, 60, 100][@rng.below(6)], @pick(each_position))
  if share < 100 and @rng.below(3) == 0 {
    @change("news {share}", (edit model) => model.news.push(("any", share)))
  } else {
    @change("news {share} {position}", (edit model) => model.news.push((position, share)))
  }
}

pub fn Designer.declare_rivals(edit self) {
  (a, b) = (@pick_firm(), @pick_firm())
  if a == b {
    expect @desk.send("rivals {a} {b}") == "error you named {a} twice"
  } else {
    notes = @model.without_bookings([a, b]).map(name => "  note: {name} has no bookings")
    @change("rivals {a} {b}", (edit model) => model.rivals.extend([(a, b), (b, a)]), notes)
  }
}

fn Designer.call_truce(edit self) {
  (a, b) = (@pick_firm(), @pick_firm())
  expect is_ok(@send("truce {a} {b}")) == @model.rivals.has((a, b))
  @model.rivals.retain(pair => pair != (a, b) and pair != (b, a))
}

// Its reply lists the blocked ads, and not the moves.
pub fn Designer.stack(edit self) {
  before = copy @model.places
  blocked = read_entries(@send("stack"), ": BLOCKED: ").map(((ad, _)) => ad)
  read_list(edit @model, @desk.send("list"))
  unplaced = @model.booked.filter((name, _) => not @model.places.has(name))
  expect blocked.sorted() == unplaced.map((name, ad) => describe(name, ad)).sorted()
  for name in @model.pinned { expect @model.places.get(name) == before.get(name) }
  for name, _ in unplaced { expect not @model.is_kept_out_by_ordinary_ads(name) }
}

pub fn Designer.swap(edit self) {
  (a, b) = (@pick_ad(), @pick_ad())
  before = copy @model
  is_free = before.can_swap_freely(a, b) or before.can_swap_in_place(a, b)
  reply = @send("swap {a} {b}")
  if not is_ok(reply) {
    expect not is_free
    expect true_refusals_of_swap(before, a, b).has(reply)
      or is_about_a_pin(before, reply)
      or is_about_a_release(before, [a, b].map(name => before.places.get(name)?.page), reply)
    return
  }

  read_moves(edit @model, reply)
  expect @model.places.get(a) != before.places.get(a)
  if is_free {
    expect @model.without(a).without(b).places == before.without(a).without(b).places
  }

  for name in before.booked.keys() {
    replaced = if name == a { b } else if name == b { a } else { name }
    expect @model.places.get(name)?.page == before.places.get(replaced)?.page
  }
}

fn Designer.turn_page(edit self, shown: Model) {
  @page = 1 + @rng.below(shown.page_count)
  judge_page(shown, @page, @desk.send("page {@page}"))
}

pub fn Designer.pin(edit self) {
  if @rng.below(3) > 0 { @turn_page(@model) }
  name = @pick_ad()
  @pin_at(name, if @rng.below(2) == 0 { none } else { some(1 + @rng.below(columns)) })
}

pub fn Designer.pin_at(edit self, name: Text, column: Int?) {
  before = copy @model
  is_free = column is some(chosen) and before.can_slide(name, @page, chosen)
  reply = @send("pin {name} {column.map(number => "{number}") else ""}")
  if not is_ok(reply) {
    expect not is_free
    judge_refused_pin(before, name, @page, column, reply)
    return
  }

  read_moves(edit @model, reply)
  @model.pinned.add(name)
  expect @model.places[name].page == @page
  expect column is none or @model.places[name].column == column
  if is_free {
    expect @model.places[name].bottom == before.places[name].bottom
    expect @model.without(name).places == before.without(name).places
  }

  for other, place in before.places {
    expect other == name or @model.places[other].page == place.page
  }
}

pub fn Designer.unpin(edit self) {
  name = @pick_ad()
  expect is_ok(@send("unpin {name}")) == @model.pinned.has(name)
  @model.pinned.swap_remove(name)
}

fn Designer.release_or_recall(edit self, verb: Str, position: Text) {
  reply = @send("{verb} {position}")
  covered = @model.pages().filter(page => @model.is_within(position, page))
  if covered.is_empty() {
    expect reply == "error the edition has no such page"
    return
  }

  for page in covered {
    _ = @model.released.swap_remove(page)
    if verb == "release" { @model.released[page] = @model.ads_on(page) }
  }

  expect reply.ends_with(expected_dummy(@model, position))
  expect reply.count(" depths ") == covered.size
}

pub fn Designer.release(edit self) { @release_or_recall("release", @pick(each_position)) }

// It's often of every page, so that there are drafts for the other commands to work on.
pub fn Designer.recall(edit self) { @release_or_recall("recall", @pick(often_any)) }

pub fn Designer.try_page_count(edit self) { @try_pages(2 + 2 * @rng.below(3)) }

// A trial has to list exactly the ads that accepting it moves, and where each of them ends up.
pub fn Designer.try_pages(edit self, count: Int) {
  shown = @desk.send("pages {count}")
  var proposed = Model { ..@model, page_count: count }
  lost = proposed.spoiled_releases() + @model.released.keys().filter(page => page > count)
  expect is_ok(shown) == (count != @model.page_count and lost.is_empty())
  expect lost.is_empty() or lost.any(page => shown == would_change(page))
  if not is_ok(shown) { return }

  read_moves(edit proposed, shown)
  judge_left_out(proposed, @model, shown)
  for name in @model.places.keys() {
    expect proposed.places.has(name) or not proposed.is_owed_a_page(name)
    expect proposed.places.has(name) or not proposed.is_kept_out_by_late_bookings(name, @model)
  }

  expect @desk.send("trial") == shown
  expect @desk.send("dummy") == "{expected_dummy(proposed, "any")} (trial)"
  if @rng.below(2) == 0 { @turn_page(proposed) }
  if @rng.below(3) == 0 {
    expect is_ok(@send("discard"))
  } else {
    expect is_ok(@send("accept"))
    @model = proposed
  }
}

pub fn Designer.type_something(edit self) {
  match @rng.below(22) {
    0..=4 => @book()
    5 => @cancel()
    6 => @set_color()
    7 | 8 => @set_news()
    9 => @declare_rivals()
    10 => @call_truce()
    11 | 12 => @stack()
    13 | 14 => @swap()
    15 | 16 => @pin()
    17 => @unpin()
    18 | 19 => @correct()
    else => @try_page_count()
  }

  @check_edition()
}

// Nothing has changed that the designer wasn't told of, or on a released page.
pub fn Designer.check_edition(edit self) {
  judge_plan(@model, @desk.send("plan"))
  told = copy @model.places
  read_list(edit @model, @desk.send("list"))
  expect @model.places == told
  for page, ads in @model.released {
    expect page <= @model.page_count and @model.ads_on(page) == ads
  }

  expect @desk.send("dummy") == expected_dummy(@model, "any")
  if @page <= @model.page_count { judge_page(@model, @page, @desk.send("page {@page}")) }
}

// Piles up ads of one height, which can take over holding each other's neighbors up.
pub fn Designer.lay_bricks(edit self) {
  for number in 0..8 {
    @book_plain([1, 1, 2, 3][@rng.below(4)], 25, "any")
    @pin_at("ad{number}", 1 + @rng.below(3))
  }

  for _ in 0..20 { @unpin() }
}
