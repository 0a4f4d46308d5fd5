// Types random commands, and judges what's printed against a model of the rules. The model keeps
// its own record of what was accepted.
import random
import ./desk as desks { Desk, desk_after }
import ./model as models { Booking, Model, Place, columns, depth }

const promises: List<Text> = [
  "any", "any", "any", "left", "right", "front", "back", "2", "3-5", "6",
]

// ## Reading replies

fn number_in(word: Str) -> Int { word.trim_suffix(",").to_int() else panic("not a number") }

// Reads "page 3, column 1, 120 mm up".
fn read_place(whereabouts: Str) -> Place? {
  ["page", page, "column", column, level, ..] = whereabouts.words().list() else return none
  bottom = if level == "at" { 0 } else { number_in(level) }
  Place { page: number_in(page), column: number_in(column), bottom }
}

// Reads "pages 1, 3-5".
fn read_pages(text: Str) -> List<Int> {
  var pages = List<Int>()
  for run in text.words().list()[1..] {
    (first, last) = run.cut('-')
    for page in number_in(first)..=number_in(last else first) { pages.push(page) }
  }

  pages
}

// A blocked ad has to have one true reason for each page that it was promised.
fn Model.judge_unplaced(self, name: Text, whereabouts: Str) {
  if @has_room_for(name) {
    expect whereabouts == "waiting to be stacked"
    return
  }

  promised = @pages().filter(page => @is_within(@booked[name].promise, page))
  if promised.is_empty() {
    expect whereabouts == "BLOCKED: the edition has no such page"
    return
  }

  expect whereabouts.starts_with("BLOCKED: ")
  var explained = List<Int>()
  for clause in whereabouts.trim_prefix("BLOCKED: ").split_text("; ") {
    (reason, pages) = clause.trim_suffix(")").cut_text(" (")
    for page in read_pages(pages else panic("a reason names its pages")) {
      expect @true_reasons(name, page).has(reason)
      explained.push(page)
    }
  }

  expect explained.sorted() == promised
}

fn Model.read_and_judge(edit self, printed: Str) {
  entries = printed.lines().filter(line => line.starts_with("  ")).map(line => {
    (ad, whereabouts) = line.trim().cut_text("): ")
    ("{ad.cut(' ').0}", "{whereabouts else panic("a line says where its ad is")}")
  })

  expect entries.map(((name, _)) => name).sorted() == @booked.keys().sorted()
  @places.clear()
  for (name, whereabouts) in entries {
    if read_place(whereabouts) is some(place) { @places[name] = place }
  }

  for (name, whereabouts) in entries {
    match @places.get(name) {
      some(place) => expect @allows(name, place)
      none => @judge_unplaced(name, whereabouts)
    }
  }
}

// ## Typing

fn is_ok(reply: Str) -> Bool { not reply.starts_with("error") }

// Returns the name of an ad that it has newly pinned.
fn Model.type_something(edit self, edit desk: Desk, edit rng: random.Rng) -> Text? {
  name: Text = "ad{rng.below(16)}"
  advertiser: Text = "firm{rng.below(5)}"
  position = promises[rng.below(promises.size)]
  match rng.below(16) {
    0..=4 => {
      height = [25, 25, 50, 50, 50, 75, 100, 100, 175, 200, 200, 201][rng.below(12)]
      ad = Booking {
        advertiser,
        width: if rng.below(20) == 0 { columns + 1 } else { 1 + rng.below(columns) },
        height,
        promise: position,
        is_color: rng.below(4) == 0,
      }

      color = if ad.is_color { "color" } else { "" }
      if is_ok(desk.send("book {name} {advertiser} {ad.width}x{height} {position} {color}")) {
        @booked[name] = ad
      }
    }
    5 => if is_ok(desk.send("cancel {name}")) { _ = @booked.swap_remove(name) }
    6 => if is_ok(desk.send("color {position}")) { @color = position }
    7 => {
      share = 20 * rng.below(4)
      if is_ok(desk.send("news {share}")) { @news = share }
    }
    8 => {
      other: Text = "firm{rng.below(5)}"
      if is_ok(desk.send("rivals {advertiser} {other}")) {
        @rivals.extend([(advertiser, other), (other, advertiser)])
      }
    }
    9 | 10 => {
      reply = desk.send("stack")
      expect is_ok(reply) and not reply.contains("waiting")
    }
    11 => _ = desk.send("swap {name} ad{rng.below(16)}")
    12 | 13 => {
      desk.accepts("page {1 + rng.below(@page_count)}")
      if is_ok(desk.send("pin {name} {["", "", "1", "3"][rng.below(4)]}")) { return name }
    }
    14 => if is_ok(desk.send("unpin {name}")) { @pinned.swap_remove(name) }
    else => @change_page_count(edit desk, 2 + 2 * rng.below(3))
  }

  none
}

// A trial has to list exactly the ads that accepting it moves.
fn Model.change_page_count(edit self, edit desk: Desk, count: Int) {
  if count == @page_count { return }
  before = copy @places
  shown = desk.send("pages {count}")
  desk.accepts("accept")
  @page_count = count
  @read_and_judge(desk.send("list"))
  for name in @booked.keys() {
    has_moved = before.get(name) != @places.get(name)
    expect shown.contains("  {name}: ") == has_moved
    if has_moved { @pinned.swap_remove(name) }
  }
}

test "whatever a designer types, the printed layout keeps every rule" (seed: u32) {
  var desk = desk_after(["new friday 4 {columns}x{depth}"])
  var model = Model {}
  var rng = random.new(seed)
  for _ in 0..80 {
    before = copy model.places
    newly_pinned = model.type_something(edit desk, edit rng)
    model.read_and_judge(desk.send("list"))
    for name in model.pinned { expect model.places.get(name) == before.get(name) }

    if newly_pinned is some(name) { model.pinned.add(name) }
  }
}
