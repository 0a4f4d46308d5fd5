// Types random commands, and judges what `list` prints against a model of the rules. The model
// keeps its own record of what was accepted, and calls none of the program's code.
import random
import ./desk as desks { Desk, desk_after }

const columns = 4
const depth = 200
const promises: List<Text> = ["any", "any", "any", "left", "right", "front", "back", "2", "3-5"]

data Booking { advertiser: Text, width: Int, height: Int, promise: Text, is_color: Bool }
data Place { page: Int, column: Int, bottom: Int }

type Model {
  page_count: Int = 4,
  color: Text = "none",
  news: Int = 40,
  rivals: Set<(Text, Text)> = Set(),
  booked: Map<Text, Booking> = Map(),
  places: Map<Text, Place> = Map(),
  pinned: Set<Text> = Set(),
}

fn Model.is_within(self, position: Str, page: Int) -> Bool {
  match position {
    "any" => true
    "left" => page is 2 | 4 | 6
    "right" => page is 1 | 3 | 5
    "front" => page == 1
    "back" => page == @page_count
    "2" => page == 2
    "3-5" => page is 3 | 4 | 5
    else => false
  }
}

// Whether this ad may stand there, given where all the others are.
fn Model.allows(self, name: Text, place: Place) -> Bool {
  ad = @booked[name]
  (top, end) = (place.bottom + ad.height, place.column + ad.width)
  if place.page > @page_count or end - 1 > columns or top > depth { return false }
  if not @is_within(ad.promise, place.page) { return false }
  if ad.is_color and not @is_within(@color, place.page) { return false }
  if depth - 50 < top < depth { return false }

  var supported_columns = 0, sold = ad.width * ad.height
  for other_name, there in @places {
    if other_name == name { continue }
    other = @booked[other_name]
    pair = (min(place.page, there.page), max(place.page, there.page))
    meet = pair.0 == pair.1 or pair == (2, 3) or pair == (4, 5)
    if meet and @rivals.has((ad.advertiser, other.advertiser)) { return false }
    if there.page != place.page { continue }

    sold += other.width * other.height
    common = min(end, there.column + other.width) - max(place.column, there.column)
    if common <= 0 { continue }
    if there.bottom < top and place.bottom < there.bottom + other.height { return false }
    if there.bottom + other.height == place.bottom { supported_columns += common }
  }

  (place.bottom == 0 or supported_columns == ad.width)
    and 100 * sold <= (100 - @news) * columns * depth
}

fn Model.has_room_for(self, name: Text) -> Bool {
  levels = @places.map((other, place) => place.bottom + @booked[other].height) + [0]
  for page in 1..=@page_count {
    for column in 1..=columns {
      if levels.any(bottom => @allows(name, Place { page, column, bottom })) { return true }
    }
  }

  false
}

fn number_in(word: Str) -> Int { word.trim_suffix(",").to_int() else panic("not a number") }

fn Model.read_and_judge(edit self, printed: Str) {
  lines = printed.lines().filter(line => line.starts_with("  ")).map(line => line.words().list())
  expect lines.map(words => "{words[0]}").sorted() == @booked.keys().sorted()

  @places.clear()
  for words in lines {
    at = words.find("page") else continue
    if words.has("BLOCKED:") { continue }
    bottom = if words[at + 4] == "at" { 0 } else { number_in(words[at + 4]) }
    @places[words[0]] = Place {
      page: number_in(words[at + 1]),
      column: number_in(words[at + 3]),
      bottom,
    }
  }

  for words in lines {
    match @places.get(words[0]) {
      some(place) => expect @allows(words[0], place)
      none => expect words.has("BLOCKED:") != @has_room_for(words[0])
    }
  }
}

fn is_ok(reply: Str) -> Bool { not reply.starts_with("error") }

// Returns the name of an ad that it has newly pinned.
fn Model.type_something(edit self, edit desk: Desk, edit rng: random.Rng) -> Text? {
  name: Text = "ad{rng.below(16)}"
  advertiser: Text = "firm{rng.below(5)}"
  position = promises[rng.below(promises.size)]
  match rng.below(16) {
    0..=4 => {
      height = [25, 50, 50, 75, 100, 200][rng.below(6)]
      ad = Booking {
        advertiser,
        width: 1 + rng.below(columns),
        height,
        promise: position,
        is_color: rng.below(4) == 0,
      }

      color = if ad.is_color { "color" } else { "" }
      if is_ok(desk.send("book {name} {advertiser} {ad.width}x{height} {position} {color}")) {
        @booked[name] = ad
      }
    }
    5 => if is_ok(desk.send("cancel {name}")) { _ = @booked.swap_remove(name) }
    6 => if is_ok(desk.send("color {position}")) { @color = position }
    7 => {
      share = 20 * rng.below(4)
      if is_ok(desk.send("news {share}")) { @news = share }
    }
    8 => {
      other: Text = "firm{rng.below(5)}"
      if is_ok(desk.send("rivals {advertiser} {other}")) {
        @rivals.extend([(advertiser, other), (other, advertiser)])
      }
    }
    9 | 10 => {
      reply = desk.send("stack")
      expect is_ok(reply) and not reply.contains("waiting")
    }
    11 => _ = desk.send("swap {name} ad{rng.below(16)}")
    12 | 13 => {
      desk.accepts("page {1 + rng.below(@page_count)}")
      if is_ok(desk.send("pin {name} {["", "", "1", "3"][rng.below(4)]}")) { return name }
    }
    14 => if is_ok(desk.send("unpin {name}")) { @pinned.swap_remove(name) }
    else => @change_page_count(edit desk, 2 + 2 * rng.below(3))
  }

  none
}

// A trial has to list exactly the ads that accepting it moves.
fn Model.change_page_count(edit self, edit desk: Desk, count: Int) {
  if count == @page_count { return }
  before = copy @places
  shown = desk.send("pages {count}")
  desk.accepts("accept")
  @page_count = count
  @read_and_judge(desk.send("list"))
  for name in @booked.keys() {
    has_moved = before.get(name) != @places.get(name)
    expect shown.contains("  {name}: ") == has_moved
    if has_moved { @pinned.swap_remove(name) }
  }
}

test "whatever a designer types, the printed layout keeps every rule" (seed: u32) {
  var desk = desk_after(["new friday 4 {columns}x{depth}"])
  var model = Model {}
  var rng = random.new(seed)
  for _ in 0..80 {
    before = copy model.places
    newly_pinned = model.type_something(edit desk, edit rng)
    model.read_and_judge(desk.send("list"))
    for name in model.pinned { expect model.places.get(name) == before.get(name) }

    if newly_pinned is some(name) { model.pinned.add(name) }
  }
}
