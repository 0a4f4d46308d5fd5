// The console's language: the lines that a designer types, and the form of a reply.
import ./names { Name, max_name_size }
import ./placements { Ad }
import ./plans {
  Columns, Extent, Height, NewsRule, PageCount, PageNumber, Percent, Plan, max_columns, max_height,
  max_pages,
}
import ./positions { Position }
import ./refusals { Refusal }

pub type Request = query(Query) | command(Command) | quit

// A query saves nothing.
pub type Query =
  | help
  | editions
  | open(Name)
  | list
  | plan
  | dummy
  | page(Int)
  | next
  | prev
  | done
  | trial

pub type Command =
  | new(Name, Plan)
  | delete(Name)
  | revise(Revision)
  | pages(PageCount)
  | accept
  | discard

// A change to the open edition's layout.
pub type Revision =
  | book(Ad)
  | cancel(Name)
  | correct(name: Name, advertiser: Name)
  | stack
  | set(Setting)
  | pin(name: Name, column: Columns?)
  | unpin(Name)
  | swap(Name, Name)
  | release(Position)
  | recall(Position)

pub type Setting = color(List<Position>) | rivals(Name, Name) | truce(Name, Name) | news(NewsRule)

table Verb   | arguments: Str                          | purpose: Str {
  new        | "EDITION PAGES [SIZE]"                  | "start an edition (pages are 6x520)"
  open       | "EDITION"                               | "open a saved edition"
  editions   | ""                                      | "list the saved editions"
  delete     | "EDITION"                               | "delete an edition for good"
  book       | "AD ADVERTISER SIZE [POSITION] [color]" | "book an ad"
  cancel     | "AD"                                    | "cancel a booking"
  advertiser | "AD ADVERTISER"                         | "correct a booking's advertiser"
  color      | "POSITION... | none"                    | "say which pages have color"
  news       | "PERCENT [POSITION]"                    | "keep this much of a page for news"
  rivals     | "ADVERTISER ADVERTISER"                 | "keep two advertisers apart"
  truce      | "ADVERTISER ADVERTISER"                 | "let them meet again"
  plan       | ""                                      | "show the edition's settings"
  stack      | ""                                      | "stack the ads afresh"
  list       | ""                                      | "list every booking"
  dummy      | ""                                      | "show each page's room for news"
  release    | "POSITION"                              | "freeze pages for the news desk"
  recall     | "POSITION"                              | "make them drafts again"
  page       | "NUMBER"                                | "enter page mode, and draw that page"
  next       | ""                                      | "page mode: turn to the next page"
  prev       | ""                                      | "page mode: turn back a page"
  pin        | "AD [COLUMN]"                           | "page mode: hold an ad on this page"
  unpin      | "AD"                                    | "let an ad move again"
  swap       | "AD AD"                                 | "exchange two ads' places"
  done       | ""                                      | "leave page mode"
  pages      | "COUNT"                                 | "start a trial of another page count"
  trial      | ""                                      | "list what the trial displaces"
  accept     | ""                                      | "adopt the trial layout"
  discard    | ""                                      | "drop the trial layout"
  help       | ""                                      | "show this list"
  quit       | ""                                      | "hang up"
}

fn Verb.form(self) -> Text { "{@name} {@arguments}".trim_end() }

pub fn help() -> List<Text> {
  Verb.all.map(verb => "{verb.form().pad_end(42)}  {verb.purpose}") + [
    "A SIZE is columns by millimeters, such as 3x250.",
    "A POSITION is any, left, right, front, back, a page such as 3, or pages such as 4-7.",
  ]
}

pub fn parse(line: [u8]) -> Request {
  text = line.utf8_lossy().lower_ascii()
  words = text.words().list()
  verb = Verb.from_name(words.first() else "") else fail Refusal.unknown_command
  match (verb, words[1..]) {
    (:new, [name, pages]) =>
      :command(:new(parse_name(name), Plan { page_count: parse_page_count(pages) }))
    (:new, [name, pages, size]) => :command(:new(parse_name(name), Plan {
      page_count: parse_page_count(pages),
      page: parse_extent(size),
    }))
    (:open, [name]) => :query(:open(parse_name(name)))
    (:editions, []) => :query(:editions)
    (:delete, [name]) => :command(:delete(parse_name(name)))
    (:book, [name, advertiser, size, ..]) =>
      revision(:book(parse_ad(name, advertiser, size, words[4..])))
    (:cancel, [name]) => revision(:cancel(parse_name(name)))
    (:advertiser, [name, advertiser]) =>
      revision(:correct(parse_name(name), parse_name(advertiser)))
    (:color, ["none"]) => revision(:set(:color([])))
    (:color, [_, ..]) => revision(:set(:color(Set.of(words[1..].map(parse_position)).keys())))
    (:news, [share]) => revision(:set(:news(parse_news_rule(share, "any"))))
    (:news, [share, position]) => revision(:set(:news(parse_news_rule(share, position))))
    (:rivals, [a, b]) => revision(:set(:rivals(parse_name(a), parse_name(b))))
    (:truce, [a, b]) => revision(:set(:truce(parse_name(a), parse_name(b))))
    (:plan, []) => :query(:plan)
    (:stack, []) => revision(:stack)
    (:list, []) => :query(:list)
    (:dummy, []) => :query(:dummy)
    (:release, [position]) => revision(:release(parse_position(position)))
    (:recall, [position]) => revision(:recall(parse_position(position)))
    (:page, [number]) =>
      :query(:page(number.parse_digits(10) else fail Refusal.bad_value("a page number")))
    (:next, []) => :query(:next)
    (:prev, []) => :query(:prev)
    (:pin, [name]) => revision(:pin(parse_name(name), none))
    (:pin, [name, column]) => revision(:pin(parse_name(name), parse_column(column)))
    (:unpin, [name]) => revision(:unpin(parse_name(name)))
    (:swap, [a, b]) => revision(:swap(parse_name(a), parse_name(b)))
    (:done, []) => :query(:done)
    (:pages, [count]) => :command(:pages(parse_page_count(count)))
    (:trial, []) => :query(:trial)
    (:accept, []) => :command(:accept)
    (:discard, []) => :command(:discard)
    (:help, []) => :query(:help)
    (:quit, []) => :quit
    else => fail Refusal.usage(verb.form())
  }
}

fn revision(change: Revision) -> Request { :command(:revise(change)) }

fn parse_ad(name: Str, advertiser: Str, size: Str, options: [Str]) -> Ad {
  (promise, is_color) = match options {
    [] => (Position.anywhere, false)
    ["color"] => (Position.anywhere, true)
    [position] => (parse_position(position), false)
    [position, "color"] | ["color", position] => (parse_position(position), true)
    else => fail Refusal.usage(Verb.book.form())
  }

  Ad {
    name: parse_name(name),
    advertiser: parse_name(advertiser),
    size: parse_extent(size),
    promise,
    is_color,
  }
}

fn parse_news_rule(percent: Str, position: Str) -> NewsRule {
  if percent.trim_suffix("%").parse_digits(10) is some(number)
      and Percent.of(number) is some(share) {
    return NewsRule { position: parse_position(position), share }
  }

  fail Refusal.bad_value("a percentage from 0 to 100")
}

fn parse_position(word: Str) -> Position {
  match word {
    "any" => :anywhere
    "left" => :left
    "right" => :right
    "front" => :front
    "back" => :back
    else => read_page_range(word) else fail Refusal.bad_value(
      "a position: any, left, right, front, back, or pages such as 3 or 4-7"
    )
  }
}

fn read_page_range(word: Str) -> Position? {
  (start, end) = word.cut('-')
  first = try read_page_number(start)
  last = try read_page_number(end else start)
  if first <= last { :pages(first, last) } else { none }
}

fn read_page_number(word: Str) -> PageNumber? { PageNumber.of(try word.parse_digits(10)) }

fn parse_name(word: Str) -> Name {
  Name.of(word)
    else fail Refusal.bad_value("a name of up to {max_name_size} characters from a-z 0-9 - _ . & '")
}

fn parse_page_count(word: Str) -> PageCount {
  if word.parse_digits(10) is some(number) and PageCount.of(number) is some(count) { return count }
  fail Refusal.bad_value("an even number of pages from 2 to {max_pages}")
}

fn parse_column(word: Str) -> Columns {
  read_columns(word) else fail Refusal.bad_value("a column from 1 to {max_columns}")
}

fn read_columns(word: Str) -> Columns? { Columns.of(try word.parse_digits(10)) }

fn parse_extent(word: Str) -> Extent {
  read_extent(word) else fail Refusal.bad_value(
    "a size in columns by millimeters, from 1x1 to {max_columns}x{max_height}"
  )
}

fn read_extent(word: Str) -> Extent? {
  (width, height) = word.cut('x')
  Extent {
    width: try read_columns(width),
    height: try Height.of(try (try height).parse_digits(10)),
  }
}

// Details are indented, so a reply ends at its first line that isn't.
pub data Reply { details: List<Text> = [], summary: Text }

pub fn Reply.encode(self) -> Text {
  @details.map(line => "  {line}\n").join("") + "ok {@summary}\n"
}

pub fn encode_error(message: Str) -> Text { "error {message}\n" }
