// Reads the console's replies, and words the parts of them that several tests expect.
import ./model as models { Booking, Place }

pub fn number_in(word: Str) -> Int { word.trim_suffix(",").to_int() else panic("not a number") }

// Reads "page 3, column 1, 120 mm up".
pub fn read_place(whereabouts: Str) -> Place? {
  ["page", page, "column", column, level, ..] = whereabouts.words().list() else return none
  bottom = if level == "at" { 0 } else { number_in(level) }
  Place { page: number_in(page), column: number_in(column), bottom }
}

// Reads "pages 1, 3-5".
pub fn read_pages(text: Str) -> List<Int> {
  var pages = List<Int>()
  for run in text.words().list()[1..] {
    (first, last) = run.cut('-')
    for page in number_in(first)..=number_in(last else first) { pages.push(page) }
  }

  pages
}

// The indented lines of a reply that have the separator, cut there.
pub fn read_entries(reply: Str, separator: Str) -> List<(Text, Text)> {
  reply.lines().filter_map(line => {
    (before, after) = (try line.strip_prefix("  ")).cut_text(separator)
    ("{before}", "{try after}")
  })
}

pub fn describe(name: Str, ad: Booking) -> Text {
  color = if ad.is_color { " color" } else { "" }
  "{name} ({ad.advertiser} {ad.width}x{ad.height} {ad.promise}{color})"
}

pub fn is_ok(reply: Str) -> Bool { not reply.starts_with("error") }

pub fn would_change(page: Int) -> Text { "error that would change page {page}, which is released" }
