// Compares the drawing of a page, character by character, with where a model has the ads.
import ./model as models { Booking, Model, columns, depth }

const margin = 7  // The reply's indent, and the ruler.
const column_width = 11

// Where the borders of the page or an ad are. Rows count from the top.
type Outline { left: Int, right: Int, top: Int, bottom: Int }

// The lines of a reply that have the page on them.
pub fn drawing_in(reply: Str) -> List<Text> {
  reply.lines().filter(line => line.get(margin) is some('+' | '|')).map(line => "{line}")
}

pub fn proofread(reply: Str, model: Model, page: Int) {
  lines = drawing_in(reply)
  rows = lines.map(line => line[margin..])
  expect rows.all(row => row.size == columns * column_width + 1)

  var row_of = Map<Int, Int>()
  for y, line in lines {
    if line[..margin].trim().to_int() is some(level) { row_of[level] = y }
  }

  expect row_of.keys().reversed().is_sorted()
  sheet = Outline { left: 0, right: columns * column_width, top: 0, bottom: rows.size - 1 }
  expect row_of[depth] == sheet.top and row_of[0] == sheet.bottom
  check_border(rows, sheet)

  var outlines = List<Outline>()
  for name, place in model.places {
    if place.page != page { continue }
    ad = model.booked[name]
    outline = Outline {
      left: (place.column - 1) * column_width,
      right: (place.column - 1 + ad.width) * column_width,
      top: row_of[place.bottom + ad.height],
      bottom: row_of[place.bottom],
    }

    check_border(rows, outline)
    check_inside(rows, outline, if model.pinned.has(name) { "*{name}" } else { name }, ad)
    outlines.push(outline)
  }

  // All the rest is news.
  for y in 1..sheet.bottom {
    for x in 1..sheet.right {
      if outlines.any(
        outline => outline.left <= x <= outline.right and outline.top <= y <= outline.bottom
      ) {
        continue
      }

      expect rows[y][x] == if x % 2 == 1 { '.' } else { ' ' }
    }
  }
}

fn check_border(rows: [Str], outline: Outline) {
  for y in [outline.top, outline.bottom] {
    expect rows[y][outline.left] == '+' and rows[y][outline.right] == '+'
    expect rows[y][outline.left..outline.right].bytes.all(mark => mark is '-' | '+')
  }

  for y in outline.top..outline.bottom {
    expect rows[y][outline.left] is '|' | '+' and rows[y][outline.right] is '|' | '+'
  }
}

fn check_inside(rows: [Str], outline: Outline, label: Text, ad: Booking) {
  inside = rows[outline.top + 1..outline.bottom].map(row => row[outline.left + 1..outline.right])
  expect inside.all(row => row.contains("/") == ad.is_color)

  caption: List<Text> = [label, ad.advertiser, "{ad.width}x{ad.height}"]
  printed = inside.join(" ").replace("/", " ")
  expect not inside.is_empty()
  expect printed.words().map(word => "{word}") == caption.first_items(inside.size)
}
