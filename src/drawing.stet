// Draws a page in characters, with a ruler in millimeters. Dots are the room that's left for news.
import ./editions { Edition }
import ./placements { Ad, Placement }
import ./plans { PageNumber }

const characters_per_column = 11
const millimeters_per_row = 20
const ruler_width = 4

pub fn draw(edition: Edition, page: PageNumber) -> List<Text> {
  size = edition.layout.plan.page
  ads = edition.layout.on_page(page)
  rows = rows_by_level(size.height, ads)
  sheet = Frame {
    left: 0,
    right: size.width * characters_per_column,
    bottom: 0,
    top: rows[size.height],
  }

  var canvas = Canvas { rows: List.filled(sheet.top + 1, List.filled(sheet.right + 1, u8(' '))) }
  canvas.fill(sheet, " .")
  canvas.outline(sheet)
  for one in ads {
    frame = Frame {
      left: (one.spot.column - 1) * characters_per_column,
      right: one.last_column() * characters_per_column,
      bottom: rows[one.spot.bottom],
      top: rows[one.top()],
    }

    canvas.fill(frame, if one.ad.is_color { "/" } else { " " })
    canvas.outline(frame)
    canvas.center(frame, caption(one.ad, edition.is_pinned(one.ad.name)))
  }

  canvas.lines_with_ruler(rows) + [column_numbers(size.width)]
}

// Gives a row, counted from the bottom, to each level where there's an edge. It's to scale, except
// that it's stretched so that different levels look different and every ad has a line for its name.
fn rows_by_level(page_height: Int, ads: [Placement]) -> Map<Int, Int> {
  var levels = (ads.map(one => one.top()) + [page_height]).sorted()
  levels.dedup()

  var rows = Map.of_pairs([(0, 0)]), row = 0
  for level in levels {
    row = max(row + 1, level / millimeters_per_row)
    for one in ads {
      if one.top() == level { row = max(row, rows[one.spot.bottom] + 2) }
    }

    rows[level] = row
  }

  rows
}

fn caption(ad: Ad, is_pinned: Bool) -> List<Text> {
  mark = if is_pinned { "*" } else { "" }
  ["{mark}{ad.name}", ad.advertiser, "{ad.size}"]
}

fn column_numbers(columns: Int) -> Text {
  var line = " ".repeat(ruler_width + 1 + characters_per_column / 2)
  for column in 1..=columns { line.add("{column}".pad_end(characters_per_column)) }

  line.trim_end()
}

// ## The canvas

// Its first row is the bottom one.
type Canvas { rows: List<List<u8>> }

// Where a box's four borders are. Neighbors share a border.
type Frame { left: Int, right: Int, bottom: Int, top: Int }

fn Canvas.fill(edit self, frame: Frame, pattern: Str) {
  for y in frame.bottom + 1..frame.top {
    for x in frame.left + 1..frame.right { @rows[y][x] = pattern[x % pattern.size] }
  }
}

fn Canvas.outline(edit self, frame: Frame) {
  for y in [frame.bottom, frame.top] {
    for x in [frame.left, frame.right] { @rows[y][x] = '+' }
    for x in frame.left..frame.right { @put_border(x, y, '-') }
  }

  for x in [frame.left, frame.right] {
    for y in frame.bottom..frame.top { @put_border(x, y, '|') }
  }
}

// A corner shows through a border.
fn Canvas.put_border(edit self, x: Int, y: Int, mark: u8) {
  if @rows[y][x] != '+' { @rows[y][x] = mark }
}

// Writes as many of the lines as fit. One that's cut short ends with a tilde.
fn Canvas.center(edit self, frame: Frame, lines: [Text]) {
  (width, height) = (frame.right - frame.left - 1, frame.top - frame.bottom - 1)
  shown = lines.first_items(height)
  first_row = frame.top - 1 - (height - shown.size) / 2
  for index, line in shown {
    text: Text = if line.size > width {
      "{line[..width - 1]}~"
    } else if line.size + 2 <= width {
      " {line} "
    } else {
      line
    }

    start = frame.left + 1 + (width - text.size) / 2
    for offset, character in text.bytes { @rows[first_row - index][start + offset] = character }
  }
}

fn Canvas.lines_with_ruler(self, rows: Map<Int, Int>) -> List<Text> {
  var marks = List<Text>.filled(@rows.size, "")
  for level, row in rows { marks[row] = "{level}" }

  List
    .filled_by(@rows.size, y => "{marks[y].pad_start(ruler_width)} {@rows[y].utf8_lossy()}")
    .reversed()
}
