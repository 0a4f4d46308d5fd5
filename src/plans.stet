// What's decided about an edition before any ad is placed. Heights are in millimeters.
import bytes { Bytes }
import json { Json }
import ./names { Name }
import ./positions { Position }
import ./refusals { Refusal }

pub const max_pages = 128
pub const max_columns = 16
pub const max_height = 1_000
const max_rivalries = 5_000

pub type PageNumber = Int where 1 <= it <= max_pages
pub type PageCount = Int where 2 <= it <= max_pages and it % 2 == 0  // A leaf has two sides.
pub type Columns = Int where 1 <= it <= max_columns
pub type Height = Int where 1 <= it <= max_height

// The size of a page or an ad.
pub data Extent { width: Columns, height: Height }

pub Extent is Json, Bytes

pub Extent is Shown {
  fn text(self) -> Text { "{@width}x{@height}" }
}

pub fn Extent.area(self) -> Int { @width * @height }

pub const broadsheet = Extent { width: 6, height: 520 }

pub data Plan {
  page_count: PageCount,
  page: Extent = broadsheet,
  color: List<Position> = [],  // These aren't page numbers, so that `back` follows the page count.
  rivals: Set<(Name, Name)> = Set(),
}

pub fn Plan.pages(self) -> List<PageNumber> {
  List.filled_by(@page_count, index => PageNumber(index + 1))
}

pub fn Plan.has_color(self, page: PageNumber) -> Bool {
  @color.any(position => position.includes(page, @page_count))
}

// ## Rivals

pub fn Plan.are_rivals(self, a: Name, b: Name) -> Bool {
  a != b and (@rivals.has((a, b)) or @rivals.has((b, a)))
}

pub fn Plan.declare_rivals(edit self, a: Name, b: Name) {
  claim if succeeds { @are_rivals(a, b) and @are_rivals(b, a) }

  if a == b { fail Refusal.named_twice(a) }
  if @are_rivals(a, b) { return }
  if @rivals.size >= max_rivalries { fail Refusal.over_quota(max_rivalries, "pairs of rivals") }
  @rivals.add((a, b))
}

pub fn Plan.end_rivalry(edit self, a: Name, b: Name) {
  if not @are_rivals(a, b) { fail Refusal.not_rivals(a, b) }
  @rivals.retain(pair => pair != (a, b) and pair != (b, a))
}
