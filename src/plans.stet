// What's decided about an edition before any ad is placed. Heights are in millimeters.
import bytes { Bytes }
import json { Json }

pub const max_pages = 128
pub const max_columns = 16
pub const max_height = 1_000

pub type PageNumber = Int where 1 <= it <= max_pages
pub type PageCount = Int where 2 <= it <= max_pages and it % 2 == 0  // A leaf has two sides.
pub type Columns = Int where 1 <= it <= max_columns
pub type Height = Int where 1 <= it <= max_height

// The size of a page or an ad.
pub data Extent { width: Columns, height: Height }

pub Extent is Json, Bytes

pub Extent is Shown {
  fn text(self) -> Text { "{@width}x{@height}" }
}

pub fn Extent.area(self) -> Int { @width * @height }

pub const broadsheet = Extent { width: 6, height: 520 }

pub data Plan { page_count: PageCount, page: Extent = broadsheet }

pub fn Plan.pages(self) -> List<PageNumber> {
  List.filled_by(@page_count, index => PageNumber(index + 1))
}
