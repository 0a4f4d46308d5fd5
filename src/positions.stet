// The ways to name some of an edition's pages. Page 1 is the front, and even pages are on the left.
import ./plans { PageCount, PageNumber }

pub type Position =
  | anywhere
  | left
  | right
  | front
  | back
  | pages(first: PageNumber, last: PageNumber)

pub fn Position.includes(self, page: PageNumber, page_count: PageCount) -> Bool {
  claim result == names_page(self, page, page_count)

  page <= page_count and match self {
    :anywhere => true
    :left => is_left(page)
    :right => not is_left(page)
    :front => page == 1
    :back => page == page_count
    :pages(first, last) => first <= page <= last
  }
}

// What a position means, for claims to use. It calls none of the code, so a slip there would show.
pub spec fn names_page(position: Position, page: Int, page_count: Int) -> Bool {
  match position {
    :anywhere => 1 <= page <= page_count
    :left => 2 <= page <= page_count and (page_count - page) % 2 == 0
    :right => 1 <= page < page_count and (page_count - page) % 2 == 1
    :front => page == 1
    :back => page == page_count
    :pages(first, last) => first <= page <= min(last, page_count)
  }
}

pub fn Position.word(self) -> Text {
  match self {
    :anywhere => "any"
    :left => "left"
    :right => "right"
    :front => "front"
    :back => "back"
    :pages(first, last) => if first == last { "{first}" } else { "{first}-{last}" }
  }
}

pub fn is_left(page: PageNumber) -> Bool { page % 2 == 0 }

// Whether a reader sees both pages at once, which includes their being the same page.
pub fn are_open_together(a: PageNumber, b: PageNumber) -> Bool {
  claim result == (a == b or (is_left(a) and b == a + 1) or (is_left(b) and a == b + 1))

  a / 2 == b / 2
}
