// What's decided about an edition, apart from its ads. Heights are in millimeters.
import bytes { Bytes }
import json { Json }
import ./names { Name }
import ./positions { Position, names_page }
import ./refusals { Refusal }

pub const max_pages = 128
pub const max_columns = 16
pub const max_height = 1_000
const max_rivalries = 5_000
const max_news_rules = 256
const default_news_share = 40

// A gap above an ad that's shallower than this can't hold a headline and a few lines.
pub const min_story_height = 50

pub type PageNumber = Int where 1 <= it <= max_pages
pub type PageCount = Int where 2 <= it <= max_pages and it % 2 == 0  // A leaf has two sides.
pub type Columns = Int where 1 <= it <= max_columns
pub type Height = Int where 1 <= it <= max_height
pub type Percent = Int where 0 <= it <= 100

// The size of a page or an ad.
pub data Extent { width: Columns, height: Height }

pub Extent is Json, Bytes

pub Extent is Shown {
  fn text(self) -> Text { "{@width}x{@height}" }
}

pub fn Extent.area(self) -> Int { @width * @height }

pub const broadsheet = Extent { width: 6, height: 520 }

// These pages keep at least this share of their area for the news.
pub data NewsRule { position: Position, share: Percent }

pub data Plan {
  page_count: PageCount,
  page: Extent = broadsheet,
  color: List<Position> = [],  // These aren't page numbers, so that `back` follows the page count.
  rivals: Set<(Name, Name)> = Set(),
  news: List<NewsRule> = [],        // The last one that includes a page decides.
  released: List<PageNumber> = [],  // The news desk's pages, in order. The others are drafts.
}

pub fn Plan.pages(self) -> List<PageNumber> {
  List.filled_by(@page_count, index => PageNumber(index + 1))
}

pub fn Plan.pages_at(self, position: Position) -> List<PageNumber> {
  @pages().filter(page => position.includes(page, @page_count))
}

pub fn Plan.find_page(self, number: Int) -> PageNumber? {
  if 1 <= number <= @page_count { PageNumber(number) } else { none }
}

pub fn Plan.has_color(self, page: PageNumber) -> Bool {
  claim result == is_color_page(self, page)

  @color.any(position => position.includes(page, @page_count))
}

// ## Releases

pub fn Plan.is_released(self, page: PageNumber) -> Bool { @released.has(page) }

pub fn Plan.check_draft(self, page: PageNumber) {
  if @is_released(page) { fail Refusal.would_change_released(page) }
}

pub fn Plan.draft_pages(self) -> List<PageNumber> {
  @pages().filter(page => not @is_released(page))
}

// Releases or recalls the pages that the position covers.
pub fn Plan.set_released(edit self, position: Position, is_released: Bool) {
  claim if succeeds {
    differs_only_in_releases(old self, self, position, is_released)
  }

  prove every page in 1..=@page_count { @pages()[page - 1] == page }

  if @pages_at(position).is_empty() { fail Refusal.covers_no_page }
  @released = @pages().filter(page => if position.includes(page, @page_count) {
    is_released
  } else {
    @is_released(page)
  })
}

// ## Rivals

pub fn Plan.are_rivals(self, a: Name, b: Name) -> Bool {
  claim result == (a != b and is_declared(self, a, b))

  a != b and (@rivals.has((a, b)) or @rivals.has((b, a)))
}

pub fn Plan.declare_rivals(edit self, a: Name, b: Name) {
  claim if succeeds { @are_rivals(a, b) and @are_rivals(b, a) }
  claim differs_only_in_rivalry(old self, self, a, b)
  claim if a != b and old @rivals.size < max_rivalries { succeeds }

  if a == b { fail Refusal.named_twice(a) }
  if @are_rivals(a, b) { return }
  if @rivals.size >= max_rivalries { fail Refusal.over_quota(max_rivalries, "pairs of rivals") }
  @rivals.add((a, b))
}

pub fn Plan.end_rivalry(edit self, a: Name, b: Name) {
  claim if succeeds { not is_declared(self, a, b) }
  claim differs_only_in_rivalry(old self, self, a, b)
  claim succeeds == (old self).are_rivals(a, b)

  if not @are_rivals(a, b) { fail Refusal.not_rivals(a, b) }
  @rivals.retain(pair => pair != (a, b) and pair != (b, a))
}

// ## News

pub fn Plan.news_share(self, page: PageNumber) -> Percent {
  claim result == share_set_by(@news, page, @page_count)

  @news.last_where(rule => rule.position.includes(page, @page_count))?.share else default_news_share
}

pub fn Plan.leaves_news_room(self, page: PageNumber, ad_area: Int) -> Bool {
  claim result == (100 * (@page.area() - ad_area) >= @news_share(page) * @page.area())

  ad_area <= @page.area() * (100 - @news_share(page)) / 100
}

// Whether a gap above an ad would spoil the page's news. That can't happen if it keeps none.
pub fn Plan.is_too_shallow(self, page: PageNumber, gap: Int) -> Bool {
  0 < gap < min_story_height and @news_share(page) > 0
}

pub fn Plan.keep_for_news(edit self, rule: NewsRule) {
  claim if succeeds { differs_only_by_news_rule(old self, self, rule) }

  @news.retain(earlier => rule.position is not :anywhere and earlier.position != rule.position)
  if @news.size >= max_news_rules { fail Refusal.over_quota(max_news_rules, "news settings") }
  @news.push(rule)

  prove every count: PageCount {
    every page in 1..=count {
      if not names_page(rule.position, page, count) {
        share_set_by(@news, page, count) == share_set_by(old @news, page, count)
      }
    }
  } by {
    dropped_rules_named_other_pages(old @news, rule.position, page, count)
  }
}

proof fn dropped_rules_named_other_pages(
  rules: [NewsRule],
  position: Position,
  page: Int,
  count: Int,
) {
  spec kept = rules.filter(earlier => position is not :anywhere and earlier.position != position)
  claim if 1 <= page <= count and not names_page(position, page, count) {
    share_set_by(kept, page, count) == share_set_by(rules, page, count)
  }

  if not rules.is_empty() {
    dropped_rules_named_other_pages(rules[..rules.size - 1], position, page, count)
  }
}

// ## What the settings mean
// These are for claims to use. They call none of the code, so a slip there would show.

pub spec fn is_color_page(plan: Plan, page: Int) -> Bool {
  any position in plan.color { names_page(position, page, plan.page_count) }
}

pub spec fn is_declared(plan: Plan, a: Name, b: Name) -> Bool {
  any pair in plan.rivals { pair == (a, b) or pair == (b, a) }
}

// The latest rule that names a page gives its share for the news, and otherwise that's 40%.
pub spec fn share_set_by(rules: [NewsRule], page: Int, page_count: Int) -> Int {
  latest = rules.last() else return 40
  if names_page(latest.position, page, page_count) { return latest.share }
  share_set_by(rules[..rules.size - 1], page, page_count)
}

// Only the page count may differ.
pub spec fn has_same_settings(a: Plan, b: Plan) -> Bool {
  a == Plan { ..b, page_count: a.page_count }
}

pub spec fn differs_only_in_rivalry(before: Plan, after: Plan, a: Name, b: Name) -> Bool {
  identical(after, Plan { ..before, rivals: after.rivals }) and every pair: (Name, Name) {
    pair == (a, b) or pair == (b, a) or after.rivals.has(pair) == before.rivals.has(pair)
  }
}

// The rule's pages get its share and the others keep theirs, even if the page count changes later.
pub spec fn differs_only_by_news_rule(before: Plan, after: Plan, rule: NewsRule) -> Bool {
  identical(after, Plan { ..before, news: after.news }) and every count: PageCount {
    every page in 1..=count {
      share_set_by(after.news, page, count)
        == if names_page(rule.position, page, count) {
          rule.share
        } else {
          share_set_by(before.news, page, count)
        }
    }
  }
}

// The position's pages are released or recalled, and the others stay as they were.
pub spec fn differs_only_in_releases(
  before: Plan,
  after: Plan,
  position: Position,
  is_released: Bool,
) -> Bool {
  identical(after, Plan { ..before, released: after.released }) and every page: PageNumber {
    after.released.has(page)
      == if names_page(position, page, before.page_count) {
        is_released
      } else {
        page <= before.page_count and before.released.has(page)
      }
  }
}
