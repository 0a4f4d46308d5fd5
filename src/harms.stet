// Proofs of the harm that a layout's rules prevent. They're worded without the helpers that the
// code uses, so a slip in one of those would show.
import ./coverage { area_sold, prints_at }
import ./layouts { Layout }
import ./placements { Placement }
import ./plans { PageNumber, is_color_page, share_set_by }
import ./positions { names_page }

pub proof fn no_space_is_sold_twice(layout: Layout, page: Int, column: Int, level: Int) {
  claim every i, a in layout.placed {
    every j, b in layout.placed {
      if prints_at(a, page, column, level) and prints_at(b, page, column, level) { i == j }
    }
  }
}

pub proof fn no_ad_is_cut_off(layout: Layout, page: Int, column: Int, level: Int) {
  claim every one in layout.placed {
    if prints_at(one, page, column, level) {
      1 <= page <= layout.plan.page_count
        and 1 <= column <= layout.plan.page.width
        and 0 <= level < layout.plan.page.height
    }
  }
}

pub proof fn no_news_is_trapped_under_an_ad(layout: Layout, page: Int, column: Int, level: Int) {
  claim every one in layout.placed {
    if prints_at(one, page, column, level) and level > 0 {
      any under in layout.placed { prints_at(under, page, column, level - 1) }
    }
  } by {
    // Just below is either more of this ad, or the one that holds it up in this column.
    if prints_at(one, page, column, level) and level > 0 {
      if level > one.spot.bottom {
        prove prints_at(one, page, column, level - 1)
      } else {
        has_support_in(one, layout.placed, column)
      }
    }
  }
}

proof fn has_support_in(one: Placement, others: [Placement], column: Int) {
  require one.is_resting(others) and one.spot.bottom > 0
  require one.spot.column <= column < one.spot.column + one.ad.size.width
  claim any under in others { prints_at(under, one.spot.page, column, one.spot.bottom - 1) }
}

// A story that's cut to a column's depth hits no ad, and there's no other room in that column.
pub proof fn depth_is_exactly_the_room(layout: Layout, page: PageNumber, column: Int, level: Int) {
  require 1 <= column <= layout.plan.page.width and 0 <= level < layout.plan.page.height
  claim is_sold(layout, page, column, level)
    == (level < layout.plan.page.height - layout.depths(page)[column - 1])

  all_below_is_sold(
    layout,
    page,
    column,
    layout.plan.page.height - layout.depths(page)[column - 1] - 1,
    level,
  )
}

spec fn is_sold(layout: Layout, page: Int, column: Int, level: Int) -> Bool {
  any one in layout.placed { prints_at(one, page, column, level) }
}

proof fn all_below_is_sold(layout: Layout, page: Int, column: Int, high: Int, low: Int) {
  claim if 0 <= low <= high and is_sold(layout, page, column, high) {
    is_sold(layout, page, column, low)
  }

  if 0 <= low < high {
    no_news_is_trapped_under_an_ad(layout, page, column, high)
    all_below_is_sold(layout, page, column, high - 1, low)
  }
}

pub proof fn no_reader_sees_two_rivals(layout: Layout, left_page: Int) {
  require left_page % 2 == 0
  claim every a in layout.placed {
    every b in layout.placed {
      if 0 <= a.spot.page - left_page <= 1 and 0 <= b.spot.page - left_page <= 1 {
        a.ad.advertiser == b.ad.advertiser
          or not layout.plan.rivals.has((a.ad.advertiser, b.ad.advertiser))
      }
    }
  }
}

pub proof fn no_promise_is_broken(layout: Layout) {
  claim every one in layout.placed {
    names_page(one.ad.promise, one.spot.page, layout.plan.page_count)
  }
}

pub proof fn no_color_ad_prints_in_gray(layout: Layout) {
  claim every one in layout.placed {
    if one.ad.is_color { is_color_page(layout.plan, one.spot.page) }
  }
}

pub proof fn no_page_is_short_of_news(layout: Layout, page: PageNumber) {
  spec plan = layout.plan
  spec whole = plan.page.width * plan.page.height
  claim 100 * (whole - area_sold(layout, page))
    >= share_set_by(plan.news, page, plan.page_count) * whole
}

pub proof fn no_strip_is_too_shallow_for_a_story(layout: Layout) {
  claim every one in layout.placed {
    if share_set_by(layout.plan.news, one.spot.page, layout.plan.page_count) > 0 {
      layout.plan.page.height - one.spot.bottom - one.ad.size.height is not 1..=49
    }
  }
}
