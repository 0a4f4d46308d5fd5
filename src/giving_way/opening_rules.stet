// Decides whether an ad would have an opening if some others came off, and the rest stayed in their
// spots.
import ../fits { fits_some_column, has_landing, mismatch }
import ../placements { Ad, Placement, ad_area, stack_height }
import ../plans { PageNumber, Plan, is_color_page, is_declared, share_set_by }
import ../positions { names_page }

// `staying` is all that would be left on the page's spread.
pub fn has_opening_among(plan: Plan, ad: Ad, page: PageNumber, staying: [Placement]) -> Bool {
  claim if has_room_among(plan, ad, page, staying) { result }

  if not could_take(plan, ad, page) { return false }
  if not plan.leaves_news_room(page, ad_area(staying, page) + ad.size.area()) { return false }

  skyline = List.filled_by(plan.page.width, index => stack_height(staying, page, index + 1))
  prove every column in 1..=plan.page.width {
    every level: Int {
      if level >= 0 and is_filled_to(staying, page, column, level) { skyline[column - 1] == level }
    }
  }

  prove if has_room_among(plan, ad, page, staying) {
    fits_some_column(skyline, ad.size, plan, page)
  }

  has_landing(plan, page, skyline, ad.size)
    and not staying.any(one => plan.are_rivals(ad.advertiser, one.ad.advertiser))
}

// Whether it's a draft page that suits the ad's promise, size and color, and can spare its area.
pub fn could_take(plan: Plan, ad: Ad, page: PageNumber) -> Bool {
  not plan.is_released(page)
    and mismatch(plan, ad, page) is none
    and plan.leaves_news_room(page, ad.size.area())
}

// ## What an opening is
// These are for claims to use. They call none of the code, so a slip there would show.

pub spec fn has_room_among(plan: Plan, ad: Ad, page: Int, others: [Placement]) -> Bool {
  whole = plan.page.width * plan.page.height
  share = share_set_by(plan.news, page, plan.page_count)
  sold = others.sum(one => if one.spot.page == page {
    one.ad.size.width * one.ad.size.height
  } else {
    0
  })

  every released in plan.released { released != page }
    and names_page(ad.promise, page, plan.page_count)
    and (not ad.is_color or is_color_page(plan, page))
    and every one in others {
      one.ad.advertiser == ad.advertiser or not is_declared(plan, ad.advertiser, one.ad.advertiser)
    }
    and 100 * (whole - sold - ad.size.width * ad.size.height) >= share * whole
    and any first in 1..=plan.page.width - ad.size.width + 1 {
      any bottom in 0..=plan.page.height - ad.size.height {
        (share == 0 or plan.page.height - bottom - ad.size.height is not 1..=49)
          and every column in first..first + ad.size.width {
            is_filled_to(others, page, column, bottom)
          }
      }
    }
}

spec fn is_filled_to(others: [Placement], page: Int, column: Int, level: Int) -> Bool {
  every one in others {
    if is_in_column(one, page, column) { one.spot.bottom + one.ad.size.height <= level }
  }
    and (level == 0 or any one in others {
      is_in_column(one, page, column) and one.spot.bottom + one.ad.size.height == level
    })
}

spec fn is_in_column(one: Placement, page: Int, column: Int) -> Bool {
  one.spot.page == page and 0 <= column - one.spot.column < one.ad.size.width
}
