// Whether an ad fits a page, going by the plan and at most a skyline. A skyline is how high the ads
// reach in each of a page's columns, from the left.
import ./obstacles { Obstacle }
import ./placements { Ad, Level, Spot }
import ./plans { Columns, Extent, PageNumber, Plan, share_set_by }
import ./reasons { rules_out_columns }

// What keeps an ad off this page because of its promise, its size or its color.
pub fn mismatch(plan: Plan, ad: Ad, page: PageNumber) -> Obstacle? {
  if page > plan.page_count { return :no_such_page }
  if not ad.promise.includes(page, plan.page_count) { return :not_promised }
  if ad.size.width > plan.page.width or ad.size.height > plan.page.height { return :too_big }
  if ad.is_color and not plan.has_color(page) { return :no_color }
  none
}

// Every spot where an ad of this size would come to rest. If there's none, this fails with the
// reason, taken from the column where the ad came nearest to fitting.
pub fn landings(plan: Plan, page: PageNumber, skyline: [Size], size: Extent) -> List<Spot>
    fails Obstacle {
  require skyline.size == plan.page.width
  claim if fails obstacle { rules_out_columns(obstacle, skyline, size, plan, page) }
  claim if succeeds { fits_some_column(skyline, size, plan, page) }
  claim if succeeds {
    not result.is_empty() and every spot in result { spot.page == page }
  }

  var spots = List<Spot>(), nearest_miss = Obstacle.uneven
  for start in 0..skyline.size - size.width + 1 {
    invariant if spots.is_empty() {
      is_nearest_miss(nearest_miss, skyline, size, plan, page, start)
    }

    column = start + 1
    bottom = landing(plan, page, skyline, size, column) catch obstacle {
      if obstacle is not :uneven and nearest_miss is not :sliver { nearest_miss = obstacle }
      continue
    }

    spots.push(Spot { page, column, bottom })
  }

  if spots.is_empty() { fail nearest_miss }
  spots
}

// Whether an ad of this size could come to rest in some column, given the page's skyline.
pub fn has_landing(plan: Plan, page: PageNumber, skyline: [Size], size: Extent) -> Bool {
  claim if skyline.size == plan.page.width and fits_some_column(skyline, size, plan, page) {
    result
  }

  for column in 1..=plan.page.width - size.width + 1 {
    _ = landing(plan, page, skyline, size, column) catch _ { continue }
    return true
  }

  false
}

// The level at which an ad of this size would come to rest.
pub fn landing(
  plan: Plan,
  page: PageNumber,
  skyline: [Size],
  size: Extent,
  column: Columns,
) -> Level fails Obstacle {
  spec highest = plan.page.height - size.height
  claim if fails obstacle {
    match obstacle {
      :past_edge => column - 1 + size.width > skyline.size
      :uneven => not is_level(skyline, column - 1, size.width)
      :too_high => is_level(skyline, column - 1, size.width) and skyline[column - 1] > highest
      :sliver => is_level(skyline, column - 1, size.width)
        and is_sliver(plan, page, highest - skyline[column - 1])
      else => false
    }
  }

  claim if succeeds {
    column - 1 + size.width <= skyline.size and result + size.height <= plan.page.height
  }

  claim if succeeds {
    every index in column - 1..column - 1 + size.width { skyline[index] == result }
  }

  claim if succeeds { not is_sliver(plan, page, highest - result) }

  (start, end) = (column - 1, column - 1 + size.width)
  if end > skyline.size { fail Obstacle.past_edge }
  bottom = skyline[start]
  if any index in start..end { skyline[index] != bottom } { fail Obstacle.uneven }

  gap = plan.page.height - bottom - size.height
  if gap < 0 { fail Obstacle.too_high }
  if plan.is_too_shallow(page, gap) { fail Obstacle.sliver }
  bottom
}

// ## What it is to fit
// These are for claims to use. They call none of the code, so a slip there would show.

pub spec fn fits_some_column(skyline: [Size], size: Extent, plan: Plan, page: Int) -> Bool {
  any start in 0..skyline.size {
    gap = plan.page.height - skyline[start] - size.height
    is_level(skyline, start, size.width) and gap >= 0 and not is_sliver(plan, page, gap)
  }
}

// A gap is only too shallow for a story on a page that keeps some news.
pub spec fn is_sliver(plan: Plan, page: Int, gap: Int) -> Bool {
  0 < gap < 50 and share_set_by(plan.news, page, plan.page_count) > 0
}

pub spec fn is_level(skyline: [Size], start: Int, width: Int) -> Bool {
  0 <= start < start + width <= skyline.size
    and every index in start..start + width { skyline[index] == skyline[start] }
}

// Of the first `tried` columns, none came nearer to fitting, and some column bears this reason out.
spec fn is_nearest_miss(
  miss: Obstacle,
  skyline: [Size],
  size: Extent,
  plan: Plan,
  page: Int,
  tried: Int,
) -> Bool {
  highest = plan.page.height - size.height
  every start in 0..tried {
    if is_level(skyline, start, size.width) {
      gap = highest - skyline[start]
      miss is not :uneven and (gap < 0 or (miss is :sliver and is_sliver(plan, page, gap)))
    }
  }
    and (miss is :uneven or any start in 0..skyline.size {
      is_level(skyline, start, size.width)
        and (miss is :too_high
          or (miss is :sliver and is_sliver(plan, page, highest - skyline[start])))
    })
}
