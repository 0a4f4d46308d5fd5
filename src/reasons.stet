// When each reason for blocking an ad is true. These are for claims to use. They call none of the
// code, so a slip there would show.
import ./coverage { area_sold }
import ./fits { is_level, is_sliver }
import ./layouts { Layout }
import ./obstacles { Obstacle }
import ./placements { Ad }
import ./plans { Extent, PageNumber, Plan, is_color_page, is_declared, share_set_by }
import ./positions { names_page }

pub spec fn rules_out_page(obstacle: Obstacle, layout: Layout, ad: Ad, page: PageNumber) -> Bool {
  plan = layout.plan
  whole = plan.page.width * plan.page.height
  left_over = whole - area_sold(layout, page) - ad.size.width * ad.size.height
  match obstacle {
    :no_such_page => page > plan.page_count
    :not_promised => page <= plan.page_count and not names_page(ad.promise, page, plan.page_count)
    :too_big => ad.size.width > plan.page.width or ad.size.height > plan.page.height
    :no_color => ad.is_color and not is_color_page(plan, page)
    :rival(advertiser) => is_declared(plan, ad.advertiser, advertiser)
      and any one in layout.placed {
        one.ad.advertiser == advertiser and one.spot.page / 2 == page / 2
      }
    :crowds_news(share) => share > 0
      and share == share_set_by(plan.news, page, plan.page_count)
      and 100 * left_over < share * whole
    :page_full => left_over < 0
    :released => plan.released.has(page)
    :past_edge | :uneven | :too_high | :sliver => false
  }
}

// Wherever the ad would be level, it fails for that reason or a plainer one.
pub spec fn rules_out_columns(
  obstacle: Obstacle,
  skyline: [Size],
  size: Extent,
  plan: Plan,
  page: Int,
) -> Bool {
  height = plan.page.height
  every start in 0..skyline.size {
    if is_level(skyline, start, size.width) {
      gap = height - skyline[start] - size.height
      obstacle is :too_high | :sliver
        and (gap < 0 or (obstacle is :sliver and is_sliver(plan, page, gap)))
    }
  }
    and match obstacle {
      :uneven => true
      :too_high => any start in 0..skyline.size { is_level(skyline, start, size.width) }
      :sliver => any start in 0..skyline.size {
        is_level(skyline, start, size.width)
          and is_sliver(plan, page, height - skyline[start] - size.height)
      }
      else => false
    }
}
