// Whether an ad would have an opening if some others came off, and the rest stayed in their spots.
import ./layouts { Layout }
import ./placements { Ad, Placement, ad_area, stack_height }
import ./plans { PageNumber }

// `blank` has no ads, and `staying` is all that would be left on the page's spread.
pub fn has_opening_among(blank: Layout, ad: Ad, page: PageNumber, staying: [Placement]) -> Bool {
  plan = blank.plan
  if not could_take(blank, ad, page) { return false }
  if not plan.leaves_news_room(page, ad_area(staying, page) + ad.size.area()) { return false }

  skyline = List.filled_by(plan.page.width, index => stack_height(staying, page, index + 1))
  blank.has_landing(page, skyline, ad.size)
    and not staying.any(one => plan.are_rivals(ad.advertiser, one.ad.advertiser))
}

// Whether it's a draft page that suits the ad's promise, size and color. `blank` has no ads.
pub fn could_take(blank: Layout, ad: Ad, page: PageNumber) -> Bool {
  not blank.plan.is_released(page) and blank.page_obstacle(ad, page) is none
}
