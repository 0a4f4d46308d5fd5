// Which parts of a page its ads cover. These are for claims to use. They call none of the code, so
// a slip there would show.
import ./layouts { Layout }
import ./placements { Placement }

pub spec fn prints_at(one: Placement, page: Int, column: Int, level: Int) -> Bool {
  page == one.spot.page
    and 0 <= column - one.spot.column < one.ad.size.width
    and 0 <= level - one.spot.bottom < one.ad.size.height
}

pub spec fn is_top_of_column(layout: Layout, page: Int, column: Int, height: Int) -> Bool {
  (height == 0 or any one in layout.placed { prints_at(one, page, column, height - 1) })
    and every one in layout.placed {
      if prints_at(one, page, column, one.spot.bottom) {
        one.spot.bottom + one.ad.size.height <= height
      }
    }
}

pub spec fn area_sold(layout: Layout, page: Int) -> Int {
  layout.placed.sum(one => if one.spot.page == page {
    one.ad.size.width * one.ad.size.height
  } else {
    0
  })
}
