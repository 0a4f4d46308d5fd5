// Moves the ads that give way in `stack`, until none of them keeps a promised ad out.
import ../layouts { Layout, is_layout_of }
import ../placements { Placement, on_spread }
import ../plans { PageNumber }
import ../preferences { Preference, is_gain }
import ../stacker
import ./room_search { Arrival }
import ./stack_rules { kept_off, puts_promises_first, staying }

pub fn honor_promises(take layout: Layout, pins: [Placement]) -> Layout {
  claim is_layout_of(result, old layout.bookings, old layout.plan)
  claim result.placed == old layout.placed or is_gain(old layout, result)
  claim puts_promises_first(result, pins)

  preference = Preference {}
  loop {
    pages = stacker.pages_by_preference(layout, :spread)
      .filter(page => not kept_off(layout, page, pins).is_empty())
    if pages.is_empty() { return layout }

    var next = copy layout
    for page in pages { admit(edit next, page, pins) }

    // The ads that came off get any other openings, and may make a level base there.
    filled = stacker.complete(next, preference)
    if not preference.prefers(filled, layout) { panic("each round keeps another promise") }
    layout = filled
  }
}

// Puts on this page the promised ads that are kept off it, from the largest, while there are any.
fn admit(edit layout: Layout, page: PageNumber, pins: [Placement]) {
  loop {
    waiting = kept_off(layout, page, pins)
    ad = waiting.max_by(other => other.size.area()) else return
    peers = Set.of(staying(layout, page, pins))
    arrival = Arrival { plan: layout.plan, ad, peers, anchored: peers }
    arranged = arrival.make_room(page, on_spread(layout.placed, page))
      else panic("it has an opening among them")
    layout.replace_spread(page, arranged)
  }
}
