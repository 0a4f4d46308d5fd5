// Random bookings, for tests of which ads get in when there isn't room for all.
import random
import ./desk as desks { Desk, desk_after }

pub const promised_positions: List<Text> = ["left", "right", "back", "2-3"]

// Color and spreads are scarce in this paper, as well as space.
pub fn crowded_paper(page_count: Int) -> Desk {
  desk_after("new friday {page_count}; color 3 back; rivals firm0 firm1")
}

// Returns a `book` command for each ad, with one of these positions.
pub fn random_bookings(
  edit rng: random.Rng,
  prefix: Str,
  count: Size,
  positions: [Text],
) -> List<Text> {
  List.filled_by(count, number => {
    size = "{1 + rng.below(6)}x{50 + 50 * rng.below(6)}"
    position = positions[rng.below(positions.size)]
    color = if rng.below(4) == 0 { "color" } else { "" }
    "book {prefix}{number} firm{rng.below(8)} {size} {position} {color}"
  })
}
