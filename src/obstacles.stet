// What can keep an ad out of a place.
import ./names { Name }

pub type Obstacle =
  | not_promised
  | too_big
  | no_color
  | rival(advertiser: Name)
  | past_edge
  | uneven
  | too_high

pub fn Obstacle.message(self) -> Text {
  match self {
    :not_promised => "not its promised position"
    :too_big => "larger than the page"
    :no_color => "no color"
    :rival(advertiser) => "rival {advertiser} is on the spread"
    :past_edge => "would run off the side"
    :uneven => "nothing level to rest on"
    :too_high => "not enough height left"
  }
}
