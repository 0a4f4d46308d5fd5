// What can keep an ad out of a place.

pub type Obstacle = not_promised | too_big | past_edge | uneven | too_high

pub fn Obstacle.message(self) -> Text {
  match self {
    :not_promised => "not its promised position"
    :too_big => "larger than the page"
    :past_edge => "would run off the side"
    :uneven => "nothing level to rest on"
    :too_high => "not enough height left"
  }
}
