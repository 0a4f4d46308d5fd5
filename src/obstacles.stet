// What can keep an ad out of a place.
import ./names { Name }
import ./plans { Percent, min_story_height }

pub type Obstacle =
  | no_such_page
  | not_promised
  | too_big
  | no_color
  | rival(advertiser: Name)
  | crowds_news(share: Percent)
  | page_full
  | past_edge
  | uneven
  | too_high
  | sliver
  | released

pub fn Obstacle.message(self) -> Text {
  match self {
    :no_such_page => "the edition has no such page"
    :not_promised => "not its promised position"
    :too_big => "larger than the page"
    :no_color => "no color"
    :rival(advertiser) => "rival {advertiser} is on the spread"
    :crowds_news(share) => "would leave under {share}% for news"
    :page_full => "not enough room left on the page"
    :past_edge => "would run off the side"
    :uneven => "nothing level to rest on"
    :too_high => "not enough height left"
    :sliver => "would leave a strip of news under {min_story_height} mm deep"
    :released => "released to the news desk"
  }
}
