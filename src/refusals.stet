// Why a command was refused. A refused command changes nothing.
import ./names { Name }
import ./obstacles { Obstacle }

pub type Refusal =
  | unknown_command
  | usage(form: Text)
  | bad_value(expected: Text)
  | over_quota(limit: Int, what: Text)
  | no_open_edition
  | no_such_edition(Name)
  | edition_exists(Name)
  | no_such_ad(Name)
  | ad_exists(Name)
  | named_twice(Name)
  | not_rivals(Name, Name)
  | no_such_page(Int)
  | covers_no_page
  | not_in_page_mode
  | blocked(Name, Obstacle)
  | would_drop(Name)
  | would_meet_rival(name: Name, rival: Name)
  | would_move_pin(Name)
  | would_change_released(page: Int)
  | not_pinned(Name)
  | neither_placed
  | same_page_count
  | trial_in_progress
  | no_trial
  | trial_not_shown

pub fn Refusal.message(self) -> Text {
  match self {
    :unknown_command => "unknown command; try help"
    :usage(form) => "usage: {form}"
    :bad_value(expected) => "expected {expected}"
    :over_quota(limit, what) => "there can't be more than {limit} {what}"
    :no_open_edition => "open an edition first"
    :no_such_edition(name) => "there's no edition {name}"
    :edition_exists(name) => "there's already an edition {name}"
    :no_such_ad(name) => "there's no ad {name}"
    :ad_exists(name) => "there's already an ad {name}"
    :named_twice(name) => "you named {name} twice"
    :not_rivals(a, b) => "{a} and {b} aren't rivals"
    :no_such_page(number) => "there's no page {number}"
    :covers_no_page => "the edition has no such page"
    :not_in_page_mode => "that needs page mode; try page 1"
    :blocked(name, obstacle) => "{name} can't go there: {obstacle.message()}"
    :would_drop(name) => "that would leave {name} with no place on its page"
    :would_meet_rival(name, rival) => "that would put {name} on a spread with rival {rival}"
    :would_move_pin(name) => "that would move {name}, which is pinned"
    :would_change_released(page) => "that would change page {page}, which is released"
    :not_pinned(name) => "{name} isn't pinned"
    :neither_placed => "neither ad is placed"
    :same_page_count => "the edition already has that many pages"
    :trial_in_progress => "there's a trial layout; accept or discard it first"
    :no_trial => "there's no trial layout"
    :trial_not_shown => "you haven't seen what this trial displaces; type trial"
  }
}
