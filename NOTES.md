# Notes
README.md explains the words used here, and gives the main rules of each command.

## Rules that must always hold
1. No ad overlaps another, or runs off its page.
2. Every ad rests along its whole width on the page bottom or on other ads.
3. An ad lands only where it was promised, and a color ad only on a color page.
4. Declared rivals share neither a page nor a spread (2 and 3, 4 and 5, and so on).
5. Every page keeps its share for the news, which is 40% at first. A page that keeps any news never has a strip under 50 mm above an ad, even if another ad would fill that strip.
6. Every booking is placed exactly once, or listed with what blocked it.
7. A new page count is never accepted before I've been shown every ad that it displaces, and nothing else moves an ad that I've pinned.
8. A trial never drops an ad that would have an opening on a draft page once the ads of lower rank that may give way did so.
9. Editions and trials that an older build saved still open unchanged.
10. Until I recall a released page, it exists and has exactly the ads that it was released with, each in the same spot.
11. The depths in `dummy` are exactly the room that the ads leave.
12. A correction alters no other booking, and nothing about this booking but its advertiser.

## Other rules that a designer would notice

### Connections and limits
- Anyone who connects may change any edition, or delete it for good, even if it has released pages. Everything but a connection's open edition, open page and last trial list is saved and shared.
- A connection is closed if it begins with an unknown command, sends a line over 1,024 bytes, or is silent for an hour.
- Names ignore case, and have up to 40 characters from `a-z 0-9 - _ . & '`. A page count is even.
- The quotas are 1,000 editions, each with up to 128 pages of 16x1000, 1,000 ads, 5,000 pairs of rivals and 256 news settings.
- Opening an edition leaves page mode. If the page that's open is past the last one, `prev` opens the last page, which during a trial is the trial's. `next` and `pin` fail there.

### Bookings and settings
- An ad that can't fit is still booked, and listed as blocked. A new booking waits for `stack`, `pin`, `swap` or a trial.
- A blocked ad gets one reason for each page that it was promised, the first of these that applies: too large, no color, no room beside the news (or no room at all, if none is kept for news), a rival, nothing level to rest on, no level place with the height, a strip of news that's too shallow, and released to the news desk.
- `color` replaces the earlier color pages. Where two `news` settings cover a page, the later wins. `back` follows the page count, and a page number doesn't.
- `rivals` notes the pair even if a name has no booking in the edition, placed or not. For each such name, in the order typed, it adds `note: NAME has no bookings` just before `ok noted`. In `plan`, the pair's line ends with `(no bookings: NAME)` while that's so, or with both names in the line's order.
- A corrected ad has its new advertiser's rivals from then on. If one of them is on its spread, the refusal is like `error that would put sofas on a spread with rival zenith`. Giving the name that it already has is harmless.

### Moving ads
- The stacker prefers keeping more promised positions, and then selling more space. The front page is its last resort.
- Canceling an ad, or changing a setting, lets the ads that lose their support or now break a rule fall, shift or come off the page, and lists them.
- A pin or a swap that would knock a third ad off is refused, and so is any change that would move a pinned ad. Only a trial may move one, which then loses its pin.
- Swapping a placed ad with an unplaced one leaves the first unplaced. Two ads line up if the narrower is within the wider's columns, and if they can do that without moving another, it doesn't matter which is named first. Of two on one page, the higher takes the lower's level, and the lower may end up on it or beside it. Otherwise neighbors may fall or be pushed aside.
- `pin AD COLUMN` slides an ad at its present height. If that would move another ad or break a rule, those above it fall, and it's lowered into that column.

### Releases
- `release` and `recall` cover the pages that exist, even empty ones, and are refused if that's none. Repeating one is harmless. A release belongs to a page number, even if it was typed as `back`, so new pages are drafts. So are those that a build without releases saved.
- A command that would change a released page's ads is refused, and names one such page. That includes a `pages` that would remove the page, move its `back` ad, or take away the color or the room that a `back` setting gave its ads, and any earlier trial then stays. A change that disturbs none of its ads succeeds, even if it alters that page's color or news share.
- Of new rivals on a released page and a draft, the draft's ad comes off, and `rivals` is refused if that would move a pinned ad.

### Trials
- A trial holds off every other change to its edition's bookings, settings, releases and layout, and another `pages` replaces it. Page mode and `dummy` show the trial, while `list` and `plan` show the accepted layout.
- `accept` works only on a connection that has been shown the trial's current list. If the trial has since been replaced by one with any other layout, bookings, settings, releases or lost pins, it has to be shown again.
- Rank comes first. Otherwise a trial leaves ads where they are if it can, and a displaced ad comes before one that was unplaced, unless only the unplaced one has a promised position. If that would drop some, and stacking afresh drops fewer and does better overall, it stacks afresh.

### Giving way
- **In `stack`,** ranks aren't used. A promised ad is owed a draft page if it would have an opening once the ordinary ads came off it. Those that are under a promised ad stay, and so does all of the facing page.
- **In a trial,** one page is `front`, `back`, a page number or a range like `4-4`. A choice of pages is `left`, `right` or a longer range, however many of its pages exist. Ads give way only to one that the accepted layout has placed, and that has no opening. They do so whether they stood there or the trial put them there, and one that loses its pin counts as unpinned. Newly placed bookings are tried first, on every page, then the lower ranks alone, and then both together.
- **Those that don't give way in a trial** all stay on their pages, or nothing gives way there. They may fall or shift if they lose their support, and one that the trial has moved anyway may be put back around the ad. No other moves out of its way, so a narrow ad at the bottom of page 4, which it was promised, can leave a full-width `back` ad with no opening there. On the facing page, only the rivals, what rests on them and ads that the trial has moved anyway can move, and an ad of lower rank that then has no place gives way too.
- **In both,** only the ads in the way go. In a trial, the ad takes the emptiest page that it's owed, with the front last, and promised ads are the last to go. It's owed the page even if it only fits by resting on some that could give way, which then stay.
