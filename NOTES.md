# Notes

## Rules that must always hold
1. No ad overlaps another, or runs off its page.
2. Every ad rests along its whole width on the page bottom or on other ads.
3. An ad lands only where it was promised, and a color ad only on a color page.
4. Declared rivals share neither a page nor a spread (2 and 3, 4 and 5, and so on).
5. Every page keeps its share for the news, which is 40% at first. A page that keeps any news never has a strip under 50 mm above an ad.
6. Every booking is placed exactly once, or listed with what blocked it.
7. A new page count is never accepted before I've been shown every ad that it displaces, and nothing else moves an ad that I've pinned.
8. A trial never drops an ad that would have an opening on a draft page once the ads of lower rank that may give way did so.
9. Editions and trials that an older build saved still open unchanged.
10. Until I recall a released page, it exists and has exactly the ads that it was released with, each in the same spot.
11. The depths in `dummy` are exactly the room that the ads leave.
12. A correction alters no other booking, and nothing about this booking but its advertiser.

## Other rules that a designer would notice
- There's no sign-in. Anyone who connects may change any edition, or delete it for good, even if it has released pages.
- Names ignore case, and have up to 40 characters from `a-z 0-9 - _ . & '`. A page count is even.
- The quotas are 1,000 editions, each with up to 128 pages of 16x1000, 1,000 ads, 5,000 pairs of rivals and 256 news settings.
- An ad that can't fit is still booked, and listed as blocked. A new booking waits for `stack`, `pin`, `swap` or a trial.
- A blocked ad gets one reason for each page that it was promised, the first of these that applies: too large, no color, no room beside the news (or no room at all, if none is kept for news), a rival, nothing level to rest on, no level place with the height, a strip of news that's too shallow, and released to the news desk. So the last is given only where the ad would otherwise have an opening.
- When not everything fits, the stacker prefers keeping more promised positions, and then selling more space. The front page is its last resort.
- `stack` never leaves out a promised ad that would have an opening on a draft page if the ads with no promise came off it. Those stay if they're pinned, or under a pinned or promised ad, and so does all of the facing page. Only the ones in the way go, and they get other openings where there are any.
- `stack` need not find every arrangement that fits, so it may leave out an ad that pinning by hand would fit.
- `color` replaces the earlier color pages. Where two `news` settings cover a page, the later wins. `back` follows the page count, and a page number doesn't.
- `rivals` notes the pair even if a name has no booking in the edition, placed or not. For each such name, in the order typed, it adds `note: NAME has no bookings` just before `ok noted`.
- In `plan`, a pair's line ends with `(no bookings: NAME)` while that's so, or with both names in the line's order.
- `advertiser` corrects one booking, which keeps its place in `list`, its spot and any pin, even on a released page. An unplaced ad stays unplaced. Giving the name that it already has is harmless. Like other changes, it's refused during a trial, and redraws the open page in page mode.
- A correction changes no pair of rivals, so the ad has its new advertiser's rivals from then on. If it's placed, and another ad on its spread belongs to one of them, the reply is like `error that would put sofas on a spread with rival zenith`.
- The 50 mm rule doesn't apply on a page whose news share is 0. Elsewhere it holds even if another ad would fill the strip. If a page's share rises from 0, an ad that now breaks the rule is treated as with any other change of setting or page count.
- Canceling an ad, or changing a setting, lets the ads above fall, shift or come off the page, and lists them. A pin or a swap that would knock a third ad off is refused.
- A change that would move a pinned ad is refused. Only a trial may move one, which then loses its pin.
- A release belongs to a page number, even if it was typed as `back`. It's saved and shared. New pages, and those that an older build saved, are drafts.
- `release` and `recall` cover the pages that exist, even empty ones, and are refused if that's none. They move no ad and change no pin, and repeating one is harmless. Like other changes, they're refused during a trial, and redraw the open page in page mode.
- A `cancel`, `pin`, `swap`, `color`, `news` or `rivals` that would change a released page's ads is refused, and names one such page. A setting that disturbs none of them succeeds, even if it changes that page's color or news share.
- A released page's ads keep their rivals off the facing page. Of new rivals on a released page and a draft, the draft's ad comes off, and `rivals` is refused if that would move a pinned ad.
- `stack` and trials work around released pages, and no rank entitles an ad to one. `pages` is refused if it would remove one or disturb its ads, as it would a `back` ad, or one that needs the color or the room that a `back` setting gives. Any earlier trial then stays.
- Swapping a placed ad with an unplaced one leaves the first unplaced. If the two can change places, each lined up with the other's old columns (the narrower within the wider's), while every other ad stays in its spot, only those two move, whichever is named first. Of two on one page, the higher takes the lower's level, and the lower may end up on it or beside it. Otherwise neighbors may fall or be pushed aside.
- `pin AD COLUMN` slides an ad along its page at its present height, if every other ad can stay in its spot and no rule is broken. Otherwise those above it fall, and it's lowered into that column.
- In a trial, one page (`front`, `back`, a page number or a range like `4-4`) outranks a choice of pages (`left`, `right` or a longer range, however many of its pages exist), which outranks `any`. That comes before a trial's other preferences. `stack` doesn't use these ranks.
- The ads that may give way to another are those of lower rank on the page, and its rivals of lower rank on the facing page, whether they stood there or the trial put them there. An ad that keeps its pin never does, nor one under it, nor one on a released page. One that loses its pin in the trial counts as unpinned.
- An ad is owed a draft page if it has an opening once they give way, and those of equal or higher rank all stay on their pages. Those may fall or shift if they lose their support, and one that the trial has moved anyway may be put back around the ad. It's also owed the page if it only fits by resting on some of those that could give way, which then stay.
- On the facing page, only the rivals and what rests on them move, apart from ads that the trial has moved anyway. An ad of lower rank that then has no place there gives way too. If one of equal or higher rank would have none, the rivals stay.
- An ad of equal or higher rank needn't move out of a dropped ad's way. So a narrow ad at the bottom of page 4, which it was promised, can leave a full-width `back` ad with no opening there. The ordinary ads then stay.
- Ads give way only to an ad that the accepted layout has placed, and that has no opening. It takes the emptiest page that it's owed, with the front last. There, promised ads are the last to go, and the others stay if they fit. Those that go get other openings where there are any, and are listed like any displaced ad.
- Otherwise a trial leaves ads where they are if it can. If that would drop some, and stacking afresh drops fewer and does better overall, it stacks afresh.
- In a trial, a displaced ad comes before one that was unplaced, unless only the unplaced one has a promised position. Newly placed bookings of a dropped ad's rank or lower give way to it as lower ranks do, and get any openings that remain. That's tried on every page first, then the lower ranks alone, and then both together.
- A trial is saved and shared, and holds off other changes to the layout. Another `pages` replaces it. Page mode and `dummy` show the trial, while `list` and `plan` show the accepted layout.
- If the page that's open is past the last one, `prev` opens the last page, which during a trial is the trial's. `next` and `pin` fail there.
- `accept` works only on a connection that has been shown the trial's current list. If the trial has since been replaced by one with any other layout, bookings, settings, releases or lost pins, it has to be shown again.
- A connection is closed if it begins with an unknown command, sends a line over 1,024 bytes, or is silent for an hour.
