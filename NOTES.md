# Notes

## Open questions for the owner
- **Should ordinary ads give way to a second back-page ad?** They don't have to. I judge "every ad on the page has a lower rank" by the page as the trial leaves it. So once a small `back` ad is on the new back page, a larger one can still be blocked by the ordinary ads there.

## Rules that must always hold
1. No ad overlaps another, or runs off its page.
2. Every ad rests along its whole width on the page bottom or on other ads.
3. An ad lands only where it was promised, and a color ad only on a color page.
4. Declared rivals share neither a page nor a spread (2 and 3, 4 and 5, and so on).
5. Every page keeps its share for the news, which is 40% at first. A page that keeps any news never has a strip under 50 mm above an ad.
6. Every booking is placed exactly once, or listed with what blocked it.
7. A new page count is never accepted before I've been shown every ad that it displaces, and nothing else moves an ad that I've pinned.
8. A trial never drops an ad while a page that could take it holds only unpinned ads of lower rank.
9. Editions and trials that an older build saved still open unchanged.

## Other rules that a designer would notice
- There's no sign-in. Anyone who connects may change any edition, or delete it for good.
- Names ignore case, and have up to 40 characters from `a-z 0-9 - _ . & '`. A page count is even.
- The quotas are 1,000 editions, each with up to 128 pages of 16x1000, 1,000 ads, 5,000 pairs of rivals and 256 news settings.
- An ad that can't fit is still booked, and listed as blocked. A new booking waits for `stack`, `pin`, `swap` or a trial.
- A blocked ad gets one reason for each page that it was promised, the first of these that applies: too large, no color, no room beside the news (or no room at all, if none is kept for news), a rival, nothing level to rest on, no level place with the height, and a strip of news that's too shallow.
- When not everything fits, the stacker prefers keeping more promised positions, and then selling more space. The front page is its last resort.
- `stack` need not find every arrangement that fits, so it may leave out an ad that pinning by hand would fit.
- `color` replaces the earlier color pages. Where two `news` settings cover a page, the later wins. `back` follows the page count, and a page number doesn't.
- `rivals` notes the pair even if a name has no booking in the edition, placed or not. For each such name, in the order typed, it adds `note: NAME has no bookings` just before `ok noted`.
- In `plan`, a pair's line ends with `(no bookings: NAME)` while that's so, or with both names in the line's order.
- The 50 mm rule doesn't apply on a page whose news share is 0. Elsewhere it holds even if another ad would fill the strip. If a page's share rises from 0, an ad that now breaks the rule is treated as with any other change of setting or page count.
- Canceling an ad, or changing a setting, lets the ads above fall, shift or come off the page, and lists them. A pin or a swap that would knock a third ad off is refused.
- A change that would move a pinned ad is refused. Only a trial may move one, which then loses its pin.
- Swapping a placed ad with an unplaced one leaves the first unplaced. A swap pushes a neighbor aside only if it can't be made around it.
- In a trial, one page (`front`, `back`, a page number or a range like `4-4`) outranks a choice of pages (`left`, `right` or a longer range, however many of its pages exist), which outranks `any`. That comes before a trial's other preferences. `stack` doesn't use these ranks.
- A page could take an ad if it's promised to it and would have room when empty, given size, color, the news share, the 50 mm rule and any rival on the facing page. An ad that loses its pin in the trial counts as unpinned.
- Ads give way only to an ad that the accepted layout has placed, and that has no opening. It takes the emptiest page that it's owed, with the front last. There, promised ads are the last to go, and the others stay if they fit. Those that go get other openings where there are any, and are listed like any displaced ad.
- Otherwise a trial leaves ads where they are if it can. If that would drop some, and stacking afresh drops fewer and does better overall, it stacks afresh.
- In a trial, a displaced ad comes before one that was unplaced, unless only the unplaced one has a promised position.
- A trial is saved and shared, and holds off other changes to the layout. Another `pages` replaces it. Page mode shows the trial, while `list` and `plan` show the accepted layout.
- If the page that's open is past the last one, `prev` opens the last page, which during a trial is the trial's. `next` and `pin` fail there.
- `accept` works only on a connection that has been shown the trial's current list. If the trial has since been replaced by one with any other layout, bookings, settings or lost pins, it has to be shown again.
- A connection is closed if it begins with an unknown command, sends a line over 1,024 bytes, or is silent for an hour.
