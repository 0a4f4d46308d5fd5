# Reviews

## 2027-01-08, at 767d7e6
There are three bugs, all in which ad gets left out. Each time the ad is listed as blocked, so
nothing is lost silently. Below, `;` separates the lines that are typed.

### 1. A trial throws an ad off its promised page for ads of lower rank
    new a 6; news 100 front; rivals acme zenith; book sofas acme 6x300 2
    book beds zenith 1x50 right; book cots zenith 1x50 right; stack; pages 4

**Right:** `sofas` stays on page 2, which the cut doesn't touch, and the two small ads are blocked.
NOTES.md says that one page outranks a choice of pages, "before a trial's other preferences".

**Seen:** `beds` and `cots` move from page 5 to page 3, and
`sofas: page 2, column 1, at the bottom -> BLOCKED: rival zenith is on the spread (page 2)`.

It also happens with no rivals, if another ad on the page is pinned:

    new b 4; book ear x 1x60 front; book premium x 5x300 front; book p x 2x200 right
    book q x 2x200 right; page 1; pin ear; done; stack; pages 2

**Right:** `premium` stays on the front, as it does when `ear` isn't pinned.

**Seen:** `p` and `q` take its place, and
`premium: page 1, column 1, at the bottom -> BLOCKED: would leave under 40% for news (page 1)`.

The proved rule on ranks permits both, since it leaves out a page that has a pin or a facing rival.
But here no ad had to give way. The higher ad already stood there, and the trial took it off.

### 2. `stack` gives the back page to an ad with no promise, and blocks the back-page ad
    new c 4; book p x 3x150 2-3; book q x 6x300 right; book r x 4x200 right; book s x 6x250 left
    book premium x 1x300 back; book fill x 6x200; stack

**Right:** `premium` is on page 4. README.md says that promised ads come first when there isn't room
for all, and NOTES.md that more promises beat more space. `stack` needn't find every arrangement, but
no other ad has to move for this one: `swap fill premium` succeeds, and keeps all five promises.

**Seen:** `fill` is alone on page 4, and
`premium (x 1x300 back): BLOCKED: would leave a strip of news under 50 mm deep (page 4)`.
A second `stack` gives the same. This is rare: 5 of 48,000 small, crowded papers had a case like it.

### 3. A trial drops a placed ad for an unplaced one with the same promise
    new d 4; news 100 2; book ear x 2x100 front; book wide x 6x100 right; book fill x 4x100; stack
    page 1; pin ear; done; book late x 2x60 right; pages 2

**Right:** `wide` stays in the paper. NOTES.md says that "a displaced ad comes before one that was
unplaced, unless only the unplaced one has a promised position". Without `book late`, the trial puts
it on page 1, 100 mm up.

**Seen:** `late: unplaced -> page 1, column 5, 100 mm up`, and
`wide: page 3, column 1, at the bottom -> BLOCKED: nothing level to rest on (page 1)`.

### For the owner to decide
Each of these was seen, and may be deliberate.
- **A correction can end a rivalry without a word.** After `rivals acme zenith`, correcting acme's only ad to `acme-ltd` just says `ok corrected`, and the next `stack` puts zenith on the facing page. `rivals` and `plan` point out a rival with no bookings. Should `advertiser` too?
- **On a page with a pin, rank doesn't decide between two displaced ads.** With `new e 4 3x300; book a r 2x50 1-6; page 2; pin a 2; book b q 1x250 2-7; book c q 1x100 back; book d s 2x200 left; stack; news 10 back; pages 2`, the free column of the new back page goes to `b`, and the back-page ad `c` is blocked.
- **A connection follows an edition's name.** If a colleague deletes the edition that I have open and starts another with that name, my next `cancel` changes theirs, with no warning.
- **`color none` takes the color from a released page,** if it has no color ad, and says only `ok noted`. NOTES.md allows that, but the news desk may have planned on the color.

### Tried, with nothing else wrong
- 26,000 random sessions against the built server, with 100,000 trials. A separate checker judged overlaps, support, openings, swaps, cancels, giving way and what `accept` does. Nothing panicked or hung.
- 1,000 ads on 4 to 128 pages, once with 40-character names, 5,000 pairs of rivals and 256 news settings. The slowest command was a `pages` of 4.7 s, during which no other change can run.
- Eight designers at once with the server killed midway, a restart with a trial waiting, a client that stops reading, and a data folder behind a link. No confirmed change was lost.
- A second server on the same folder, and a journal that was cut short, emptied, corrupted or removed. The server refuses to start. Replacing the journal in use lost no confirmed change.
- Lines of 1,024 and 1,025 bytes, half a line before a hang-up, CRLF, tabs, bad UTF-8, huge numbers, keywords as names, a 1x1 page, and `help` piped back in.
