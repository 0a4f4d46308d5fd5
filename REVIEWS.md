# Reviews
Bugs 1 to 5 have since been fixed. Of the points for the owner, rank now counts on a page with a pin,
and the rest stay as built.

## 2027-01-08, at 767d7e6
There are three bugs, all in which ad gets left out. Each time the ad is listed as blocked, so
nothing is lost silently. Below, `;` separates the lines that are typed.

### 1. A trial throws an ad off its promised page for ads of lower rank
    new a 6; news 100 front; rivals acme zenith; book sofas acme 6x300 2
    book beds zenith 1x50 right; book cots zenith 1x50 right; stack; pages 4

**Right:** `sofas` stays on page 2, which the cut doesn't touch, and the two small ads are blocked.
NOTES.md says that one page outranks a choice of pages, "before a trial's other preferences".

**Seen:** `beds` and `cots` move from page 5 to page 3, and
`sofas: page 2, column 1, at the bottom -> BLOCKED: rival zenith is on the spread (page 2)`.

It also happens with no rivals, if another ad on the page is pinned:

    new b 4; book ear x 1x60 front; book premium x 5x300 front; book p x 2x200 right
    book q x 2x200 right; page 1; pin ear; done; stack; pages 2

**Right:** `premium` stays on the front, as it does when `ear` isn't pinned.

**Seen:** `p` and `q` take its place, and
`premium: page 1, column 1, at the bottom -> BLOCKED: would leave under 40% for news (page 1)`.

The proved rule on ranks permits both, since it leaves out a page that has a pin or a facing rival.
But here no ad had to give way. The higher ad already stood there, and the trial took it off.

### 2. `stack` gives the back page to an ad with no promise, and blocks the back-page ad
    new c 4; book p x 3x150 2-3; book q x 6x300 right; book r x 4x200 right; book s x 6x250 left
    book premium x 1x300 back; book fill x 6x200; stack

**Right:** `premium` is on page 4. README.md says that promised ads come first when there isn't room
for all, and NOTES.md that more promises beat more space. `stack` needn't find every arrangement, but
no other ad has to move for this one: `swap fill premium` succeeds, and keeps all five promises.

**Seen:** `fill` is alone on page 4, and
`premium (x 1x300 back): BLOCKED: would leave a strip of news under 50 mm deep (page 4)`.
A second `stack` gives the same. This is rare: 5 of 48,000 small, crowded papers had a case like it.

### 3. A trial drops a placed ad for an unplaced one with the same promise
    new d 4; news 100 2; book ear x 2x100 front; book wide x 6x100 right; book fill x 4x100; stack
    page 1; pin ear; done; book late x 2x60 right; pages 2

**Right:** `wide` stays in the paper. NOTES.md says that "a displaced ad comes before one that was
unplaced, unless only the unplaced one has a promised position". Without `book late`, the trial puts
it on page 1, 100 mm up.

**Seen:** `late: unplaced -> page 1, column 5, 100 mm up`, and
`wide: page 3, column 1, at the bottom -> BLOCKED: nothing level to rest on (page 1)`.

### For the owner to decide
Each of these was seen, and may be deliberate.
- **A correction can end a rivalry without a word.** After `rivals acme zenith`, correcting acme's only ad to `acme-ltd` just says `ok corrected`, and the next `stack` puts zenith on the facing page. `rivals` and `plan` point out a rival with no bookings. Should `advertiser` too?
- **On a page with a pin, rank doesn't decide between two displaced ads.** With `new e 4 3x300; book a r 2x50 1-6; page 2; pin a 2; book b q 1x250 2-7; book c q 1x100 back; book d s 2x200 left; stack; news 10 back; pages 2`, the free column of the new back page goes to `b`, and the back-page ad `c` is blocked.
- **A connection follows an edition's name.** If a colleague deletes the edition that I have open and starts another with that name, my next `cancel` changes theirs, with no warning.
- **`color none` takes the color from a released page,** if it has no color ad, and says only `ok noted`. NOTES.md allows that, but the news desk may have planned on the color.

### Tried, with nothing else wrong
- 26,000 random sessions against the built server, with 100,000 trials. A separate checker judged overlaps, support, openings, swaps, cancels, giving way and what `accept` does. Nothing panicked or hung.
- 1,000 ads on 4 to 128 pages, once with 40-character names, 5,000 pairs of rivals and 256 news settings. The slowest command was a `pages` of 4.7 s, during which no other change can run.
- Eight designers at once with the server killed midway, a restart with a trial waiting, a client that stops reading, and a data folder behind a link. No confirmed change was lost.
- A second server on the same folder, and a journal that was cut short, emptied, corrupted or removed. The server refuses to start. Replacing the journal in use lost no confirmed change.
- Lines of 1,024 and 1,025 bytes, half a line before a hang-up, CRLF, tabs, bad UTF-8, huge numbers, keywords as names, a 1x1 page, and `help` piped back in.

## 2027-01-08, again, at 02bb3a5
This looked where the first review didn't. There are two small bugs, both in moving an ad that others
rest on. Every move is listed, and nothing is lost.

### 4. `swap` moves other ads, or is refused, when no other ad needs to move
    new a 2; book a x 2x150; book b x 3x150 2; book c x 1x50 2; book d x 3x150 2; stack; swap b a

**Right:** only `a` and `b` move, as they do if it's typed `swap a b`. README.md says that `swap` makes
no needless moves, and NOTES.md that it "pushes a neighbor aside only if it can't be made around it".

**Seen:** `a` and `b` get the same spots either way, but `swap b a` also gives
`c: page 2, column 1, 300 mm up -> page 2, column 1, 150 mm up` and
`d: page 2, column 1, 150 mm up -> page 2, column 2, 150 mm up`.

A fair swap can be refused for a pin that it needn't touch:

    new b 4; book base x 4x100; book top x 2x60; book other y 2x100
    page 2; pin base 1; pin top 3; unpin base; swap base other

**Right:** `other` goes in column 3, under `top`, as it does with `page 3` in place of `page 2`.

**Seen:** `error that would move top, which is pinned`. After `unpin top`, the swap puts `other` in
column 1, and `top` falls to the bottom.

And a swap that was just made can be impossible to swap back:

    new c 2; book a x 1x100; book b x 4x100 2; book c x 3x100; book d x 1x100
    stack; swap b d; swap b d

**Right:** the second swap puts `b` in column 1 and `d` in column 5, with `a` and `c` still resting
where they are. Pinning by hand builds that page.

**Seen:** `error that would leave c with no place on its page`, in either order.

Of 220,000 random swaps, 381 moved a third ad and 39 were refused, where the two could have changed
places with every other ad left alone.

### 5. `pin` says there's nothing level to rest on, at the bottom of a page that's clear
    new d 4; book base x 4x100; book top x 2x60
    page 2; pin base 1; pin top 3; unpin base; pin base 2

**Right:** `base` slides to columns 2-5, and `top` stays on it in columns 3-4. That moves no other ad
and breaks no rule, and README.md says that fair commands are accepted. Parking `top` on another page
and bringing it back gives just that layout.

**Seen:** `error base can't go there: nothing level to rest on`, though `base` is the only ad on the
page bottom. It's the same if `top` isn't pinned. Of 94,000 random pins, 38 were refused like this.

### For the owner to decide
Each of these was seen, and may be deliberate.
- **`stack` can take away a waiting ad's opening, and gain nothing.** After `new e 8; book p x 4x250 2-3; book q x 6x150 2-3; stack; book late x 3x250 2`, `late` is `waiting to be stacked`, and fits on `q`. `stack` exchanges the pages of `p` and `q`, and blocks `late`. Pinning it on page 2 works before that `stack`, and not after. NOTES.md allows this, and it's rare: 1 of 24,000 late bookings that had an opening.
- **A setting takes off a promised ad, and keeps one with no promise.** After `new f 4; news 100 1-3; book fill x 6x150; book premium y 3x200 back; stack`, either `news 70 back` or `rivals x y` blocks `premium` and keeps `fill`. The next `stack` turns that round.
- **A trial can take the color from a released page, without a word.** `new g 4; color back; release 4; pages 6` lists nothing about page 4, which then has no color. A `back` news share leaves a released page in the same way.
- **A trial of crowded pages holds up changes to every edition.** With `new h 4 16x1000; news 100 right`, 500 ads of `1x19 back`, 500 of `1x19` and `stack`, `pages 2` took 13 s. With 40-character names and 5,000 pairs of rivals it took 29 s. A colleague's `book` in another edition waited as long. Random editions of 1,000 ads took under 4 s.
- **A small color ad can be drawn with no hatching.** `book bouquets interflora 1x50 color` is drawn as `| bouquets |`, like a plain ad.

### Tried, with nothing else wrong
- 1,600 editions and 586 trials saved by the builds at 1263975, 5aded54, e6d27a4 and 667fe3e, after a clean stop or a kill. All opened with the same spots, pins and settings, and each trial could be accepted. The three builds from before `release` refuse to start on today's data, so going back loses nothing.
- 36,000 random trials, most with pins. None of the 23,000 that added pages dropped an ad, and no pin was lost without cause.
- 6,000 drawings of pages from 1x1 to 16x1000, compared with `list` and `dummy`.
- A full store of 1,000 editions, of 150 or 1,000 ads and a trial each. It used 100 MB of memory, and was back, whole, a second after a kill.
- Writes that fail and then work again, and a shutdown in the middle of a trial. Each said `not saved`, and wasn't.
- `accept` after a colleague remade the trial with a correction, a release or a pin. Each was refused.
- A `list` of 4.8 MB, 500 connections at once, and 16 minutes of silence. I didn't wait out the hour.
