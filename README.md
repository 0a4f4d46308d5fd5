# Newspaper Advertisement Stacker

A TCP console that stacks booked ads up from the outer bottom corners of newspaper pages. It honors
promised positions, color pages and rival advertisers, and leaves usable room for the news.

    stet build
    tmp/main --listen 127.0.0.1:7070 --data data

Connect to that port with any line client, such as netcat, and type `help`. Each change is saved in
the data folder before it's confirmed. There's no sign-in, so listen only where you trust everyone.

## A session
You type what follows each `>`. Dots are news, a color ad is hatched, and `*` marks a pinned one.

    > new friday 6 5x340
    ok opened friday: 6 pages of 5x340
    > color 3 back
    ok noted
    > rivals acme zenith
      note: acme has no bookings
      note: zenith has no bookings
    ok noted
    > book sofas acme 3x120 3
    ok booked sofas (acme 3x120 3)
    > book roses flora 2x80 right color
    ok booked roses (flora 2x80 right color)
    > book pies mo 1x60 3
    ok booked pies (mo 1x60 3)
    > book beds zenith 2x100 2
    ok booked beds (zenith 2x100 2)
    > book cars otto 4x150 5
    ok booked cars (otto 4x150 5)
    > stack
      beds (zenith 2x100 2): BLOCKED: rival acme is on the spread (page 2)
    ok 4 of 5 placed
    > page 3
       340 +------------------------------------------------------+
           |. . . . . . . . . . . . . . . . . . . . . . . . . . . |
           |. . . . . . . . . . . . . . . . . . . . . . . . . . . |
           |. . . . . . . . . . . . . . . . . . . . . . . . . . . |
       260 |. . . . . . . . . . . . . . . . . . . . . .+----------+
           |. . . . . . . . . . . . . . . . . . . . . .|   pies   |
           |. . . . . . . . . . . . . . . . . . . . . .|    mo    |
       200 |. . . . . . . . . . . . . . . . +----------+----------+
           |. . . . . . . . . . . . . . . . |/////// roses ///////|
           |. . . . . . . . . . . . . . . . |/////// flora ///////|
           |. . . . . . . . . . . . . . . . |/////// 2x80 ////////|
       120 |. . . . . . . . . . .+----------+---------------------+
           |. . . . . . . . . . .|                                |
           |. . . . . . . . . . .|             sofas              |
           |. . . . . . . . . . .|              acme              |
           |. . . . . . . . . . .|             3x120              |
           |. . . . . . . . . . .|                                |
         0 +---------------------+--------------------------------+
                1          2          3          4          5
      sofas (acme 3x120 3): page 3, column 3, at the bottom
      roses (flora 2x80 right color): page 3, column 4, 120 mm up
      pies (mo 1x60 3): page 3, column 5, 200 mm up
    ok page 3 of 6: right, color, 65% news
    > pages 4
      cars: page 5, column 2, at the bottom -> BLOCKED: the edition has no such page
      beds (zenith 2x100 2): BLOCKED: rival acme is on the spread (page 2)
    ok trial of 4 pages: 1 displaced, 3 of 5 placed; accept or discard

## Commands
A SIZE is columns by millimeters, such as `3x250`. A POSITION is `any`, `left`, `right`, `front`,
`back`, a page such as `3`, or pages such as `4-7`. A reply is any number of indented lines, and then
one that begins with `ok` or `error`.

| Command | What it does |
|-|-|
| `new EDITION PAGES [SIZE]` | Starts an edition and opens it. Pages are 6x520 by default. |
| `open EDITION`, `editions`, `delete EDITION` | Open, list and delete saved editions. |
| `book AD ADVERTISER SIZE [POSITION] [color]`, `cancel AD` | Add and remove a booking. |
| `advertiser AD ADVERTISER` | Corrects one booking's advertiser. The ad keeps its spot and any pin, even on a released page. It's refused if the ad would then share a spread with a rival. |
| `color POSITION...`, `color none` | Says which pages have color. At first, none has. |
| `news PERCENT [POSITION]` | Keeps that much of each page for news, 40% at first. `news 0 back` lets ads fill that page to any height, and `news 100 front` keeps the front clear. |
| `rivals A B`, `truce A B` | Keep two advertisers off the same spread, or let them meet again. `rivals` and `plan` point out a rival with no bookings, in case it's misspelled. |
| `stack` | Stacks everything afresh, apart from released pages, pinned ads and those under them, and lists what's blocked. Ads with no promise come off a page for a promised one that would be left out. If stacking afresh would drop an ad and do no better, it adds to the layout that stands. |
| `list`, `plan` | Show every booking, and the settings. |
| `dummy` | Prints a line for each page, such as `page 2: released, no color, 1 ad, 80% news, depths 320 320 320 520 520 520`. The depths are the millimeters free above the ads in each column, from the left. During a trial, these are the trial's pages. |
| `release POSITION`, `recall POSITION` | Hand pages to the news desk, or make them drafts again. No ad arrives on a released page, leaves it or moves on it: `stack` and trials work around it, and a command that can't is refused. An ad is listed as `released to the news desk` only for a page where it would otherwise have an opening. |
| `page NUMBER`, `next`, `prev`, `done` | Enter page mode, turn its pages, and leave it. It redraws after each change. |
| `pin AD [COLUMN]`, `unpin AD` | Bring an ad to the page that's open and hold it there, or let it go. With a column, an ad slides along its page under others, if they can all stay in their spots. |
| `swap AD AD` | Exchanges two ads, on any pages. No other ad moves if the two can line up with each other's old columns without that. Pin them if the next `stack` mustn't undo it. |
| `pages COUNT`, `trial`, `accept`, `discard` | Start a trial of another page count, show its list again, and end it. The list has each ad that it moves or leaves out. In a trial, an ad that was promised one page outranks one with a choice of pages, which outranks one with no promise. An ad that would be dropped gets a draft page if it has an opening there once others give way: the page's ads of lower rank, its rivals of lower rank on the facing page, and newly placed bookings of its rank or lower. Other ads of equal or higher rank all have to stay on their pages. Pinned ads, those under them and those on released pages never give way. An ad of equal or higher rank needn't move out of its way, so it may still be dropped. |
| `help`, `quit` | List the commands, and hang up. |

## What's proved
These hold of every layout, including a trial (src/layouts.stet, src/reasons.stet and src/harms.stet):
- No two ads overlap, none runs off its page, and each rests along its whole width on the page bottom or on other ads.
- Declared rivals are never on the same page or on facing pages.
- An ad is only on a page that it was promised, a color ad is only on a color page, and each page keeps its share for news. That includes which pages a POSITION covers, and which `news` setting wins.
- On a page that keeps any news, an ad either reaches the top of the page or stops at least 50 mm short of it.
- Each booking is either placed or counted as unplaced, and never both.
- The reason why an ad is blocked from a page is true of that page. It's `released to the news desk` only if the ad would otherwise fit there. Printing those reasons, and the reason why a `pin` or a `swap` is refused, are only tested.
- The rule on rivals is the only one of these that can stop `advertiser` from correcting a booked ad. Which rival the refusal names is only tested.
- A column's depth is exactly its room: no ad reaches into it, and ads fill all that's below it. Printing the depths in `dummy` is only tested.

These hold of every command that succeeds (src/console.stet and src/effects.stet):
- Only `delete` removes an edition, and otherwise only the open one changes.
- Until it's recalled, or its edition is deleted, a released page exists and has exactly the ads that it was released with, each in the same spot. That's so in any trial too. Only `advertiser` can alter one of those ads, and only its advertiser.
- `release` and `recall` change just the pages that their position covers, and move no ad. No other command releases or recalls a page.
- `book` adds that one booking, and `cancel` removes that one. `advertiser` gives that one booking its new advertiser, alters nothing else about it or any other, and leaves the order of the bookings, every spot and every pin as they were. No other command adds, loses or alters any booking.
- `color`, `news`, `rivals` and `truce` make their one change. No other command alters those settings, and only `accept` changes the page count.
- `pin` pins its ad on the open page, in the column if one is given, and `unpin` removes that pin alone. Only `accept` can take away any other, and a pinned ad stands where it was pinned.
- `stack` takes an ad out of the paper only if it then keeps more promised positions, or keeps as many and sells more space. Where ordinary ads come off for a promised one, that gain is checked on every call.
- `stack` never leaves out a promised ad that would have an opening on a draft page if the unpinned ads with no promise came off it. A page where one of those is under a pinned or promised ad is only tested.
- A trial never drops a placed ad that would get an opening on a draft page if the unpinned ads of lower rank came off it, along with its unpinned rivals of lower rank on a facing draft. Nor does it drop one that an empty draft page would take.
  - That goes by the pages as the trial leaves them. A spread where one of those ads is under one that stays is only tested, and so is an opening beside or on other ads for which none would come off.
  - A trial that an older build saved isn't held to this, until `pages` replaces it.
- `pages` and `discard` leave the accepted layout and its pins as they were.
- `accept` needs the trial's current list. It puts each ad that's listed just where the list has it, leaves every other as it was, and removes just the pins of those listed. That this is the list the designer was sent is only tested.

The proofs begin at a parsed command, and end at the edition that's handed to the store. They're
about calls that return, and assume that the store keeps its rows as it says.

**Checked on every call:** no ad is placed a second time, or without a booking. An edition that's
read from disk is checked against the rules for layouts, pins and trials.

**Only tested:**
- Parsing, drawing, turning pages, and the words of each reply, including which rivals have no bookings.
- That fair commands are accepted, and that a refused one changes nothing. That includes that `stack` and trials work around released pages, that neither a pin nor a release stops a correction, and that a draft's ad comes off for a new rival on a released one.
- That `pages` starts a trial of the count that was asked for and lists every booking that it leaves out, and that `discard` ends it.
- That `swap` exchanges the two ads' pages without needless moves, and that neither it nor `pin` knocks a third ad off.
- Which unpinned ads fall, shift or come off a draft page after a `cancel` or a change of setting.
- That `swap`, and `pin` along an ad's own page, succeed and move no other ad where every other can stay in its spot.
- That a trial drops no placed ad for newly placed bookings of its rank or lower, and otherwise favors the ads that are already in the paper.
- That ads also give way where others then fall, and that those of equal or higher rank stay on their pages.
- That a trial never makes a pinned ad give way, nor any under it.
- That only the ads in the way give way, in a trial or in `stack`, and that they get other openings where there are any.
- That `stack` leaves out no ad that has an opening, and that pages look neat. The stacker is a heuristic, so even on a small paper another arrangement may fit an ad that it left out.
- The quotas, and that confirmed changes survive crashes and other designers.

Random sessions on a small paper (src/sessions.tests) type every command that changes an open
edition. A model that shares no code with the server judges the lists, moves, reasons, settings, depths
and drawings that are printed. It doesn't know how ads shift when they fall, so only examples test a
refusal that depends on that.
