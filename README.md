# Newspaper Advertisement Stacker

Before any stories are laid out, a page designer has to place tomorrow's ads. This program is a TCP
console that does that job. You book each ad with its size and any position that it was promised,
and the server stacks the ads up from the outer bottom corners of the pages. It puts color ads on
color pages, keeps rival advertisers apart, and leaves usable room for the news. If an ad can't be
placed, it tells you why.

Build the server and start it:

    stet build
    tmp/main --listen 127.0.0.1:7070 --data data

Connect to that port with any line client, such as netcat, and type `help`. Each change is saved in
the data folder before it's confirmed. There's no sign-in, so listen only where you trust everyone.

## A session
This starts an edition, books five ads, stacks them, draws a page, and tries a thinner paper. You
type what follows each `>`. Dots are news, a color ad is hatched, and `*` would mark a pinned one.

    > new friday 6 5x340
    ok opened friday: 6 pages of 5x340
    > color 3 back
    ok noted
    > rivals acme zenith
      note: acme has no bookings
      note: zenith has no bookings
    ok noted
    > book sofas acme 3x120 3
    ok booked sofas (acme 3x120 3)
    > book roses flora 2x80 right color
    ok booked roses (flora 2x80 right color)
    > book pies mo 1x60 3
    ok booked pies (mo 1x60 3)
    > book beds zenith 2x100 2
    ok booked beds (zenith 2x100 2)
    > book cars otto 4x150 5
    ok booked cars (otto 4x150 5)
    > stack
      beds (zenith 2x100 2): BLOCKED: rival acme is on the spread (page 2)
    ok 4 of 5 placed
    > page 3
       340 +------------------------------------------------------+
           |. . . . . . . . . . . . . . . . . . . . . . . . . . . |
           |. . . . . . . . . . . . . . . . . . . . . . . . . . . |
           |. . . . . . . . . . . . . . . . . . . . . . . . . . . |
       260 |. . . . . . . . . . . . . . . . . . . . . .+----------+
           |. . . . . . . . . . . . . . . . . . . . . .|   pies   |
           |. . . . . . . . . . . . . . . . . . . . . .|    mo    |
       200 |. . . . . . . . . . . . . . . . +----------+----------+
           |. . . . . . . . . . . . . . . . |/////// roses ///////|
           |. . . . . . . . . . . . . . . . |/////// flora ///////|
           |. . . . . . . . . . . . . . . . |/////// 2x80 ////////|
       120 |. . . . . . . . . . .+----------+---------------------+
           |. . . . . . . . . . .|                                |
           |. . . . . . . . . . .|             sofas              |
           |. . . . . . . . . . .|              acme              |
           |. . . . . . . . . . .|             3x120              |
           |. . . . . . . . . . .|                                |
         0 +---------------------+--------------------------------+
                1          2          3          4          5
      sofas (acme 3x120 3): page 3, column 3, at the bottom
      roses (flora 2x80 right color): page 3, column 4, 120 mm up
      pies (mo 1x60 3): page 3, column 5, 200 mm up
    ok page 3 of 6: right, color, 65% news
    > pages 4
      cars: page 5, column 2, at the bottom -> BLOCKED: the edition has no such page
      beds (zenith 2x100 2): BLOCKED: rival acme is on the spread (page 2)
    ok trial of 4 pages: 1 displaced, 3 of 5 placed; accept or discard

## Words
- An **edition** is one day's paper, and its **layout** is where its ads stand.
- A **spread** is what a reader sees at once: pages 2 and 3, 4 and 5, and so on. The front and the
  back page each stand alone.
- A **promised** ad was booked with a position other than `any`. The others are **ordinary**.
- An **opening** is a spot where an ad could go now, without moving another ad or breaking a rule.
- A **pinned** ad is one that you've told the server to hold in its spot.
- A **released** page has been handed to the news desk, so no ad arrives on it, leaves it or moves
  on it. Every other page is a **draft**.
- A **trial** is a proposed layout for another page count, which you then accept or discard. It
  **drops** a placed ad if it leaves it out of the paper, and **displaces** each that it moves or drops.
- An ad **gives way** when it's taken off its page to make room for one that matters more. It then
  gets another opening, if there is one.

## Commands
A SIZE is columns by millimeters, such as `3x250`. A POSITION is `any`, `left`, `right`, `front`,
`back`, a page such as `3`, or pages such as `4-7`. A reply is any number of indented lines, and then
one that begins with `ok` or `error`.

| Command | What it does |
|-|-|
| `new EDITION PAGES [SIZE]` | Starts an edition and opens it. Pages are 6x520 by default. |
| `open EDITION`, `editions`, `delete EDITION` | Open, list and delete saved editions. |
| `book AD ADVERTISER SIZE [POSITION] [color]`, `cancel AD` | Add and remove a booking. |
| `advertiser AD ADVERTISER` | Corrects one booking's advertiser. The ad keeps its spot and any pin, even on a released page. It's refused if the ad would then share a spread with a rival. |
| `color POSITION...`, `color none` | Says which pages have color. At first, none has. |
| `news PERCENT [POSITION]` | Keeps that much of each page for news, 40% at first. `news 0 back` lets ads fill that page to any height, and `news 100 front` keeps the front clear. |
| `rivals A B`, `truce A B` | Keep two advertisers off the same spread, or let them meet again. `rivals` and `plan` point out a rival with no bookings, in case it's misspelled. |
| `stack` | Stacks the ads, and lists those that are blocked. |
| `list`, `plan` | Show every booking, and the settings. |
| `dummy` | Prints a line for each page, such as `page 2: released, no color, 1 ad, 80% news, depths 320 320 320 520 520 520`. The depths are the millimeters free above the ads in each column, from the left. |
| `release POSITION`, `recall POSITION` | Hand pages to the news desk, or make them drafts again. `stack` and trials work around a released page, and a command that can't is refused. |
| `page NUMBER`, `next`, `prev`, `done` | Enter page mode, turn its pages, and leave it. It redraws the open page after each change. |
| `pin AD [COLUMN]`, `unpin AD` | Bring an ad to the page that's open and hold it there, or let it go. With a column, an ad slides along its page under others, if they can all stay in their spots. |
| `swap AD AD` | Exchanges two ads, on any pages. No other ad moves if the two can line up with each other's old columns without that. Pin them if the next `stack` mustn't undo it. |
| `pages COUNT` | Starts a trial of that page count, and lists each ad that it moves or leaves out. |
| `trial`, `accept`, `discard` | Show the trial's list again, adopt the trial, or throw it away. |
| `help`, `quit` | List the commands, and hang up. |

## When there isn't room for every ad
Three kinds of ad never give way: pinned ads, those under them, and those on released pages.

`stack` leaves those where they are, and stacks the rest afresh. If that would drop an ad and do no
better, it adds to the layout that stands instead. Then ordinary ads give way to any promised ad that
would be left out.

A trial goes by **rank**. An ad that was promised one page outranks one with a choice of pages, which
outranks an ordinary ad. An ad that would be dropped gets a draft page if it has an opening there
once these give way:
- the page's ads of lower rank,
- its rivals of lower rank on the facing page, and
- bookings of its rank or lower that weren't placed before the trial.

The other ads of equal or higher rank all have to stay on their pages, and needn't move out of its
way, so it may still be dropped. NOTES.md has the finer rules.

## Limits that you may notice
- The stacker is a heuristic. Even on a small paper, pinning by hand may fit an ad that it left out.
- `stack` can take away the opening that a waiting ad had, and then list that ad as blocked.
- A setting can take off a promised ad and keep an ordinary one, until the next `stack`.
- A setting or a trial can take the color from a released page that has no color ad, with no warning.
- A correction can end a rivalry with no note, by renaming a rival's only ad. `plan` shows it.
- A connection follows its edition's name, even if a colleague deletes that edition and starts a
  new one with the same name.
- A trial of 1,000 ads can take seconds, and other changes to any edition wait for it.
- A small color ad can be drawn with no hatching, if its name fills it.

## What's proved, and what's only tested
Stet's prover has shown that each **proved** rule holds for every input. The proofs begin at a parsed
command, and end at the edition that's handed to the store. They're about calls that return, and
assume that the store keeps its rows as it says. A rule that's **checked on every call** is tested by
the running server, and one that's **only tested** has been tried on examples or random sessions.

`stet prove` runs the proofs, and `stet test --scripts` runs the tests.

### Layouts
These are proved of every layout, including a trial (src/layouts.stet and src/harms.stet):
- No two ads overlap, none runs off its page, and each rests along its whole width on the page bottom
  or on other ads.
- Declared rivals are never on the same spread.
- An ad is only on a page that it was promised, a color ad is only on a color page, and each page
  keeps its share for news. That includes which pages a POSITION covers, and which `news` setting wins.
- On a page that keeps any news, an ad either reaches the top or stops at least 50 mm short of it.
- Each booking is either placed or counted as unplaced, and never both.
- The reason that's found for blocking an ad from a page is true of that page. It's `released to the
  news desk` only if the ad would otherwise fit there.
- The rule on rivals is the only one of these that can stop `advertiser` from correcting a booked ad.
- The depth that's found for a column is exactly its room: no ad reaches into it, and ads fill all
  that's below it.

These are checked on every call:
- No ad is placed a second time, or without a booking.
- An edition that's read from disk keeps the rules for layouts, pins and trials.

These are only tested:
- The reasons and depths are printed as they were found.
- A refused `pin` or `swap` gives a true reason, and a refused correction names the right rival.

### What a command may change
These are proved of every command that succeeds (src/console.stet and src/effects.stet):
- Only `delete` removes an edition, and otherwise only the open one changes.
- Until it's recalled, or its edition is deleted, a released page exists and has exactly the ads that
  it was released with, each in the same spot. That's so in any trial too. Only `advertiser` can alter
  one of those ads, and only its advertiser.
- `release` and `recall` change just the pages that their position covers, and move no ad. No other
  command releases or recalls a page.
- `book` adds that one booking, and `cancel` removes that one. `advertiser` gives that one booking its
  new advertiser, alters nothing else about it or any other, and leaves the order of the bookings,
  every spot and every pin as they were. No other command adds, loses or alters any booking.
- `color`, `news`, `rivals` and `truce` make their one change. No other command alters those settings,
  and only `accept` changes the page count.
- `pin` pins its ad on the open page, in the column if one is given, and `unpin` removes that pin
  alone. Only `accept` can take away any other, and a pinned ad stands where it was pinned.
- `pages` and `discard` leave the accepted layout and its pins as they were.
- `accept` needs the trial's current list. It puts each ad that's listed just where the list has it,
  leaves every other as it was, and removes just the pins of those listed.

These are only tested:
- Fair commands are accepted, and a refused one changes nothing. So `stack` and trials work around
  released pages, neither a pin nor a release stops a correction, and a draft's ad comes off for a new
  rival on a released page.
- `pages` starts a trial of the count that was asked for and lists every booking that it leaves out,
  and `discard` ends it. The list that `accept` needs is the one that the designer was sent.
- `swap` exchanges the two ads' pages without needless moves, and neither it nor `pin` knocks a third
  ad off.
- `swap`, and `pin` along an ad's own page, succeed and move no other ad where every other can stay
  in its spot.
- The right unpinned ads fall, shift or come off a draft page after a `cancel` or a change of setting.

### Which ads `stack` leaves out
These are proved (src/restacking.stet and src/giving_way/stack_rules.stet):
- `stack` takes an ad out of the paper only if it then keeps more promised positions, or keeps as many
  and sells more space. Where ordinary ads give way to a promised one, the proof relies on that gain
  being checked on every call.
- `stack` never leaves out a promised ad that would have an opening on a draft page if the unpinned
  ordinary ads came off it, provided that none of those is under a pinned or promised ad.

These are only tested:
- Ordinary ads also give way on a page where one of them is under a pinned or promised ad.
- Only the ads in the way give way, and they get other openings where there are any.
- `stack` leaves out no ad that has an opening, and pages look neat.

### Which ads a trial drops
These are proved of the pages as a trial leaves them (src/giving_way/trial_rules.stet):
- A trial never drops a placed ad that an empty draft page would take.
- A trial never drops a placed ad that would get an opening on a draft page if the unpinned ads of
  lower rank came off it, along with its unpinned rivals of lower rank on a facing draft. That's
  provided that at least one ad would come off, and that none of them is under an ad that stays.

A trial that an older build saved isn't held to those two rules, until `pages` replaces it.

These are only tested:
- Ads also give way where one of them is under an ad that stays, which may then fall. Those of equal
  or higher rank stay on their pages.
- A trial drops no ad that has an opening beside or on other ads, for which none would come off.
- A trial drops no placed ad for newly placed bookings of its rank or lower, and otherwise favors the
  ads that are already in the paper.
- A trial never makes a pinned ad give way, nor any under it.
- Only the ads in the way give way, and they get other openings where there are any.

### Everything else
The rest is only tested. That includes parsing, drawing, turning pages, the quotas, the words of each
reply, which rivals have no bookings, and that confirmed changes survive crashes and other designers.

Random sessions on a small paper (src/sessions.tests) type every command that changes an open
edition. A model that shares no code with the server judges the lists, moves, reasons, settings, depths
and drawings that are printed. It doesn't know how ads shift when they fall, so only examples test a
refusal that depends on that.
