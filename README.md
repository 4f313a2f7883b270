# sticks

Offline school computers share a lesson collection on memory sticks that technicians carry along
planned routes. At each stop, the computer saves what's new on the stick, and reloads it with what
the remaining stops probably lack, going by old and secondhand receipts. This program has the rules
that each computer follows, and a command that simulates them. It prints each load, and then how far
every change has spread.

    stet build
    tmp/main examples/term.plan                        # every load, and the closing report
    tmp/main examples/term.plan --summary              # just the report
    tmp/main examples/term.plan --mishaps 30 --seed 7  # with random mishaps too

A stop is printed like this:

    Day 9: north is at Kitgum, bound for Lira, Gulu
      read: receipts from Lira
      load: 800,072 of 1,000,000 bytes
        Kitgum#1  fractions  500KB  lacked by Lira, Gulu
        spare: Gulu#2
        receipts: Gulu, Kitgum, Lira
      gave way: Gulu#1

`Kitgum#1` is Kitgum's first change. It's *lacked* by a stop whose newest receipt here doesn't list
it. Those go on first, and then changes for stops that there's *no word from*. A *spare* change is
one that every remaining stop has, and it stays aboard only until its room is needed. Changes that
are needed equally take turns, and a stop's newer receipt starts its turns over. NOTES.md says what
counts as a turn.

The exit code is 1 for a mistake in the plan, 2 for a wrong option or a file that can't be read, and
3 if output was lost.

## Plans
A plan comes from a file or standard input. Names are single words, and are declared before they're
used. Days may be in any order, and `#` begins a comment.

| Line | Meaning |
|-|-|
| `school Gulu` | Declares a school. |
| `stick red 4MB` | Declares a stick. Sizes are in B, KB, MB or GB, and a KB is 1,000 bytes. |
| `day 1 edit Gulu maps 300KB` | Gulu writes a new version of a lesson, which takes that much room on a stick. |
| `day 2 trip red Gulu Lira Gulu` | The stick sets out, and makes one stop a day. |
| `day 3 delay red 4` | It makes no stop for 4 days. |
| `day 3 lose red` | It's lost, with the rest of its trip. A blank one makes its next trip. |
| `day 3 reread red` | Its next stop reads it twice. |
| `day 3 cut Lira` | Lira has no power that day. |
| `day 3 cut Lira after 2` | Its power fails after 2 writes to its disk or a stick. |

## What's proved
These hold for any order of edits, stops, lost sticks and power cuts.
- A stick's contents never exceed its capacity, even after a load that was cut short.
- Loading changes nothing in what a school has marked as received. Those marks come only from
  receipts on sticks, and every receipt, wherever it is, lists only changes that its school has saved.
- After a finished load, a change that a remaining stop lacks or may lack is missing only if it
  wouldn't fit beside the receipts even with every less needed change taken off.
- No school loses a change that it has saved, and a read that the power doesn't cut short saves every
  change on the stick.
- A read sets a stop's counted turns to none if it saves that stop's first receipt or a longer one,
  and leaves every other stop's turns and receipt as they were.

## What's only tested
- Every change gets everywhere in the end, and receipts come home, even on very tight sticks. That
  includes how room is shared between receipts and changes, and the order among equals.
- Early lessons arrive within a year though small ones are written every week, on drawn routes of four
  schools with early mishaps, and on six routes with a silent school. NOTES.md has a known gap. If more
  is written than the sticks can carry, lessons fall further and further behind.
- Which loads count as turns, and that a newer receipt on the stick does get saved.
- A second read changes nothing, a late receipt doesn't undo a newer one, and no number is given to
  two changes.
- Which versions of a lesson a school shows, against a model.
- The size of a receipt, reading plans, the timetable with its remaining stops, and all that's printed.

The simulation assumes that each write is whole or absent, and that nobody forges a receipt. A lesson
is a name and a size, with no text. test/large.sh runs 50 schools, 2,000 changes and 7,000 stops, in
about 3 seconds. Time grows with changes times stops.

## The code
src/school.stet has a computer's rules, and uses packing, turns, lessons, receipts, stick, logbook and
power. src/network.stet joins the schools and sticks. The other modules read the plan, play it and
print.
