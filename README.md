# sticks

Offline school computers share a lesson collection on memory sticks that technicians carry along
planned routes. At each stop, the computer saves what's new on the stick, and reloads it with what
the remaining stops probably lack, going by old and secondhand receipts. This program has the rules
that each computer follows, and a command that simulates them. It prints each load, and then how far
every change has spread.

    stet build
    tmp/main examples/term.plan                        # every load, and the closing report
    tmp/main examples/term.plan --summary              # just the report
    tmp/main examples/term.plan --mishaps 30 --seed 7  # with random mishaps too

A stop is printed like this:

    Day 9: north is at Kitgum, bound for Lira, Gulu
      read: receipts from Lira
      load: 800,072 of 1,000,000 bytes
        Kitgum#1  fractions  500KB  lacked by Lira, Gulu
        spare: Gulu#2
        receipts: Gulu, Kitgum, Lira
      gave way: Gulu#1

`Kitgum#1` is Kitgum's first change. It's *lacked* by a stop whose newest receipt here doesn't list
it. Those go on first, and then changes for stops that there's *no word from*. A *spare* change is
one that every remaining stop has, and it stays aboard only until its room is needed. Changes that
are needed equally take turns, and a stop's newer receipt starts its turns over. Where they tie on all
else, one that the next stop lacks or may lack goes first, and then the one that was saved first. NOTES.md
says what counts as a turn, which stops remain and which is next.

A read ends in `cut short` if the power failed before it had saved every new change and receipt.

A school is *silent* for a stick once it has finished no load at that stick's last 3 stops there. Among
changes that are needed equally, one that only silent stops need goes last. So a school that seldom
has power may wait for a large lesson for as long as the others fill the stick.

If the power stopped any edit from being saved, the report ends with a list of them, in the order they were
tried. An edit is listed even if its lesson was saved later, and the exit code is still 0.

    Edits that weren't saved
      exam at Gulu, day 8

The exit code is 1 for a mistake in the plan, 2 for a wrong option or a file that can't be read, and
3 if output was lost.

## Plans
A plan comes from a file or standard input. Names are single words, and are declared before they're
used. Days may be in any order, and `#` begins a comment.

| Line | Meaning |
|-|-|
| `school Gulu` | Declares a school. |
| `stick red 4MB` | Declares a stick. Sizes are in B, KB, MB or GB, and a KB is 1,000 bytes. |
| `parts 300KB` | Splits every larger change into parts of that size. It comes at most once, above every edit. |
| `day 1 edit Gulu maps 300KB` | Gulu writes a new version of a lesson, which takes that much room on a stick. |
| `day 1 edit Gulu exam 200KB urgent` | The same, and that version is marked urgent. |
| `day 2 trip red Gulu Lira Gulu` | The stick sets out, and makes one stop a day. |
| `day 3 delay red 4` | It makes no stop for 4 days. |
| `day 3 lose red` | It's lost, with the rest of its trip. A blank one makes its next trip. |
| `day 3 reread red` | Its next stop reads it twice. |
| `day 3 cut Lira` | Lira has no power that day. |
| `day 3 cut Lira after 2` | Its power fails after 2 writes to its disk or a stick. |

## Parts
With a `parts` line, a lesson that's larger than the stick travels over several trips and sticks. The
last part has what's left, and an edit may make up to 1,000. These lines are from
`tmp/main examples/film.plan`, which has `parts 300KB`:

    Day 1: Gulu edits film, as Gulu#1 (1400KB, 5 parts)
    Day 1: Gulu edits quiz, as Gulu#2 (200KB)
    Day 1: red is at Gulu, bound for Lira, Soroti
      read: nothing new
      load: 800,020 of 1,000,000 bytes
        Gulu#1/1  film  300KB  no word from Lira, Soroti
        Gulu#2    quiz  200KB  no word from Lira, Soroti
        Gulu#1/2  film  300KB  no word from Lira, Soroti
        receipts: Gulu
      no room for: Gulu#1/3-5
    ...
    Day 9: red is at Lira, bound for Soroti, Gulu
      read: Gulu#1/3-5; completes Gulu#1; receipts from Soroti

`Gulu#1/2` is the film's second part. Each part travels as a change does, and schools pass on the ones
that they have. A school holds the change once it has saved them all. Until then it doesn't show it, and
the report says how far it has got, as in `not at Lira (2 of 5 parts)`.

Changes that are larger than the stick keep their place in line until their parts add up to a quarter of
it. Their later parts go behind whatever they'd lead only by having been saved first, such as this quiz.

## Urgent changes
Among changes that are needed equally, an urgent one goes first at every school, even if it was saved
later or has had more turns. These lines are from `tmp/main examples/exam.plan`. The exam paper is
everywhere by day 3, and the atlas follows a week later.

    Day 1: Gulu edits atlas, as Gulu#1 (900KB)
    Day 1: Gulu edits exam, as Gulu#2 (200KB, urgent)
    Day 1: red is at Gulu, bound for Lira, Soroti
      read: nothing new
      load: 200,020 of 1,000,000 bytes
        Gulu#2  exam  200KB  urgent; no word from Lira, Soroti
        receipts: Gulu
      no room for: Gulu#1

Each part of an urgent change is urgent, and one that's put back stays ahead of what isn't. The mark
counts for nothing where the change is spare or has been replaced, and a later version needs its own.

Three things outrank the mark, so that, within the limits below, it can't keep lessons back for good:
- The rules for silent schools. What only silent stops need still goes last among equals, and a school
  that's itself silent still puts what's aboard first.
- A long wait. Once 9 different urgent changes have kept a lesson off, on as many loads, it's *overdue*,
  and takes turns with them as far as the next stop.
- Many tries. Once a school has loaded an urgent change 36 times for a stop that's still known to lack it,
  or 9 times for one that there's no word from, the mark *wears off* for that stop, and it takes ordinary
  turns. A stop's first receipt starts the 36 from zero. NOTES.md has the exact rules.

## Limits
No order suits every route, and a nearly full one can still fall behind. Say a 1MB stick goes `Gulu Lira
Soroti Mbale Arua Gulu` weekly, and Gulu, Soroti and Arua each write 300KB a week, Gulu's being urgent. Add
four 900KB atlases at Arua, and lessons are still up to 14 weeks late after twenty years. More rarely, a
backlog does the like to a route that's only 60% full.

Parts can slow other lessons on a full route. A film that used to stay at home now takes a quarter of the
stick or more, and a part that nearly fills the stick leaves no room for a quiz. If more is written than
the route can carry, the delays multiply at each school that passes parts on, and can run to many years.
Small parts also take more writes, and gaps between them make receipts larger.

A replacement that's too large for the stick can hold back the version that fits, which now waits behind
current lessons. If Gulu writes a 200KB quiz every week for a 1MB stick, and replaces a 900KB atlas that
hasn't yet left with one of 1100KB, Lira gets neither. A `parts` line lets the new one travel.

A steady run of urgent changes can hold an unmarked lesson for 9 trips or more at each school on its way.
An urgent change also keeps its room until a receipt says that it has arrived, or its mark wears off. A
lesson never falls overdue for a stop that there's no word from, and one that's overdue stays so until a
receipt lists it. So if receipts don't get back, as on a one-way road or a stick that's too small for
them, what doesn't fit beside an overdue lesson, or each week's new urgent one, may never go.

An urgent exam can wait too. It may miss a trip behind an unmarked lesson that's overdue. And a school
can't tell that its loads were lost, so lost sticks wear a mark off though the exam has never arrived.

A route that's overloaded for ever can strand lessons, even all of them, with no mishap at all. It's rare,
and the known cases have a lesson that about fills the stick written every week. Say a 1MB stick goes `Mbale
Gulu Soroti Lira Gulu` weekly from day 1. Gulu writes a 999,957B atlas on day 3, and a 999,980B lesson every
week from day 31. Each lesson's first turn goes on the load for Mbale, and receipts keep it off on its
second, so Soroti and Lira get nothing, urgent or not. Marks may also tip such a route into stranding a lesson.

A silent school's known lack goes before no word from a school that has power, which can keep lessons
from that school for as long as it's never heard from. Say red goes `Gulu Lira Soroti` and is lost after
every trip, Soroti is silent for it, and blue takes Gulu's quizzes to Soroti first. The atlas that Soroti
lacks then fills red, and Lira gets no quiz. One receipt from Lira ends that.

A load erases what isn't staying before it writes, so a school that's itself silent puts what's already
aboard first among equals. Power that keeps failing mid-load can still keep things from the others,
even for good:
- The school's own lessons and receipt wait for as long as its power fails before they're written.
- A school that finishes one load in three is never silent. On its other loads it erases lessons in
  favor of ones that it may not get to write, and if it ends a trip, the stops before it load nothing
  for the next. That can strand a lesson where the stick calls twice a round and one load always fails.
- A silent school still erases a lesson that a stop only may lack, in favor of one that a stop is known
  to lack. That lasts until it has saved a receipt from that stop.
- It also erases a lesson to make room for receipts, or receipts to make room for a lesson, where both
  won't fit. And it erases a receipt when it has a newer one from the same school.
- Where one school's load fails on every round, putting the next stop's wants first strands a few lessons
  that would get through in the order they were saved.

That can happen to urgent lessons, and to small ones on a stick with room to spare.

A load on the way out isn't a turn for the stops after the stick comes back, even if the load on the way
back is never made. A large lesson for one of those stops then keeps its place for as long as it fails
to arrive. If red goes `Gulu Lira Soroti Lira Gulu` and is lost after Soroti every week, Lira's atlas
keeps all its quizzes from Soroti. More rarely, so can a school that always has power on the way out
and never on the way back.

A plan's lines have to end in LF or CR LF. One whose lines end in CR alone is read as a single line. If it
begins with a comment, it's all taken as that comment, so the program prints `No changes were saved.` and
exits with 0.

### Time and memory
Every stop takes time for each part that the school has, even with nothing to deliver. It also takes time
for each change, and each part that's still needed, times the schools that remain on the trip. So very long
trips are slow, and so is a backlog that lasts for years. Memory grows with parts times schools, and at
worst with parts times the square of the schools on a trip, since each school counts each part's turns for
every stop ahead. `--summary` saves neither.

| Plan | Stops | Time | Memory |
|-|-:|-:|-:|
| 2,000 changes and 50 schools, on trips round six (test/large.sh) | 7,000 | 1.5 s | 100MB |
| Forty films of 300 parts, on the 5 trips round 50 schools that deliver them (test/idle.sh) | 255 | 5 s | 1.4GB |
| The same, and 60 more trips with nothing to deliver | 3,315 | 10 s | 1.4GB |
| 2,000 lessons of 1MB, and ten trips of a 4GB stick round 200 schools | 2,000 | 20 s | 3GB |

## What's proved
The proofs are about the rules that the schools follow. That the command reads a plan rightly, gives those
rules the right edits, stops and power cuts, and prints their answers, is only tested. The proofs don't rule
out a panic, and none says that a lesson ever arrives, urgent or not. The limits above have routes on which
one never does. Here a change that isn't split counts as one part.

These hold for any order of edits, stops, lost sticks and power cuts.
- A school holds a change just when it has saved every part. Until then it doesn't show it, and no school
  has it marked as received there.
- A stick's contents never exceed its capacity, even after a load that was cut short. It never has
  two copies of a part, or two receipts from one school. A receipt takes just the room that NOTES.md says.
- Only reading a stick marks a part as received, and that's never taken back. Every receipt, wherever it
  is, lists just what its school had saved at some time.
- Loading a stick or losing one gives no school a part or a receipt. An edit or a read at one school
  changes nothing at any other.
- A finished load leaves behind a part that a remaining stop lacks or may lack only if it wouldn't fit
  beside the receipts, even with every less needed part taken off. That load has only parts from the
  school's disk, no spare one that wasn't already aboard, and only the newest receipts that the school
  has. How many receipts go on is only tested.
- An edit is saved as it was written, urgent or not, under a number that has never been used. Every copy
  of a change or a part, on a disk or a stick, is the same as its author's, and is urgent just if that is.
  No school loses or alters one that it has saved.
- A read that the power doesn't cut short saves every part on the stick, and marks as received all that
  other schools' receipts there list. Reading that stick again changes nothing and takes no write, and
  neither does reading a late one that has nothing new.
- A read reports nothing new only if the stick has nothing new for that school, and is cut short just
  when it leaves something new unsaved.
- A school shows every version of a lesson that it holds, except those that another there replaces. So
  schools with the same changes show the same versions, whatever order they came in. An edit replaces just
  the versions that its author held, and those that they had replaced.
- A read starts a stop's turns over just when it saves that stop's first receipt or a newer one.

Each of these is proved of one step alone. That the steps are joined up rightly is only tested.
- A change is split just when it's larger than the part size. Its parts are numbered from 1, all but the
  last are full, and they add up to its size. It has too many just when it would have over 1,000.
- A part is *current* unless the school holds a change that replaces the one it belongs to.
- A current urgent part is *hurried* if a remaining stop that isn't silent lacks or may lack it, unless its
  mark has worn off for that stop. No spare or replaced part is hurried, and an unmarked one is only if
  it's known to be lacked and overdue. When a mark wears off, or a part is overdue, is only tested.
- A part is *wanted next* just when the first remaining stop that isn't silent lacks it or may lack it.
- A load is ordered by need, then by the rules for silent schools, then with hurried parts first, even a
  film's later ones, then by fewest turns, and then with current parts first. Being wanted next outranks none
  of those. Where they all tie, an unsplit change that's wanted next goes before any part that isn't. No part
  is left behind to make room for one that this order puts after it. But receipts or other hurried parts can
  keep a hurried one off. How turns are counted, and the rest of the order, are only tested.
- Each edit that's played adds just one entry to what the report is made from, as a change or as not saved,
  and nothing else adds any. What that entry says, and that it's printed, are only tested.
- Wherever the power fails in writing a load, what was already aboard and was chosen again is still there.
- Once receipts have waited too long, the first in line that fits the stick goes on. When they have, and
  which is first, are only tested.
- The timetable is in order of days, and within a day, mishaps come before edits and those before stops.
  That it has everything in the plan, each on the right day, is only tested.
- The remaining stops are the other schools on the rest of the trip, each once, and those on just as
  many more trips as it takes to reach one that isn't silent. Which are silent is only tested.
- The report counts the schools that hold a change, names those that don't, and counts its author's
  receipts for it. There are never more receipts than other schools that hold it. The report's days and
  counts of parts are only tested.

## What's only tested
The first five are for plans with no urgent edit.
- Every change gets everywhere in the end, and receipts come home, even on very tight sticks.
- Early lessons arrive within a year though small ones are written every week, on drawn routes of four
  schools with early mishaps, and with one or two of the schools silent, or one that's silent but
  answers on a smaller stick. They arrive within ten years if one school goes on to fill the stick every
  week. If more is written than the sticks can carry, lessons fall further and further behind. The limits
  above are the known gaps, in which mishaps that never end keep lessons from other schools.
- Other schools' early lessons, if they leave room for receipts, get past one that's visited once a week
  and loses power after the same number of writes each time.
- With no mishap, and once receipts have gone round, a large lesson gets ahead of its author's weekly
  small ones and is everywhere in two trips, however the route doubles back.
- Films of up to three times the stick arrive within a year beside weekly quizzes, on drawn routes with
  early mishaps or a silent school. They arrive within ten if one school's power always fails, or if one
  fills the stick every week for a year, or for ever on a route of two schools. In one example, every
  weekly quiz arrives on its own trip while a film takes 25.
- Whatever is urgent, a very tight stick that keeps going round four schools gets everything everywhere,
  unless gaps have made a receipt larger than the stick.
- Early lessons and a film arrive within five years though urgent quizzes are written every week, on
  drawn routes with early mishaps. If one school fills the stick with a new urgent lesson every week, they
  arrive within ten, unless they don't with no marks either. Whatever is urgent, schools that have power
  get each other's early lessons past one or two silent ones.
- On drawn routes of five schools with no mishap, a 1MB stick that carries 600KB to 900KB a trip is at most
  5 trips behind after 60, despite an early 900KB atlas. One that carries 600KB, a third of it urgent, is at
  most 26 behind after 260, despite up to four atlases of 1MB.
- Whatever is urgent, a few lessons and a film get to the end of a one-way road within five years.
- Every edit in a plan is in the printed report just once, with random cuts too.
- Neither receipts nor lessons keep the other off a stick for good.
- All that's printed for a plan is what a plain model says, on drawn plans of four schools and one or
  two small sticks, with and without random mishaps, parts and urgent edits. That covers which loads
  count as turns and for which stops, the order among equals and what silence and marks do to it, when a
  lesson is overdue or a mark wears off, which parts are put back, how room is shared between receipts and
  changes, and where the power fails. The model follows NOTES.md, so it would share a mistake there.
- The day of each stop after delays and losses, and which loads are done over, against a model that
  goes day by day. A stick makes at most one stop a day, and each planned stop is made or said to be
  missed.
- A drawn plan reads back as it's typed, and random mishaps keep to their days and limits. Mistakes in
  plans, exit codes and the layout of the output have examples only.

The simulation assumes that each write is whole or absent, and that nobody forges a receipt. A lesson
is a name and a size, with no text. test/large.sh runs 50 schools, 2,000 changes and 7,000 stops, and
test/films.sh sends ten films of 1,000 parts round ten schools. test/urgent.sh does that with half of them
urgent. test/idle.sh and test/long_trips.sh check that films cost little time once they're delivered.
slow/overloaded.sh follows a film round an overloaded route.

## The code
src/school.stet has a computer's rules, and uses packing, turns, lessons, parts, shelf, receipts, stick,
logbook and power. src/network.stet joins the schools and sticks. The other modules read the plan, play
it and print.

src/proofs has the network's lemmas. The plain model is in src/model_*.tests, and src/sketches.tests
draws the plans for it. When a rule changes, change the model too, and keep the two apart.
