# sticks

Some schools have computers but no internet, so technicians carry lessons between them on memory sticks. At
each stop, the computer saves what's new on the stick, and reloads it with what the remaining stops probably
lack. It has to guess, because all it knows of the other schools comes from their *receipts*, which list what
they had saved and travel on the same sticks.

This program lets a planner try out routes before anyone travels. You give it a plan of schools, sticks, edits
and trips. It plays the plan by the rules that each computer follows, and prints every load and how far each
change has spread.

## Running a plan
This plan is in examples/first.plan.

    # Gulu writes two lessons, and only one at a time fits the stick.
    school Gulu
    school Lira
    stick red 1MB

    day 1 edit Gulu maps 600KB
    day 1 edit Gulu songs 500KB
    day 2 trip red Gulu Lira Gulu

Build the program and run it on the plan.

    stet build
    tmp/main examples/first.plan

It prints each day's events, and then the closing report.

    Day 1: Gulu edits maps, as Gulu#1 (600KB)
    Day 1: Gulu edits songs, as Gulu#2 (500KB)
    Day 2: red is at Gulu, bound for Lira
      read: nothing new
      load: 600,020 of 1,000,000 bytes
        Gulu#1  maps  600KB  no word from Lira
        receipts: Gulu
      no room for: Gulu#2
    Day 3: red is at Lira, bound for Gulu
      read: Gulu#1; receipts from Gulu
      load: 600,040 of 1,000,000 bytes
        spare: Gulu#1
        receipts: Gulu, Lira
    Day 4: red is at Gulu, with no stops to come
      read: receipts from Lira
      load: 600,040 of 1,000,000 bytes
        spare: Gulu#1
        receipts: Gulu, Lira

    How far each change has spread, and how many receipts for it its author has
      change  lesson   size  day  held by  receipts  spread
      Gulu#1  maps    600KB    1   2 of 2    1 of 1  everywhere by day 3
      Gulu#2  songs   500KB    1   1 of 2    0 of 1  not at Lira

    Which versions the schools show
      maps   Gulu#1  everywhere
      songs  Gulu#2  at Gulu
      songs  none    at Lira

### Reading the stops
A *change* is one new version of a lesson, and `Gulu#1` is Gulu's first change. The `read` line says what the
school saved, and ends in `cut short` if the power failed before it had saved all that was new. The `load`
lists what the stick leaves with, and why. Receipts take up room too.

A change is `lacked by` a stop whose newest receipt here doesn't list it, and those changes go on first. Next
come changes for stops that there's `no word from`. A `spare` change is one that every remaining stop has, and
it stays aboard only until its room is needed. Changes that are needed equally take turns. NOTES.md gives the
whole order.

### Reading the report
| Column | Meaning |
|-|-|
| `change` | This names the change by its author and number. |
| `lesson` | The change is a version of this lesson. |
| `size` | It takes this much room on a stick. |
| `day` | It was written on this day. |
| `held by` | This many of the schools have all of it, counting its author. |
| `receipts` | Its author has a receipt for it from this many of the other schools. That can lag behind `held by`. |
| `spread` | This gives the day on which it reached the last school, or else the schools that don't hold it. |

The second table gives each lesson, the version that's shown, and the schools that show it. If two schools
edit a lesson without knowing of each other's edit, both versions are shown as `in conflict`.

If the power stopped any edit from being saved, the report ends with `Edits that weren't saved`, in the order
they were tried. An edit is listed even if its lesson was saved later, and the exit code is still 0.

### Options and exit codes
With `--summary`, only the report is printed. With `--mishaps 30 --seed 7`, each stop has a 30% chance of a
random mishap, and the seed chooses them. You can try both on examples/term.plan, which has five schools.

The exit code is 1 for a mistake in the plan, 2 for a wrong option or a file that can't be read, and 3 if
output was lost.

## Writing a plan
A plan comes from a file or standard input. Names are single words, and are declared before they're used.
Days may be in any order, and `#` begins a comment.

| Line | Meaning |
|-|-|
| `school Gulu` | Declares a school. |
| `stick red 4MB` | Declares a stick. Sizes are in B, KB, MB or GB, and a KB is 1,000 bytes. |
| `parts 300KB` | Splits every larger change into parts of that size. It comes at most once, above every edit. |
| `day 1 edit Gulu maps 300KB` | Gulu writes a new version of a lesson, which takes that much room on a stick. |
| `day 1 edit Gulu exam 200KB urgent` | The same, and that version is marked urgent. |
| `day 2 trip red Gulu Lira Gulu` | The stick sets out, and makes one stop a day. |
| `day 3 delay red 4` | It makes no stop for 4 days. |
| `day 3 lose red` | It's lost, with the rest of its trip. A blank one makes its next trip. |
| `day 3 reread red` | Its next stop reads it twice. |
| `day 3 cut Lira` | Lira has no power that day. |
| `day 3 cut Lira after 2` | Its power fails after 2 writes to its disk or a stick. |

**Parts.** A change that's larger than the stick can't travel on it unless a `parts` line splits it, into at
most 1,000 parts, of which the last has what's left. Each part then travels as a change does, on any stick that
it fits, and `Gulu#1/2` is the second part of `Gulu#1`. A school holds the change once it has saved every part.
Until then the report says how far it has got, as in `not at Lira (2 of 5 parts)`. Changes that are larger
than the stick share a quarter of it, and then let their equals go first. See examples/film.plan.

**Urgent changes.** Among changes that are needed equally, an urgent one goes first at every school, and so do
its parts. A later version needs its own mark. So that marks don't hold other lessons up for good, a mark *wears
off* after many loads, and a lesson that many urgent ones have passed is *overdue* and takes turns with them.
See examples/exam.plan.

**Silent schools.** A school is *silent* for a stick once it has finished no load at that stick's last 3 stops
there. Among changes that are needed equally, one that only silent stops need goes last, even if it's urgent.

## What's proved
The proofs are about the rules that the schools follow. None says that a lesson ever arrives, or rules out a
panic. These hold for any order of edits, stops, lost sticks and power cuts.
- A stick never holds more than its capacity, or two copies of a part, or two receipts from one school.
- Loading or losing a stick delivers nothing. Only reading a receipt marks a part as received, that's never
  taken back, and a receipt lists just what its school had saved at some time.
- A school holds a change just when it has saved every part. Until then it doesn't show it, and no school has
  it marked as received there.
- A finished load leaves a needed part behind only if it wouldn't fit beside the receipts, even with every
  less needed part taken off. It adds no spare part, and has only the school's newest receipts.
- An edit is saved as it was written, under a new number. No school loses or alters what it has saved, and
  every copy is the same as its author's, urgent mark and all.
- A read saves all that's new unless the power fails. It's cut short just when it leaves something unsaved, and
  finds nothing new only if there is nothing. Reading a stick with nothing new changes nothing.
- Schools with the same changes show the same versions. An edit replaces just the versions that its author
  held, and those that they had replaced.

These are proved of one step alone. That the steps are joined up rightly is only tested.
- A load follows steps 1 to 6 of the order in NOTES.md, and step 8 for a change that isn't split. No part is
  left behind to make room for one that those steps put after it. What goes into each step is partly proved:
  need, being current and being wanted next are, but silence, the count of turns, and when a mark wears off or
  a lesson is overdue are only tested.
- A change's parts add up to its size, and a receipt takes just the room that NOTES.md says.
- A power cut during a load loses nothing that was aboard and was chosen again.
- The timetable is in order, and the remaining stops are the right ones, given which schools are silent.
- The report's counts of schools and receipts are right, and each edit adds just one entry to what the report
  is made from.

`stet prove --list-claims` lists these and the smaller claims.

## What's only tested
- **The command.** Reading a plan, giving the rules the right events, and printing are only tested. On drawn
  plans of four schools, all that's printed is compared with a plain model. The model follows NOTES.md, so it
  would share a mistake there. Mistakes in plans, exit codes and the layout have examples only.
- **Arrival.** On drawn routes of four schools, early lessons and films reach the schools that have power,
  despite early mishaps and new quizzes every week. The tests allow a year for that, up to five with urgent
  edits or a one-way road, and up to ten where a school fills the stick or its power always fails. They keep
  clear of the limits below.
- **Catching up.** A busy route of five schools is at most 5 trips behind after 60, despite an early large
  lesson. A lighter one with urgent exams and up to four large lessons is at most 26 behind after 260.
- **Sharing the room.** Neither receipts nor lessons keep the other off a stick for good.
- **Size.** The scripts in test/ and slow/ run large plans through the built program.

## Limits
Unless it says otherwise, each example has a 1MB stick.

### Busy routes
- If more is written than the sticks can carry, there's no limit on how late a lesson is.
- A nearly full route can fall behind for good. Say the stick goes `Gulu Lira Soroti Mbale Arua Gulu` weekly,
  and Gulu, Soroti and Arua each write 300KB a week, Gulu's being urgent. Add four 900KB atlases at Arua, and
  lessons are still up to 14 weeks late after twenty years. More rarely, a backlog does the like to a route
  that's only 60% full.
- A route that's overloaded for ever can strand lessons, even all of them, with no mishap. It's rare, and the
  known cases have a lesson that about fills the stick written every week. Say the stick goes `Mbale Gulu Soroti
  Lira Gulu` weekly from day 1. Gulu writes a 999,957B atlas on day 3, and a 999,980B lesson every week from day
  31. Each lesson's first turn goes on the load for Mbale, and receipts keep it off on its second, so Soroti and
  Lira get nothing, urgent or not. Marks may also tip such a route into stranding a lesson.

### Large lessons and parts
- Parts can slow other lessons on a full route. A film takes a quarter of the stick or more, and a part that
  nearly fills the stick leaves no room for a quiz. On an overloaded route, the delays multiply at each school
  that passes parts on, and can run to many years.
- Small parts take more writes, and gaps between them make receipts larger.
- A replaced version may wait for as long as current lessons keep coming, even if its replacement is too large
  to travel. If Gulu writes a 200KB quiz every week, and replaces a 900KB atlas that hasn't yet left with one of
  1100KB, Lira gets neither. A `parts` line lets the new one travel.

### Urgent changes
- A steady run of urgent changes can hold an unmarked lesson for 9 trips or more at each school on its way.
- An urgent change keeps its room until a receipt says that it has arrived, or its mark wears off. That takes 36
  loads for a stop that's known to lack it, and 9 for one that there's no word from.
- An urgent exam may miss a trip behind an overdue lesson, and receipts or other urgent changes can keep it off.
- A school can't tell that its loads were lost, so lost sticks wear a mark off though the exam never arrived.

### Lost sticks and one-way roads
- If receipts don't get back, as on a one-way road or a stick that's too small for them, what doesn't fit beside
  an overdue lesson, or beside each week's new urgent one, may never go. A lesson never falls overdue for a stop
  that there's no word from, and one that's overdue stays so until a receipt lists it.
- A load on the way out isn't a turn for the stops after the stick comes back, even if the load on the way back
  is never made. So a large lesson for one of those keeps its place for as long as it fails to arrive. If red
  goes `Gulu Lira Soroti Lira Gulu` and is lost after Soroti every week, Lira's atlas keeps all its quizzes from
  Soroti. More rarely, so can a school that always has power on the way out and never on the way back.

### Silent schools
- A school that seldom has power may wait for a large lesson for as long as the others fill the stick.
- A silent school's known lack goes before no word from a school that has power, for as long as that one is
  never heard from. Say red goes `Gulu Lira Soroti` and is lost after every trip, Soroti is silent for it, and
  blue takes Gulu's quizzes to Soroti first. The atlas that Soroti lacks then fills red, and Lira gets no quiz.
  One receipt from Lira ends that.

### Power that keeps failing during a load
A load erases what isn't staying before it writes, so a school that's itself silent puts what's already aboard
first among equals. It can still keep things from the others, even for good. That can happen to urgent lessons,
and to small ones on a stick with room to spare.
- The school's own lessons and receipt wait for as long as its power fails before they're written.
- A school that finishes one load in three is never silent. On its other loads it erases lessons in
  favor of ones that it may not get to write, and if it ends a trip, the stops before it load nothing
  for the next. That can strand a lesson where the stick calls twice a round and one load always fails.
- A silent school still erases a lesson that a stop only may lack, in favor of one that a stop is known
  to lack. That lasts until it has saved a receipt from that stop.
- It also erases a lesson to make room for receipts, or receipts to make room for a lesson, where both
  won't fit. And it erases a receipt when it has a newer one from the same school.
- Where one school's load fails on every round, putting the next stop's wants first strands a few lessons
  that would get through in the order they were saved.

### Plans and the simulation
- A plan's lines have to end in LF or CR LF. One whose lines end in CR alone is read as a single line. If it
  begins with a comment, it's all taken as that comment, so the program prints `No changes were saved.` and
  exits with 0.
- The simulation assumes that each write is whole or absent, and that nobody forges a receipt. A lesson is a
  name and a size, with no text.

### Time and memory
Every stop takes time for each part that the school has, even with nothing to deliver. It also takes time
for each change, and each part that's still needed, times the schools that remain on the trip. So very long
trips are slow, and so is a backlog that lasts for years. Memory grows with parts times schools, and at
worst with parts times the square of the schools on a trip, since each school counts each part's turns for
every stop ahead. `--summary` saves neither.

| Plan | Stops | Time | Memory |
|-|-:|-:|-:|
| 2,000 changes and 50 schools, on trips round six (test/large.sh) | 7,000 | 1.5 s | 100MB |
| Forty films of 300 parts, on the 5 trips round 50 schools that deliver them (test/idle.sh) | 255 | 5 s | 1.4GB |
| The same, and 60 more trips with nothing to deliver | 3,315 | 10 s | 1.4GB |
| 2,000 lessons of 1MB, and ten trips of a 4GB stick round 200 schools | 2,000 | 20 s | 3GB |

## The code
src/school.stet has a computer's rules. For a load, needs.stet says what the stops lack, outlook.stet works out
how each part stands, and packing.stet chooses what goes on. load_notes.stet keeps the turns, passes and
receipts' waits between loads. src/network.stet joins the schools and sticks, with its lemmas in src/proofs,
and src/simulation.stet plays a plan on it.

src/command has the tests of the whole command, by topic, and src/simulation.tests has the long routes. The
plain model is in src/model_*.tests, and src/sketches.tests draws the plans for it. When a rule changes, change
the model too, and keep the two apart.
