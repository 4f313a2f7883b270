# Reviews

## 2027-01-07, of commit 0626bda
One bug was found. Nothing panicked or lost data, and no load, receipt or count was wrong.

### What was tried
- Odd plans by hand: a misplaced or misspelled `urgent`, a lesson of that name, comments, CR LF, wide
  characters, the largest sizes and days, one school, an empty plan, bad files and the program's own output.
- 5,000 random plans with parts, marks and mishaps, against a separate checker of the printed reads, loads,
  reasons and report. It followed 4,456 to the end, and the rest until a cut load hid which receipts were
  aboard. With their marks taken off, all 5,000 print what they did before the urgent ticket.
- Some 300,000 repeating routes of 2 to 6 schools and up to 3 sticks, looking for lessons that don't arrive.
  They had weekly lessons, silent schools, failing power, or lessons that fill the stick.
- Large plans, and most of the gaps that README.md and NOTES.md name.

### Bug: a small urgent lesson each trip holds others up for decades, on a route with room to spare
Each trip has 600KB of new lessons for a 1MB stick, of which 200KB is urgent. There's no mishap, and
receipts come home on every trip.

    awk 'BEGIN {
      print "school Gulu\nschool Lira\nschool Soroti\nschool Mbale\nschool Arua\nstick red 1MB"
      print "day 1 edit Gulu atlas1 1MB"
      for (n = 2; n <= 4; n++) print "day 15 edit Gulu atlas" n, "1MB"
      for (n = 0; n < 260; n++) {
        day = "day " 1 + n * 14
        print day, "edit Arua exam" n, "200KB urgent"
        print day, "edit Lira quiz" n, "200KB"
        print day, "edit Mbale notes" n, "200KB"
        print day, "trip red Gulu Lira Soroti Mbale Arua Mbale Soroti Lira Gulu"
      }
    }' | tmp/main --summary

**The right answer** is that everything arrives well within these ten years. Without the word `urgent` it
does, and the last atlas is everywhere by day 243. Rule 8 says that such lessons reach every school, and
NOTES.md that urgent changes may not keep one off for good. The owner has accepted lateness with no limit
only on an overloaded route, and README.md warns of "9 trips or more at each school".

**The program** leaves 331 of the 784 changes undelivered. `atlas2` takes until day 3,057, `atlas3` gets
only to Lira, `atlas4` never leaves Gulu, and Lira's quiz of day 519 isn't at Arua. The atlases do still
move, but ever more slowly. With 5,200 trips, or about 200 years, `atlas3` is everywhere on day 19,297,
`atlas4` is still `not at Mbale, Arua`, and 5,558 changes are undelivered.

It takes an unlucky route to be this bad. Of 20,000 simple ones with no mishap, a few large lessons or a
film, and at most 900KB more a trip, some of it urgent, 85 hadn't delivered an early lesson after 520 trips.
With no marks, 66 of those had delivered them all after 52.

### For the owner to decide
These follow the written rules, but could hurt a user. Each was seen, with a 1MB stick unless it says otherwise.

Not yet in README.md's limits:
1. **Should a route recover from a short backlog?** The stick goes `Gulu Lira Soroti Mbale Arua Gulu` weekly
   from day 1. On each trip's first day Lira writes 300KB, and Mbale 200KB and 300KB, all unmarked. Nothing
   takes over 9 days. Add `day 15 edit Arua atlas 900KB`, and the route falls behind for good: 523 lessons are
   undelivered after ten years, and 1,043 after twenty. This isn't listed as a bug only because the ticket
   says that unmarked plans must print what they did.
2. **Do very long trips matter?** 2,000 lessons of 1MB, and ten trips of a 4GB stick round 200 schools, take
   about a minute and 3.5GB. That's 2,000 stops, where README.md gives 3 seconds for 7,000 on short trips.

Already named in README.md or NOTES.md:

3. **May a delivered exam block a one-way road for ever?** Gulu writes a 900KB atlas and an urgent 200KB exam.
   The stick goes `Gulu Lira` weekly, and is lost after each trip. The exam arrives on day 2, and the atlas
   not in ten years. Unmarked, both are there by day 9.
4. **May an exam wait behind an unmarked lesson?** The ticket says that it goes first. After nine weekly urgent
   quizzes have kept a 900KB atlas off, the atlas goes, and that day's urgent exam is a week late.
5. **May lost sticks wear a mark off?** Gulu has Lira's receipt, and writes twenty 900KB lessons and then an
   urgent exam. After 36 lost loads, the exam arrives last of all, just as if it had no mark.
6. **May a school with bad power strand lessons?** If Lira's always fails after 2 writes, its own urgent 1KB
   exam never leaves. It can strand the others' too, even 10KB ones on a 2MB stick that's nearly all spare
   changes. In 14 of 20,000 routes with such a school, one was missing after 600 rounds, in 6 only with marks.
7. **May a stick that's always lost starve a school that it does reach?** In both of README.md's examples,
   that school got none of 52 quizzes.
8. **May an overloaded route deliver nothing?** In NOTES.md's first question, none of 517 lessons got
   everywhere in ten years.

## 2027-01-08, of commit cfa2cb4
The code is as it was in the review above, whose bug and questions still stand. This one looked elsewhere, and
found one more bug, which is about speed. Nothing panicked, and no stop, version or report was wrong.

### What was tried
- 5,000 random plans of up to 9 schools and 4 sticks, with overlapping trips, delays, losses and cuts. Separate
  checkers agreed on the day of every stop, and on which versions and conflicts each school shows, the latter
  with `--mishaps` too. Putting the days in reverse, moving them to the largest, reading every stick twice and
  repeating every cut changed nothing that it shouldn't.
- Networks of up to 14 schools and 6 sticks of mixed sizes, with branches and trips that alternate, and no
  mishap. In 12,000 where the writing stops, everything arrived. In 5,200 where light writing never stops, every
  early lesson that wasn't replaced did. So did the atlases on some 11,000 simple routes with quizzes.
- Odd options, a plan cut short at each byte, given twice or through a link, and other encodings and line ends.
- Many schools, sticks, edits, versions, parts and cuts, each in turn. Four large unmarked plans print what they
  did before the urgent ticket, and about as fast, on a noisy machine.
- The two gaps in README.md that the last review left. The one for a known lack is question 3 below. A silent
  school erasing lessons for receipts, or the reverse, held a lesson up for four weeks at most in 180 tries.

### Bug: minutes go on trips that have nothing left to deliver
Forty films go round 50 schools, every eight weeks for ten years. That's 12,000 parts and 3,315 stops.

    awk 'BEGIN {
      for (n = 0; n < 50; n++) { print "school s" n; route = route " s" n }
      print "stick red 4GB\nparts 1MB"
      for (n = 0; n < 40; n++) print "day 1 edit s0 film" n, "300MB"
      for (n = 0; n < 65; n++) print "day", 1 + n * 56, "trip red" route, "s0"
    }' | tmp/main

**The right answer** is this output in seconds. README.md says that "time grows with parts times stops", and
test/films.sh takes 3.6 seconds here for 10,000 parts and 1,485 stops, which makes this about 10.

**The program** takes 2 minutes 20 seconds. Every film and receipt has arrived within five trips, which take 14
seconds by themselves. The other two minutes go on stops that all read `nothing new` and load nothing that's
needed. With the same films and about 2,040 stops, 10 schools take 10 seconds, 25 take 39, and 50 take 104 and
1.4GB. So the time grows with the schools on a trip as well, which README.md doesn't say.

The output is right, and `parts 10MB` is twenty times as fast, so this is the lesser bug. Question 2 above met
the like at 200 schools. It's counted now since it shows at the sizes that README.md gives as taking seconds.

### For the owner to decide
Each was seen, with a 1MB stick.
1. **Should `--summary` mention an edit that wasn't saved?** NOTES.md says that "the output says so", but only
   the full output does. Gulu writes a 20KB quiz on each of 52 weekly trips `Gulu Lira Gulu`, from day 1. With
   `--mishaps 30 --seed 13 --summary`, random cuts stop two from being saved. The report has the other 50, all
   `everywhere`, and no word of those two, so the run looks like a full success.
2. **May a version that can't travel hold back one that can?** On those trips Gulu writes a 200KB quiz each week,
   and a 900KB atlas on day 2, which reaches Lira on day 9. Add `day 3 edit Gulu atlas 1100KB`, with no `parts`
   line, and Lira has no atlas at all after ten years. NOTES.md lets a replaced version wait behind current
   ones, but here its replacement can never arrive.
3. **May a silent school erase a lesson for one that it never writes?** README.md names this gap. Blue takes
   Gulu's 900KB atlas `Gulu Mbale Lira` once, and then Lira writes 900KB of maps. Red goes `Gulu Lira Soroti
   Mbale` weekly and is lost after each trip, and Lira's power always fails after 2 writes. Red leaves Lira with
   no lesson aboard, and Soroti has no atlas after ten years. Without the maps, it has it on day 10.
4. **Should a plan whose lines end in CR alone be refused?** If it begins with a comment, as examples/term.plan
   does, all of it is taken as that comment. The program prints `No changes were saved.` and exits with 0.
