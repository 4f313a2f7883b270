# Reviews

## 2027-01-07, of commit 0626bda
One bug was found. Nothing panicked or lost data, and no load, receipt or count was wrong.

### What was tried
- Odd plans by hand: a misplaced or misspelled `urgent`, a lesson of that name, comments, CR LF, wide
  characters, the largest sizes and days, one school, an empty plan, bad files and the program's own output.
- 5,000 random plans with parts, marks and mishaps, against a separate checker of the printed reads, loads,
  reasons and report. It followed 4,456 to the end, and the rest until a cut load hid which receipts were
  aboard. With their marks taken off, all 5,000 print what they did before the urgent ticket.
- Some 300,000 repeating routes of 2 to 6 schools and up to 3 sticks, looking for lessons that don't arrive.
  They had weekly lessons, silent schools, failing power, or lessons that fill the stick.
- Large plans, and most of the gaps that README.md and NOTES.md name.

### Bug: a small urgent lesson each trip holds others up for decades, on a route with room to spare
Each trip has 600KB of new lessons for a 1MB stick, of which 200KB is urgent. There's no mishap, and
receipts come home on every trip.

    awk 'BEGIN {
      print "school Gulu\nschool Lira\nschool Soroti\nschool Mbale\nschool Arua\nstick red 1MB"
      print "day 1 edit Gulu atlas1 1MB"
      for (n = 2; n <= 4; n++) print "day 15 edit Gulu atlas" n, "1MB"
      for (n = 0; n < 260; n++) {
        day = "day " 1 + n * 14
        print day, "edit Arua exam" n, "200KB urgent"
        print day, "edit Lira quiz" n, "200KB"
        print day, "edit Mbale notes" n, "200KB"
        print day, "trip red Gulu Lira Soroti Mbale Arua Mbale Soroti Lira Gulu"
      }
    }' | tmp/main --summary

**The right answer** is that everything arrives well within these ten years. Without the word `urgent` it
does, and the last atlas is everywhere by day 243. Rule 8 says that such lessons reach every school, and
NOTES.md that urgent changes may not keep one off for good. The owner has accepted lateness with no limit
only on an overloaded route, and README.md warns of "9 trips or more at each school".

**The program** leaves 331 of the 784 changes undelivered. `atlas2` takes until day 3,057, `atlas3` gets
only to Lira, `atlas4` never leaves Gulu, and Lira's quiz of day 519 isn't at Arua. The atlases do still
move, but ever more slowly. With 5,200 trips, or about 200 years, `atlas3` is everywhere on day 19,297,
`atlas4` is still `not at Mbale, Arua`, and 5,558 changes are undelivered.

It takes an unlucky route to be this bad. Of 20,000 simple ones with no mishap, a few large lessons or a
film, and at most 900KB more a trip, some of it urgent, 85 hadn't delivered an early lesson after 520 trips.
With no marks, 66 of those had delivered them all after 52.

### For the owner to decide
These follow the written rules, but could hurt a user. Each was seen, with a 1MB stick unless it says otherwise.

Not yet in README.md's limits:
1. **Should a route recover from a short backlog?** The stick goes `Gulu Lira Soroti Mbale Arua Gulu` weekly
   from day 1. On each trip's first day Lira writes 300KB, and Mbale 200KB and 300KB, all unmarked. Nothing
   takes over 9 days. Add `day 15 edit Arua atlas 900KB`, and the route falls behind for good: 523 lessons are
   undelivered after ten years, and 1,043 after twenty. This isn't listed as a bug only because the ticket
   says that unmarked plans must print what they did.
2. **Do very long trips matter?** 2,000 lessons of 1MB, and ten trips of a 4GB stick round 200 schools, take
   about a minute and 3.5GB. That's 2,000 stops, where README.md gives 3 seconds for 7,000 on short trips.

Already named in README.md or NOTES.md:

3. **May a delivered exam block a one-way road for ever?** Gulu writes a 900KB atlas and an urgent 200KB exam.
   The stick goes `Gulu Lira` weekly, and is lost after each trip. The exam arrives on day 2, and the atlas
   not in ten years. Unmarked, both are there by day 9.
4. **May an exam wait behind an unmarked lesson?** The ticket says that it goes first. After nine weekly urgent
   quizzes have kept a 900KB atlas off, the atlas goes, and that day's urgent exam is a week late.
5. **May lost sticks wear a mark off?** Gulu has Lira's receipt, and writes twenty 900KB lessons and then an
   urgent exam. After 36 lost loads, the exam arrives last of all, just as if it had no mark.
6. **May a school with bad power strand lessons?** If Lira's always fails after 2 writes, its own urgent 1KB
   exam never leaves. It can strand the others' too, even 10KB ones on a 2MB stick that's nearly all spare
   changes. In 14 of 20,000 routes with such a school, one was missing after 600 rounds, in 6 only with marks.
7. **May a stick that's always lost starve a school that it does reach?** In both of README.md's examples,
   that school got none of 52 quizzes.
8. **May an overloaded route deliver nothing?** In NOTES.md's first question, none of 517 lessons got
   everywhere in ten years.
