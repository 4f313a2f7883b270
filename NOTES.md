# Notes

## Open questions about the spec
None.

## Rules that must always hold
What these say of a change holds for each part too. Rules 7 to 9 hold within README.md's limits.
1. A stick never holds more than its capacity, even if the power fails while it's being loaded.
2. Nobody believes that a school has a change unless it really does. Loading a change doesn't count
   as delivering it, and only the school's own receipt marks it received.
3. A change that a remaining stop needs is never left behind for the sake of one that's needed less.
4. A saved change is never lost or altered, whatever happens to sticks or to the power. Every copy is
   the one that its author wrote, and no number is used twice.
5. Reading a stick twice, or late, does no harm.
6. Schools that have the same changes show the same lessons, and no edit is replaced by one whose
   author didn't know of it.
7. If sticks keep going round, and receipts can get back on them, every change that fits on them
   reaches every school on the way.
8. On a route that keeps running and brings receipts home, a current lesson that fits the stick, or
   whose parts do, reaches every school, even if new lessons never stop being written.
9. A school that has gone silent never keeps new lessons from the others, even while its receipts come
   home on another stick. That outranks getting a lesson to the silent school, in rules 7 and 8.
10. A school decides only from its own disk, the stick and what the technician tells it.
11. A read says `nothing new` only if the stick has nothing new for that school.
12. No school shows a change, or is counted or marked as holding it, until it has saved every part.
13. Every copy of a change carries just the mark that its author gave it.
14. Being wanted at the next stop never outranks need, silence, urgency, turns or being the current version.
15. Every edit in a plan is in the report just once, as a change or as not saved.

## Other rules
- Each part of a split change follows the rules below for a change. It has its own need, turns and
  place in line, and takes one write to load or save. An edit saves all its parts, in order, in one write.
- Completing a change takes no write. Until then it replaces nothing at that school, and an edit there
  doesn't replace it. A part is current unless a change that the school holds has replaced its change.
- A stop is known to lack a change when its newest receipt here doesn't list it, and it didn't write it.
  That goes before a stop that's never been heard from, even if the receipt is stale.
- Edits that cross are both kept, until a school that has both edits the lesson again.
- Receipts count toward a stick's capacity. One takes 8 bytes, and 12 for each run of consecutive
  held changes by one author, and 12 for each run of consecutive parts of one incomplete change. One
  more part makes a receipt newer, even if it then takes less room.
- Receipts go on before changes, and the one that has waited longest goes first. But on every other
  turn of the first needed change that fits the stick, they leave room for it, and take at most half.
- After 9 loads in a row for one next stop that leave off the first receipt in line, receipts leave no
  room on the next, and it isn't a turn for a change that they keep off. That goes for long turns too.
  A receipt that's larger than the stick isn't in line.
- A receipt's wait is counted for each next stop. Of those that have waited equally, the school's own
  goes first, and then the others in the order it first heard from them.
- The first needed change that fits the stick otherwise has a turn even if receipts then keep it off.
- Among changes that are needed equally, one that only silent stops need goes after the others. Next,
  an urgent or overdue one goes first, then the one with the fewest turns for a stop that needs it, then a
  current version before a replaced one, then one that's wanted next, and then the one that was saved first.
- A change is wanted next if the first remaining stop that isn't silent lacks it or may lack it. If there's
  no such stop, none is.
- When the loading school is itself silent, among changes that are needed equally, those already aboard
  go first. That comes before all of the order above.
- The urgent mark takes no room and no write. It counts for nothing in a load where the change is spare,
  or at a school that holds a change which replaces it, and the change's row then doesn't say `urgent`.
- A mark is worn off in a load if some stop that isn't silent needs the change, and the school has loaded it
  enough times for each such stop, counted as for long turns. That's 36 for a stop that's known to lack it,
  and 9 for one that there's no word from. The change then goes as an unmarked one does, and may fall
  overdue, but its row still says `urgent`.
- Once a stop's first receipt is saved, only the 36 apply to it, from zero, so a mark that had worn off
  counts again. The 9 don't count toward long turns.
- A change is waiting if it's current and unmarked, and the first remaining stop that isn't silent is known
  to lack it. It's overdue while it's waiting, once the school has noted 9 different urgent changes against
  it. That isn't printed or passed on.
- A load with marked changes in line that are urgent or overdue notes the one that was saved last. It's
  noted against the waiting changes that are left behind and aren't overdue, as many as would fit an empty
  stick, going down the line. A load that's done over notes nothing.
- Going down the line, the sizes of the parts of all changes that are larger than the stick are added
  up. Once the total has reached a quarter of its capacity, with no rounding, each later such part is put
  back. It goes after what isn't put back and ties with it on all but being wanted next and which was saved
  first. Parts that are put back keep their order, and the first needed change is the first in this new line.
  A part counts toward the total even if it's too large for the stick, and a change that isn't split doesn't.
- Turns are counted for silent stops too, but a change goes by those only if no other stop needs it.
  That holds both for its place in line and for when receipts leave it room, until its turns grow long.
  A known lack at a silent stop still goes before no word from another.
- A load that the power cuts short is a turn once the school's notes are saved, even for a change that
  doesn't get on the stick. If it was doing another over, it counts in the other's place.
- A load that the same school does over, before the stick has made a stop anywhere else, isn't a turn
  for its changes or its receipts. A stop with no power is still a stop. While the stick waits for
  that second load, the first doesn't count on other sticks either. It does count, from the stick's
  next load there, if the stick left with it after all, or was lost. It then counts for all the stops
  that remained, even on a trip that comes back.
- When a trip is planned to leave a school and come back to it, the load on the way out counts only for
  the stops in between, as a turn and toward long turns. It's still packed for all remaining stops.
- When a school saves a newer receipt from a stop, or its first, what that stop still lacks has had
  no turns for it. Turns for other stops stand, and a receipt that's no newer changes nothing.
- Once a school has loaded a change 9 times for a stop that's known to lack it, only the 16th, 25th,
  36th load and so on are turns for that stop. A newer receipt doesn't start this count over.
  Receipts then leave room for it on loads 10 to 16, 26 to 36 and so on, and not on those between. That
  goes by the stop in need that it has had the most loads for.
- Only the plan's `parts` line splits a change. A part, or a change that isn't split, doesn't travel on
  a stick that's smaller than it is.
- There's no limit on how late a lesson is when more is written than the sticks can carry.
- Replaced versions still travel, so that every school gets the whole history. But they may wait
  behind current ones for as long as those keep coming.
- A spare change is never newly put on a stick.
- The technician tells a school the remaining stops, which schools are silent, and whether the stick has
  been elsewhere or was lost since its last load there. The school is also told if the next stop is
  there again, or else which stops come before the trip returns there, if it does.
- The remaining stops are the other schools on the rest of the trip. While there are none, or all are
  silent, those of the stick's next trip are added, and then those of the one after.
- A school is silent, for a stick, once it has finished no load at that stick's last 3 stops there. A
  replacement stick carries on the count.
- A stick makes one trip at a time, so a late trip holds up its next.
- Delays that overlap don't add up, and a lost stick's delay doesn't hold up its replacement.
- A stick that's lost before a trip's first stop is replaced in time for that trip.
- Within a day, mishaps come first, then edits, and then the sticks in the order they're declared.
- Each edit, and each change or receipt that's saved, is one write. A load takes one for the school's
  own notes, one to erase, and one for each receipt and each change that isn't already aboard. A
  receipt that's aboard and unchanged stays through the erase, as a change does.
- An edit with no power isn't saved, and the output says so. Of two cuts on a day, the sooner counts.
- A random mishap falls on the day for which its stop was planned, so it may miss a late stick. A
  random delay is 1 to 7 days, and a random cut comes after 0 to 12 writes.
