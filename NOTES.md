# Notes
What these rules say of a change holds for each part of a split one too.

## Rules that must always hold
Rules 7 and 8 hold within README.md's limits.
1. A stick never holds more than its capacity, even if the power fails while it's being loaded.
2. No school shows a change, or is counted or marked as holding it, until it has saved every part. Loading
   a change doesn't count as delivering it, and only the school's own receipt marks it received.
3. A change that a remaining stop needs is never left behind for the sake of one that's needed less.
4. A saved change is never lost or altered, whatever happens to sticks or to the power. Every copy is the
   one that its author wrote, with just the mark that its author gave it, and no number is used twice.
5. Reading a stick twice, or late, does no harm. A read says `nothing new` only if the stick has nothing
   new for that school.
6. Schools that have the same changes show the same lessons, and no edit is replaced by one whose author
   didn't know of it.
7. If sticks keep going round, and receipts can get back on them, every change that fits on them, or whose
   parts do, reaches every school on the way. A current one does so even if new lessons never stop.
8. A school that has gone silent never keeps new lessons from the others, even while its receipts come
   home on another stick. That outranks getting a lesson to the silent school, in rule 7.
9. A school decides only from its own disk, the stick and what the technician tells it.
10. Being wanted at the next stop never outranks need, silence, urgency, turns or being the current version.
11. Every edit in a plan is in the report just once, as a change or as not saved.

## Other rules

### The stops ahead
- The *remaining stops* are the other schools on the rest of the trip. While there are none, or all are
  silent, those of the stick's next trip are added, and then those of the one after.
- The *first stop* is the first of them, and the *next stop* is the first that isn't silent, if any.
- A replacement stick carries on the count of stops that makes a school silent.
- The technician tells a school the remaining stops, which schools are silent, and whether the stick has
  been elsewhere or was lost since its last load there. The school is also told if the stick will stop
  there again straight away, or else which stops come before the trip returns there, if it does.

### The order of a load
Receipts go on first. Then each change goes on if it still fits, in the order below, where each step only
breaks the ties of those above it. A spare change is in line only if it's already aboard.
1. What a remaining stop is known to lack goes first, then what one may lack, and then what's spare. A stop
   is known to lack a change that it didn't write if its newest receipt here doesn't list it, however
   stale that is. It may lack one if there's no word from it. Silent stops count here.
2. If the loading school is itself silent, what's already aboard goes first.
3. What only silent stops need goes last.
4. A change goes first if its urgent mark counts, or if it's overdue.
5. The change with the fewest turns for a stop that needs it goes first. Silent stops are left out, unless
   no other stop needs it.
6. A current version goes before a replaced one.
7. A part that's put back goes last.
8. What the next stop lacks or may lack goes first.
9. What was saved first goes first.

To find what's *put back*, the line is formed without step 7. Going down it, the sizes of the parts of all
split changes that are larger than the stick are added up, even parts that are too large for it. Once the
total has reached a quarter of the capacity, with no rounding, each later such part is put back.

The *leader* is the first needed change in the final line that would fit an empty stick.

### Turns
- A load is a turn for each change that it takes, for each stop that needs it, silent or not. It's one for
  the leader too, even if receipts keep that off.
- When a school saves a newer receipt from a stop, or its first, that stop's turns start over.
- Turns grow *long* once a school has loaded a change 9 times for a stop that's known to lack it. Only the
  16th, 25th, 36th load and so on are then turns for that stop. Loads from before the stop's first receipt
  aren't in this count, and a newer receipt doesn't start it over.
- When a trip is planned to leave a school and come back to it, the load on the way out is packed for all
  remaining stops. But it counts only for those in between, as a turn and toward long turns.
- A load that the same school does over, before the stick has made a stop anywhere else, counts for nothing
  toward turns, overdue lessons or receipts' waits. A stop with no power is still a stop. While the stick
  waits for that second load, the first doesn't count on other sticks either. It does count, from the
  stick's next load there, if the stick left with it after all, or was lost. It then counts for all the
  stops that remained, even on a trip that comes back.
- A load that the power cuts short counts once the school's notes are saved, even for a change that doesn't
  get on the stick. If it was doing another over, it counts in the other's place.

### Receipts
- A receipt takes 8 bytes, and 12 for each run of consecutive held changes by one author, and 12 for each
  run of consecutive parts of one incomplete change. One more part makes a receipt newer, even if it then
  takes less room. One that's larger than the stick isn't in line.
- The receipt that has waited longest for the load's first stop goes first. Of those that have waited
  equally, the school's own goes first, and then the others in the order it first heard from them.
- On the leader's first turn, as step 5 counts them, and on every other one after, receipts leave room for
  it and take at most half the stick. Once its turns are long, they do so on loads 10 to 16, 26 to 36 and
  so on. That goes by the stop in need, silent or not, that it has had the most loads for.
- After 9 loads in a row for one first stop that leave off the first receipt in line, the following load
  has no leader. So receipts leave no room, and it isn't a turn for a change that they keep off.

### Urgent and overdue changes
- The urgent mark takes no room and no write. It counts for nothing in a load where the change is spare,
  or at a school that holds a change which replaces it, and the change's row then doesn't say `urgent`.
- A mark is *worn off* in a load if some stop that isn't silent needs the change, and the school has loaded
  it enough times for each such stop, counted as for long turns. That's 36 for a stop that's known to lack
  it, and 9 for one that there's no word from. The change then goes as an unmarked one does, and may fall
  overdue, but its row still says `urgent`. A stop's first receipt starts the 36 from zero, so a mark that
  had worn off counts again.
- A change is *waiting* if it's current and unmarked, and the next stop is known to lack it. It's *overdue*
  while it's waiting, once the school has noted 9 different urgent changes against it. That isn't printed
  or passed on.
- A load with marked changes in line that are urgent or overdue notes the one that was saved last. It's
  noted against the waiting changes that are left behind and aren't overdue, as many as would fit an empty
  stick, going down the line.

### Versions
- Edits that cross are both kept, until a school that has both edits the lesson again.
- Replaced versions still travel, so that every school gets the whole history.
- Until a change is complete at a school, it replaces nothing there, and an edit there doesn't replace it.
  A part is current unless a change that the school holds has replaced its change.

### Writes and power cuts
- An edit takes one write, and saves all its parts in order. Each part or receipt that a read saves takes
  one, and completing a change takes none.
- A load takes one write for the school's own notes, one to erase, and one for each receipt and each part
  that isn't already aboard. A receipt that's aboard and unchanged stays through the erase, as a part does.
- Of two cuts on a day, the sooner counts.

### The timetable
- Within a day, mishaps come first, then edits, and then the sticks in the order they're declared.
- A stick makes one trip at a time, so a late trip holds up its next.
- Delays that overlap don't add up, and a lost stick's delay doesn't hold up its replacement.
- A stick that's lost before a trip's first stop is replaced in time for that trip.
- A random mishap falls on the day for which its stop was planned, so it may miss a late stick. A random
  delay is 1 to 7 days, and a random cut comes after 0 to 12 writes.
