# Notes

## Open questions about the spec
- **When is a stop "known to lack" a change?** We say: when its newest receipt here doesn't list the
  change, and it didn't write it. A stop that has sent no receipt isn't known to lack anything, but
  probably does. So there are three ranks: *lacked*, then *unheard*, then *spare*.
- **Do receipts count toward a stick's capacity?** We say yes, since they are part of its contents.
- **What if two schools edit one lesson without knowing of each other?** We keep both versions, side
  by side, until a school that has both edits the lesson again.

## Rules that must always hold
1. A stick never holds more than its capacity, even if the power fails while it's being loaded.
2. Nobody believes that a school has a change unless it really does. Loading a change doesn't count
   as delivering it, and only the school's own receipt marks it received.
3. A change that a remaining stop needs is never left behind for the sake of one that's needed less.
4. A saved change is never lost, whatever happens to sticks or to the power.
5. Reading a stick twice, or late, does no harm.
6. Schools that have the same changes show the same lessons, and no edit is replaced by one whose
   author didn't know of it.
7. If sticks keep going round, every change that fits on them reaches every school on the way.
