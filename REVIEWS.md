# Reviews

## 2027-01-09, at 999f92f
**No bug was found.** Everything was run from C, against the released library.
- 10,000 random shifts (7 million calls) agreed with a separate brute-force model in every order, list,
  manifest and refusal. They had 1 to 2^63 − 1 trays, shared positions, ties, the extreme numbers, barcodes
  with zero bytes, late and repeated reports, unsealing and rushed trucks. Valgrind was clean on 150 of them.
- In 3,000 more, every parcel of a full loop got off it, with slow staff, and with either no manual handling
  or nine cage tips in ten failing. Failed tips never cost more than one lap.
- Times are near README.md's, and grow about in step up to 100,000 trays and a million trucks or corrections.
  Memory stayed flat over 1.5 million movements. Handing a sorter from thread to thread worked, and so did
  running four at once.

### For the owner to decide
These follow README.md and NOTES.md, but could hurt a user. Each was tried with 10 trays, manual handling at
9, cages of 5 and `max_laps` 3. Unless it says otherwise, chute 0 is at 2, is reserved for 7 and has cage 100,
and parcel A for 7 is tipped there from tray 0 at move 2.

1. **A repeated drop report can list a parcel that never fell.** Confirm A's drop, load B for 7 on tray 0,
   and repeat the report. It's accepted as sorted. Cage 100 lists B, which is still on its tray and is never
   tipped. Nothing in the answer says that no tip was ordered.
2. **A cage with parcels can be on no manifest, with no warning.** Let one truck's cut-off come at move 1, and
   close cage 100, with A in it, before the next is booked. Neither manifest has it. If it's closed under a
   booking, canceling that and booking again loses it too.
3. **A list can vouch for a parcel that the staff were told to pull out.** While A is falling, correct it to
   8, which names cage 100, and then back to 7, which names none. A is listed as sorted. Had it landed first,
   it would stay marked.
4. **A parcel can miss its truck, or go to manual handling, past a free chute.** Add an unreserved chute at 6
   with an empty cage, and load A only after move 3, when its tray has passed chute 0. There's no loan, since
   chute 0 counts as room. With `max_laps` 1, A goes to manual handling at move 9. With a rushed truck that's
   cut off at move 9, A misses it. If chute 0 is reserved for 8 instead, A is tipped at 6.
5. **A loan can seal a cage for nothing.** Take two unreserved chutes at 2 and 6 with part-filled cages, and
   `max_laps` and `busy_threshold` of 1. A parcel that's loaded at the origin seals the cage at 2, one move
   before it gets there. With the change done two moves later, it goes to manual handling.
6. **Unsealing is refused for a cage that a truck took or a loan sealed,** which the ticket doesn't ask for.
   This is the open question in NOTES.md.

These also behave as described, and the owner has already accepted them:
- A correction for a parcel in a closed cage gets the same empty answer as one that's in time, even while the
  cage is waiting for its truck. So does one for a tray's third barcode.
- If B is put on A's tray and scanned before A's tip is answered, B goes on cage 100's list as A's second
  barcode, and A is marked as misplaced.
- A tip that's never answered keeps its parcel circling and its cage from being closed.
- A chute whose tips all fail still counts as room, so A goes to manual handling past a free chute.
