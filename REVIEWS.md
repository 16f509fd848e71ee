# Reviews

## 2027-01-09, at 999f92f
**No bug was found.** Everything was run from C, against the released library.
- 10,000 random shifts (7 million calls) agreed with a separate brute-force model in every order, list,
  manifest and refusal. They had 1 to 2^63 − 1 trays, shared positions, ties, the extreme numbers, barcodes
  with zero bytes, late and repeated reports, unsealing and rushed trucks. Valgrind was clean on 150 of them.
- In 3,000 more, every parcel of a full loop got off it, with slow staff, and with either no manual handling
  or nine cage tips in ten failing. Failed tips never cost more than one lap.
- Times are near README.md's, and grow about in step up to 100,000 trays and a million trucks or corrections.
  Memory stayed flat over 1.5 million movements. Handing a sorter from thread to thread worked, and so did
  running four at once.

### For the owner to decide
These follow README.md and NOTES.md, but could hurt a user. Each was tried with 10 trays, manual handling at
9, cages of 5 and `max_laps` 3. Unless it says otherwise, chute 0 is at 2, is reserved for 7 and has cage 100,
and parcel A for 7 is tipped there from tray 0 at move 2.

1. **A repeated drop report can list a parcel that never fell.** Confirm A's drop, load B for 7 on tray 0,
   and repeat the report. It's accepted as sorted. Cage 100 lists B, which is still on its tray and is never
   tipped. Nothing in the answer says that no tip was ordered.
2. **A cage with parcels can be on no manifest, with no warning.** Let one truck's cut-off come at move 1, and
   close cage 100, with A in it, before the next is booked. Neither manifest has it. If it's closed under a
   booking, canceling that and booking again loses it too.
3. **A list can vouch for a parcel that the staff were told to pull out.** While A is falling, correct it to
   8, which names cage 100, and then back to 7, which names none. A is listed as sorted. Had it landed first,
   it would stay marked.
4. **A parcel can miss its truck, or go to manual handling, past a free chute.** Add an unreserved chute at 6
   with an empty cage, and load A only after move 3, when its tray has passed chute 0. There's no loan, since
   chute 0 counts as room. With `max_laps` 1, A goes to manual handling at move 9. With a rushed truck that's
   cut off at move 9, A misses it. If chute 0 is reserved for 8 instead, A is tipped at 6.
5. **A loan can seal a cage for nothing.** Take two unreserved chutes at 2 and 6 with part-filled cages, and
   `max_laps` and `busy_threshold` of 1. A parcel that's loaded at the origin seals the cage at 2, one move
   before it gets there. With the change done two moves later, it goes to manual handling.
6. **Unsealing is refused for a cage that a truck took or a loan sealed,** which the ticket doesn't ask for.
   This is the open question in NOTES.md.

These also behave as described, and the owner has already accepted them:
- A correction for a parcel in a closed cage gets the same empty answer as one that's in time, even while the
  cage is waiting for its truck. So does one for a tray's third barcode.
- If B is put on A's tray and scanned before A's tip is answered, B goes on cage 100's list as A's second
  barcode, and A is marked as misplaced.
- A tip that's never answered keeps its parcel circling and its cage from being closed.
- A chute whose tips all fail still counts as room, so A goes to manual handling past a free chute.

## 2027-01-09, at ca450d2
**One bug was found.** This review looked where the last one didn't: at manual handling that fills and empties,
at whether lending does what its description says, and at the edge between C and the library. Everything was
run from C, against the released library. Unless an input says otherwise, it has 10 trays, manual handling
for 5 at position 9, `max_laps` 3, `max_unread_laps` 1, `busy_threshold` 3, `cage_change_moves` 2 and cages
of 5. Chute n has cage 100 + n, and each tip is confirmed at once.

### Bug: a blocked chute keeps a parcel circling, past manual handling that has room
**Input.** Manual handling holds 1. The one chute is at 7, and is reserved for 7. Before move 1, tray 0 gets A
for 7. Each tip of A into the chute is reported as failed two moves later. After moves 3, 13, 23 and so on,
tray 7 gets an unread parcel. That drops into manual handling at move 6, 16, 26…, and is cleared after the
next move. So manual handling is empty every time that A reaches it.

**Right answer.** A is tipped into manual handling by move 39. SPEC.md says that no parcel circles more than the
allowed laps while manual handling has room. NOTES.md's rule 2 says that failed tips into cages, "however often,
add one lap at most if each is answered within a lap". Its two exceptions, a failed manual tip and a tip that's
never answered, don't apply. With no cage at the chute, A does leave at move 29, and with no unread parcels, at 39.

**What it did.** It ordered A into the blocked chute at moves 7, 17, 27 and on every lap after. At move 10,000,
A had passed an empty manual handling 1,000 times. Neither `another_lap` nor `unanswered` ever named it.

It happens at full size too. Take 800 trays, 120 chutes and manual handling for 40, and block the last chute, whose
failures are reported 100 moves later. In a shift with manual handling full 3% of the time, 16 parcels passed it
two to four times when they'd had their laps and it had room. With it full 58% of the time, some did so 21 times.
With failures reported before the tray reached manual handling, none did.

README.md's Failed tips allows each of these tips, since manual handling is full at that moment. But no document
says that a moment of that on each lap lifts the limit on laps altogether.

### For the owner to decide
An owner could want each of these, but they could hurt a user. In the first two, the documents say otherwise.

1. **The chute that's lent isn't always the one that would be missed least.** Take unreserved chutes at 2 and 6.
   A for 1, on tray 0, drops into chute 0 at move 2. After move 20, tray 0 gets B for 2, which borrows chute 1.
   After move 21, trays 1 to 3 get parcels for 7. Move 22 lends them chute 1, which B needs, though they may have
   chute 0, which nobody would miss. That spares a part-filled cage, but B goes to manual handling at move 49.
2. **Between empty cages, the one with the least room doesn't go first,** as NOTES.md reads. With unreserved chutes
   at 2 and 4, whose cages hold 10 and 5, one parcel borrows chute 0.
3. **A parcel can miss its truck without being reported as left behind.** Chute 0 is at 2 and reserved for 7, tray 0
   has A for 7, and the cut-off is at move 2. Answer that move's tip with `tip_failed`, as README.md says to for a
   missed movement. The cut-off names no trays, and the manifest is empty.
4. **A cage with one place left counts as a whole cageful, even in a rush.** Chute 0 is as in 3, with four parcels in
   its cage, and an unreserved chute at 6 has an empty one. `cage_change_moves` is 10. After move 10, trays 0 to 4
   get parcels for 7, and a truck is booked with 11 for both counts. There's no loan. If nobody changes the full
   cage, four of the five pass the free chute and miss the truck.
5. **A repeated failure report cancels the parcel's next tip.** Chutes at 2 and 3 are reserved for 7. A's tip fails at
   move 2, it's tipped into chute 1 at move 3, and the first report is repeated. Cage 101 can then be closed with A
   falling into it. Its list is empty, and A's drop goes on the next cage's list.
6. **A correction for a parcel in manual handling gets the same empty answer as one that's in time,** so nothing
   tells the staff that its label is out of date.

### Also tried, with nothing wrong
- The demo prints the same as C99, C11 and C2x, linked statically, with link-time optimization and with sanitizers.
  The header compiles as C++. The shift is clean under sanitizers, gives the same totals on every run, and has
  README.md's 1.7% and 0.8%.
- Null and empty barcodes and lists, junk in absent values, buffers that are overwritten after a call, a moved sorter,
  a fork, a 16 KB stack, and a list that outlives its sorter and is freed by another thread. Valgrind was clean on the
  last five, and on running out of memory inside `sorter_TRY` under some 600 limits.
- Booking again with 100,000 gathered cages, 100,000 uncollected manifests, a huge loop that has emptied,
  destinations that differ only in their high bits, and a 16 MB barcode. None took over 30 ms a call.
- A correction takes longer as the cages fill, which README.md's times leave out. It's about 40 microseconds with
  120 cages of 60, and 10 ms with 1,500 of 500. After two million were forgotten, about 100 MB stayed in use.
