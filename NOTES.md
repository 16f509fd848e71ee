# Notes

## Open questions about the spec
None.

## Rules that must always hold
1. A parcel is tipped only into an open cage for its current destination, or into manual handling.
2. No parcel circles more than the allowed laps while manual handling has room, but for one extra lap.
   If each tip is answered within a lap and no manual tip fails, a parcel that has had its laps passes
   manual handling with room once at most, however that fills and empties.
3. Each cage's list has one entry for each drop that was confirmed there, and no other. No misplaced
   mark is ever taken off.
4. No tip is ordered into a cage, or into manual handling, that has no room left for it, counting the
   parcels that are still falling.
5. A cage never changes destination once a parcel is in it or falling toward it.
6. A report that makes no sense is refused and changes nothing. It never stops the control program.
7. A report that makes sense is accepted.
8. A chute changes destination only by the loan in the orders, since the staff label cages by those. A
   reserved chute never does.
9. At most one cage that was sealed for a destination's loans is under the chutes at any time.
10. A chute is lent only for a parcel that can still reach it.
11. After a truck's cut-off, no tip is ordered into a cage that it took.
12. A manifest is given once, only when all its cages are closed, and agrees with their lists. No closed
    cage's list counts on two manifests.
13. A chute is never lent away from a rushed destination.
14. Unsealing changes no cage's number, destination or list, and nothing at any other chute.
15. Sealing a cage that wasn't sealed, and unsealing it straight away, leaves everything as it was.
16. A list never vouches for a drop that no tip was waiting for, or for one whose cage a correction named
    for it during that fall or afterward.
17. Closing a cage names a truck just when the cage joins that truck.

## Other rules
- A parcel is tipped into the first cage that it reaches that may take it. Of chutes that share a
  position, the lowest number comes first, and manual handling comes last.
- A parcel's lap ends each time that it reaches the manual chute, wherever it was loaded, so the first
  may be short.
- A tray whose tip is unanswered isn't tipped again, even into manual handling. So it circles for as long
  as that tip is unanswered.
- The last allowed lap, from which a parcel can use its extra one, is judged as it reaches the manual chute.
  So it's sooner if the parcel then has no destination, or two barcodes. Once the extra lap is used, no later
  reading or correction gives it back.
- A tip into a chute at the manual chute's own position can use the extra lap, even if it fails at once.
- A tray can't be loaded until its last tip is answered. If a new parcel on it is scanned anyway, that
  counts as the old one's second barcode, and the new one isn't tipped until it's loaded.
- A chute whose tips keep failing still gets tips, and counts as room for its destination, until the
  control program seals or closes its cage and opens no other.
- A parcel with no known destination goes to manual handling after `max_unread_laps`. That includes one
  whose barcode was read without a destination.
- A later reading of the same barcode replaces the label's destination, unless it has none.
- A tray on which two different barcodes were read goes to manual handling at its first chance, and no
  correction changes that.
- A correction outranks every reading of the label, may come before the parcel does, and still applies
  if the parcel is loaded again. It doesn't give the parcel more laps.
- A correction doesn't recall a tip that was ordered. It names the cage instead.
- Closed cages' lists aren't remembered, so a correction for a parcel in one gets the same empty result
  as one that's in time. That's so even if the cage is on a manifest that hasn't been collected.
- Two parcels with the same barcode are both sorted and both listed, and a correction applies to both. A cage
  that's named for one of them doesn't mark the other, if that was falling toward another and lands there.
- A parcel that's pulled out of a cage stays on its list.
- The drop sensor is believed, so a parcel that lands in another chute than was ordered is listed for the
  cage that it fell into. It's sorted if that cage is for its destination, even if it was ordered into
  manual handling.
- A confirmed drop is accepted even into a sealed or full cage, or from a tray that wasn't tipped. It's
  refused at a chute with no cage, and the parcel then has to be reported lost.
- Places in manual handling go to parcels in the order in which they arrive.
- A cage's number can't be under two chutes at once, but may be used again after it's closed.
- `unanswered`, `cages_to_change` and the result of a correction are in the order of the chutes'
  numbers, with manual handling last.
- A destination's shortfall counts all its waiting parcels, even those that can't reach the chute.
- At most one chute changes destination with each movement. One whose cage is missing, full or sealed
  isn't lent until it has a cage with room, whether that's new or unsealed.
- A cage that a truck took or a loan sealed stays sealed until it's closed, even if it was also sealed by
  hand, or is empty because its tips failed. If it's both, unsealing is refused for the truck.
- A chute that has had no room for more than `cage_change_moves` stops counting as room for its
  destination, which may then borrow another. Rule 9 still applies.
- A borrower takes the cheapest chute that it may have. A chute costs the parcels that it would leave without
  room, plus its tips since it was last lent, plus 1 for an empty cage or `busy_threshold` for one that has
  to be sealed. Those tips count for half as much each time that tray 0 reaches the origin. So an empty cage
  that a parcel needs can go before an idle part-filled one.
- Of chutes that cost the same, those with empty cages go first, by lowest number, whatever their sizes. The
  others go by least room left, and then by lowest number.
- Of destinations that are equally short, the lowest number borrows first, though on the rushed turns a
  nearer cut-off outranks both.
- A booking with bad counts is refused for those, whatever its number. A truck's number is free again as
  soon as its booking is replaced or canceled.
- A truck that's past its cut-off has no booking, so canceling or booking its destination leaves it alone.
- A cut-off goes by the cage's destination, and not its chute's. So it takes a cage that a loan has sealed,
  which still holds that loan's destination back until it's closed. It takes full and hand-sealed ones too.
- A cut-off's trays include a parcel that has to ride on to manual handling, although that one isn't
  waiting and rushes nobody. They leave out one that's falling, wherever to, even if its tip then fails.
- A cage that no cut-off took is on no manifest if it's closed while its destination has no booking.
  Closing it gives no truck. Nor does closing an empty cage, even one that a truck took.
- A manifest's counts include misplaced entries. A cage's number that was used again may be on it twice.
- A chute serves the destination on its sign, which is the one that it's reserved for or was last lent to.
- The state is only in memory, and doesn't survive a restart.
