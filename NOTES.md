# Notes

## Open questions about the spec
None.

## Rules that must always hold
1. A parcel is tipped only into an open cage for its current destination, or into manual handling. A cage
   that a truck's cut-off took is never open again.
2. No parcel circles more than the allowed laps while manual handling has room, but for one extra lap.
   If each tip is answered within a lap and no manual tip fails, a parcel that has had its laps passes
   manual handling with room once at most, however that fills and empties.
3. Each cage's list has one entry for each drop that was confirmed there, even if the parcel is pulled out,
   and no other. It never vouches for a drop that no tip was waiting for, or for one whose cage a correction
   named for it during that fall or afterward. No misplaced mark is ever taken off.
4. No tip is ordered into a cage, or into manual handling, that has no room left for it, counting the
   parcels that are still falling.
5. A cage never changes destination while a parcel is in it or falling toward it.
6. A report that makes sense is accepted. Any other is refused and changes nothing, and never stops the
   control program.
7. A chute changes destination only by the loan in the orders, since the staff label cages by those. It's
   lent only for a parcel that can still reach it, and never if it's reserved or serves a rushed destination.
8. At most one cage that was sealed for a destination's loans is under the chutes at any time.
9. A manifest is given once, only when all its cages are closed, and agrees with their lists. No closed
   cage's list counts on two manifests, and closing a cage names a truck just when the cage joins it.
10. Unsealing changes no cage's number, destination or list, and nothing at any other chute. So sealing a
    cage that wasn't sealed, and unsealing it straight away, leaves everything as it was.

## Other rules
### Labels and corrections
- A new parcel that's scanned on a tray whose last tip is unanswered counts as the old one's second barcode,
  and isn't tipped until it's loaded.
- A correction may come before its parcel does, and still applies if the parcel is loaded again. It doesn't
  recall a tip that was ordered.
- Two parcels with the same barcode are both sorted and both listed, and a correction applies to both. A cage
  that's named for one of them doesn't mark the other, if that was falling toward another and lands there.

### Tips and laps
- A chute at the manual chute's own position gets a parcel first. That tip can use the extra lap, even if it
  fails at once.
- Which lap is a parcel's last is judged as it reaches the manual chute, by what's then known of it. No
  reading or correction starts its count of laps again, or gives back its extra lap.
- Places in manual handling go to parcels in the order in which they arrive.
- A chute whose tips keep failing still gets tips, and counts as room for its destination, until the
  control program seals or closes its cage and opens no other.
- The drop sensor is believed, even if the cage is sealed or full. A parcel that lands in another chute than
  was ordered is listed for the cage that it fell into. It's sorted if that cage is for its destination, even
  if it was ordered into manual handling.
- A drop at a chute with no cage is refused, and the parcel then has to be reported lost.

### Loans
- A destination's shortfall counts all its waiting parcels, even those that can't reach the chute. Of
  destinations that are equally short, the lowest number borrows first.
- A chute whose cage is missing, full or sealed isn't lent.

### Trucks
- A booking with bad counts is refused for those, whatever its number. A truck's number is free again as
  soon as its booking is replaced or canceled.
- A cut-off goes by the cage's destination, and not its chute's. So it takes a cage that a loan has sealed,
  which still holds that loan's destination back until it's closed. It takes full and hand-sealed ones too.
- A cut-off's trays include a parcel that has to ride on to manual handling, although that one isn't
  waiting and rushes nobody.
- A manifest's counts include misplaced entries. A cage's number may be used again once it's closed, and so
  may be on a manifest twice.

### Order of results
- `unanswered`, `cages_to_change` and the result of a correction are in the order of the chutes'
  numbers, with manual handling last.
