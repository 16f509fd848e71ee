# Notes

## Open questions about the spec
- **What is a lap?** Here a parcel's lap ends each time it reaches the manual chute, wherever it was
  loaded. That keeps every parcel within the allowed laps, but the first one may be short.
- **What if a tray doesn't tip?** The library can only order tips. A parcel whose tip fails, or is
  never answered, can exceed its laps although manual handling has room. It's ordered off at its
  next chance once the failure is reported.
- **What if the address is corrected after the tip was ordered?** The tip isn't recalled. The caller
  is told that it's too late, and the cage's list has the parcel, marked as misplaced.
- **What if a parcel lands in another chute than was ordered?** The drop sensor is believed, so it's
  listed for the cage that it fell into.
- **Does the state have to survive a restart?** The spec doesn't ask for it, so it's only in memory.

## Rules that must always hold
1. A parcel is tipped only into an open cage for its current destination, or into manual handling.
2. No parcel circles more than the allowed laps while manual handling has room.
3. Each cage's list holds exactly the parcels that were confirmed dropped there.
4. No tip is ordered into a cage, or into manual handling, that has no room left for it, counting the
   parcels that are still falling.
5. A cage never changes destination once a parcel is in it or falling toward it.
6. A report that makes no sense is refused and changes nothing. It never stops the control program.
