# Parcel Loop Sorter
This library decides where each parcel on a tilt-tray sorter should drop. It's written in Stet, for the sorter's
C control program to call. That program keeps the motors and scanners, and reports what its sensors see. The
library says which tray to tip where, which parcels go around again and when a chute should change destination.
It issues a contents list for every closed cage, and a manifest for every truck.

It's proved that a parcel is tipped only into an open cage for its destination or into manual handling, and that
each list holds just the drops that were confirmed there. The choice of which chute to lend, and the C interface,
are only tested. [What's proved](#whats-proved) and [What's only tested](#whats-only-tested) give the details.
Read the [limits](#limits) too before you rely on it.

## How the sorter works
Parcels ride a loop of *trays*, one parcel to a tray. A *movement* carries every tray on by one position. Positions
are counted from 0, downstream from a point that you choose, which is the *origin*. Trays are numbered from 0 in the
order in which they pass the origin.

*Chutes* stand beside the loop, and each has a *cage* under it that collects parcels for one destination. When a
parcel reaches such a cage, the library orders a *tip*. The parcel then counts as *falling* until the program answers
that it dropped, stayed on its tray or was lost. A cage is *unused* while no parcel is in it or falling toward it.
One that's *sealed* gets no more tips. A cage is *closed* when it's taken away, and the library then issues its list.

One more chute leads to *manual handling*, where the staff deal with the parcels that the loop can't sort. A parcel
ends a *lap* each time that it reaches this manual chute, wherever it was loaded, so its first lap may be short. At
the end of its last allowed lap it's tipped there, if there is room.

A parcel is *waiting* if its destination is known, it isn't falling, and a failed tip isn't keeping it from the cages
(see [Failed tips and the extra lap](#failed-tips-and-the-extra-lap)). There are usually more destinations than chutes,
so the library *lends* chutes to the destinations whose parcels are waiting. A chute *serves* the destination that
it's reserved for, or that it was last lent to.

## A first program
This program sorts one parcel, and prints the list of its cage. Save it as example.c in the project's folder.
```c
#include <inttypes.h>
#include <stdio.h>
#include <stdlib.h>
#include "sorter.h"

// A result's `kind` is 0 if the call was accepted. Otherwise its `failed` gives the reason.
#define CHECK(result) do { if ((result).kind != 0) exit(1); } while (0)

int main(void) {
  // There are ten trays, and one chute, which is at position 2 and reserved for destination 7.
  sorter_ChutePlan chute = {.position = 2, .reserved_for = {true, 7}, .cage_capacity = 5};
  sorter_Settings settings = {
    .tray_count = 10,
    .chutes = {.data = &chute, .size = 1},
    .manual = {.position = 9, .capacity = 5, .max_laps = 3, .max_unread_laps = 1},
    .lending = {.busy_threshold = 3, .cage_change_moves = 2},
  };
  sorter_SorterOrRefusal made = sorter_Sorter_new(&settings, 0);  // Tray 0 is at the origin.
  CHECK(made);
  sorter_Sorter *sorter = &made.ok;
  CHECK(sorter_Sorter_open_cage(sorter, 0, 100));  // Cage 100 goes under chute 0.

  // A parcel is put on tray 0, and a scanner reads its barcode and destination.
  sorter_Bytes barcode = {(const uint8_t *)"JD01", 4};
  CHECK(sorter_Sorter_load(sorter, 0));
  CHECK(sorter_Sorter_read_label(sorter, 0, barcode, (sorter_IntOrNone){true, 7}));

  // The loop moves twice, as trays 1 and 2 reach the origin.
  for (int tray = 1; tray <= 2; tray++) {
    sorter_OrdersOrRefusal orders = sorter_Sorter_advance(sorter, tray);
    CHECK(orders);
    for (size_t i = 0; i < orders.ok.tips.size; i++) {
      sorter_Tip *tip = &orders.ok.tips.data[i];
      printf("Tip tray %" PRId64 "\n", tip->tray);

      // A real program makes this call later, when the drop sensor sees the parcel.
      CHECK(sorter_Sorter_confirm_drop(sorter, tip->tray, &tip->exit));
    }
    sorter_drop_Orders(&orders.ok);
  }

  sorter_ContentsOrRefusal list = sorter_Sorter_close_cage(sorter, 0);
  CHECK(list);
  for (size_t i = 0; i < list.ok.parcels.size; i++) {
    sorter_Entry *entry = &list.ok.parcels.data[i];
    if (!entry->barcode.is_some) continue;  // An unread parcel can fall in by accident.
    printf("Cage %" PRId64 " holds %.*s%s\n", list.ok.cage, (int)entry->barcode.value.size,
           (const char *)entry->barcode.value.data, entry->is_misplaced ? " (misplaced)" : "");
  }
  sorter_drop_Contents(&list.ok);
  sorter_drop_Sorter(sorter);
}
```
These commands build the library and the program, and run it. The first also runs the proofs and the tests, which
can take a minute or two.
```sh
stet release sorter.stet --lib c -o out
cc -O2 -iquote out example.c out/libsorter.a -pthread -o out/example
out/example
```
It prints these lines.
```text
Tip tray 0
Cage 100 holds JD01
```
[hosts/c/demo.c](hosts/c/demo.c) is a fuller control program to start from, which carries out every kind of order.
It builds in the same way, and prints [hosts/c/demo.expected](hosts/c/demo.expected). The header, out/sorter.h,
describes every call and setting.

## Settings
You give the settings to `new`, and they never change. `new` refuses any that are out of range.

| Setting | What it means |
|-|-|
| `tray_count` | This is the number of trays, and so of positions. It's at least 1. |
| `chutes` | This lists the chutes. A chute's number is its index here. |
| A chute's `position` | The chute stands here. Two chutes may share a position, one on each side of the loop. |
| A chute's `reserved_for` | The chute always serves this destination. With none, it's lent. |
| A chute's `cage_capacity` | At most this many parcels are tipped into one of its cages. It's at least 1. |
| `manual.position` | The manual chute stands here. Laps end there, so it's best placed after the last chute. |
| `manual.capacity` | At most this many parcels can wait for the staff. It may be 0. |
| `manual.max_laps` | A parcel is allowed this many laps. With 1, it goes to manual handling when it first gets there. |
| `manual.max_unread_laps` | A parcel with no known destination is allowed this many, even if its barcode was read. It's from 1 to `max_laps`. |
| `lending.busy_threshold` | A part-filled cage is sealed for a destination that needs its chute more by at least this many parcels. Raise it for fuller cages, and lower it for less manual handling. It's at least 1. |
| `lending.cage_change_moves` | A cage change may take this many movements. A chute that has had no room for longer isn't counted on, so its destination may borrow another. It's at least 1. |

## Calling it
You choose the numbers of the destinations, cages and trucks. A barcode is any bytes, so long as it isn't empty.
In C, each name below begins with `sorter_Sorter_`.

| When | Call |
|-|-|
| The program starts | `new`, and then `open_cage` for each chute that has an empty cage |
| The loop moves by one tray | `advance`, and carry out the orders that it returns |
| A parcel is put on a tray | `load` |
| A scanner reads a label | `read_label`. A scan that reads nothing needs no call |
| An address is corrected | `correct_address`, and `forget_correction` once the parcel has left the hub |
| A drop sensor sees a parcel | `confirm_drop` |
| A tray didn't tip | `tip_failed` |
| A parcel has gone, with no drop into a cage or manual handling | `parcel_lost` |
| A cage is full early, or is wanted | `seal_cage` |
| A cage was sealed by mistake, or only for a while | `unseal_cage` |
| A cage is changed | `close_cage`, which returns its list and its truck, and then `open_cage` |
| The staff deal with parcels in manual handling | `clear_manual` |
| A truck's departure is planned or changed | `book_truck`, or `cancel_booking` |
| A truck is ready | `collect_manifest` |

- **Answer every tip,** with `confirm_drop`, `tip_failed` or `parcel_lost`. Until then the parcel holds
  a place at its exit, its tray can't be loaded, and the cage can't be closed. Keep a cage in place until
  `close_cage` succeeds.
- **Send each answer once,** since a repeat can't be told from a true report. A repeated drop takes the
  tray's next parcel off it, and a repeated failure cancels the parcel's next tip. The entry that results is
  marked as misplaced if the tray then has no unanswered tip, but otherwise nothing shows it.
- **Report every movement.** If you've missed some, `advance` is refused as `out_of_step`. Call it for
  each tray that you missed, and answer those calls' tips with `tip_failed` instead of carrying them out.
  Their other orders still stand. A movement that's reported twice is refused too, so ignore that one.
- **A refused call** returns the reason, which `sorter_describe` puts into words.
- **Free each result that holds a list** with its `sorter_drop_…` function. That goes for the sorter too.
  Corrections take up memory until they're forgotten, and manifests until they're collected.
- **Use a sorter from one thread at a time.** Running out of memory aborts the process, and so does a
  value that its C type doesn't define, such as an unknown `kind` in an exit.

## Failed tips and the extra lap
A parcel whose tip fails stays on its tray, and is tipped again at the next cage that may take it. But a parcel that's
falling can't be tipped into manual handling, so a blocked chute could keep it circling. Two rules prevent that.

- **If a tip into a cage fails once the parcel has had `max_laps`,** it rides past its cages whenever manual handling
  has room.
- **A parcel gets one extra lap at most.** It has used that once it reaches the manual chute on its last allowed lap or
  a later one, with room there, while its tip into a cage is unanswered. If that tip fails, it gets no more tips into
  cages, even while manual handling is full.

A parcel that has to ride past its cages doesn't count as waiting. It's tipped into manual handling at its first
arrival that finds room. If that tip fails too, the cages get another turn, and it has an extra lap again.

## How chutes are lent
A chute is either reserved for one destination or lent. A destination's *shortfall* is its waiting parcels,
less a cageful for each chute that it can count on, so a very busy one can have several chutes. With each
movement, the destination with the greatest shortfall takes the cheapest chute that it may have, if its
shortfall is at least that chute's cost. Otherwise the next one gets its turn. At most one chute is lent with
each movement. An empty cage just changes destination. A part-filled one is sealed and changed first, and so
is one with a parcel falling toward it.

**A chute's cost** is the sum of:
- the shortfall that its present destination would have without it, if any
- its tips since it was last lent, a count that's halved, rounding down, each time tray 0 reaches the origin
- 1 if its cage is empty, or `busy_threshold` if that has to be sealed.

Of chutes that cost the same, those with empty cages go first, by lowest number, whatever their sizes. The
others go by least room left, and then by lowest number. **The cheapest chute isn't always the one that would
be missed least.** With a `busy_threshold` of 3, an idle part-filled cage costs 3, and an empty one that a
parcel is waiting for costs 2. So the empty one is lent, and that parcel loses its chute.

Two rules limit which chutes a destination may have, and so does a truck's rush (see [Trucks](#trucks)).
- **A destination seals one cage at a time.** Until the cage that its loan sealed is closed, it may only
  borrow a chute whose cage is unused. A cage that's full, or was sealed by hand, holds nothing back.
- **A chute is lent only if one of the destination's waiting parcels can still reach it.** A parcel whose
  next arrival at the manual chute ends its last lap, or a later one, can only reach the chutes ahead of
  it, up to and including the manual chute's position. Any other parcel can reach them all, and so can
  every parcel while manual handling has no room. This is judged after the movement's tips.
  **The time that a cage change takes is ignored,** so the parcel may still pass the chute before its new
  cage is there.

## Taking back a seal
`unseal_cage` undoes `seal_cage`, however often that was called, and even while parcels are falling. From
the next movement, the cage takes parcels as far as it has room, and its chute is lent like any other. It
leaves `cages_to_change` unless it's full. Unsealing a cage that isn't sealed changes nothing.

**A seal by a cut-off or a loan can't be taken back,** even if the cage was also sealed by hand. The call is
refused as `cage_taken` if a truck took the cage, and otherwise as `chute_lent`. Close that cage as usual.

## Trucks
Booking trucks is optional. A truck's *cut-off* is the movement at which it takes its destination's cages, and its
*manifest* lists the cages that it carries. During a *rush* before the cut-off, its destination borrows chutes first.

`book_truck` takes your number for the truck, its destination, the movements until its cut-off (1 or more)
and a rush length in movements (0 or more). A number is refused while it's booked for another destination,
or is past its cut-off with its manifest uncollected. Booking a destination again replaces its booking, and
keeps the cages gathered so far. `cancel_booking` forgets them.

**A stopped loop delays cut-offs.** They're counted in accepted movements, and the library has no clock. To
keep a departure's time after a stop, book the truck again with fewer movements.

- **The cut-off** comes after its movement's tips and before its loan, and ends the booking. The truck takes
  and seals each cage for its destination that has a parcel in it or falling toward it, unless an earlier
  truck took it. That holds back no loan. `cut_offs` in the orders gives those chutes, and the trays of the
  parcels that are left behind, which are sorted as usual.
- **The manifest** has the cages that the truck took, and those that no cut-off took and that were closed
  while it was booked for their destination. It gives each one's number and count of entries, in order of
  closing, and leaves out empty ones. So book the next truck at each cut-off, or a cage that's closed in
  between is on no manifest.
- **Closing a cage gives the truck that it joined** at that moment, as `truck`, or none if it joined none. An
  empty cage joins none. Until that truck's cut-off, booking again hands those cages on to the new truck, and
  canceling leaves them on no manifest. Neither call names them, so keep your own record.
- **A truck is ready** once its cut-off has come and the cages that it took are closed. `collect_manifest`
  then works at once, even with the loop stopped, and frees the number. Until it's called, the truck is in
  every movement's `ready_trucks`.
- **A destination is rushed** while it has waiting parcels, and at most its rush length is left until its
  cut-off. Its chutes are then lent to nobody. If it's short of room, it gets a turn at borrowing before the
  others: nearest cut-off first, then greatest shortfall, then lowest number. It takes the cheapest chute
  that it may have, whatever that costs. Beside the limits above, one waiting parcel has to both be able to
  reach the chute and next arrive there by the cut-off, and a cage is sealed only while more than
  `cage_change_moves` are left. If no such turn makes a loan, every destination gets its usual one.

On the shift in hosts/c/shift_test.c, 1.7% of the parcels that are loaded one to three laps before a cut-off
miss it. With a rush of three laps, 0.8% do.

## Corrections and misplaced parcels
A correction gives a barcode a destination that outranks its label. If it comes too late, it *names* the cages for
other destinations that the parcel is in or falling toward, so that the staff can pull the parcel out.

An entry on a cage's list is marked as misplaced if the parcel isn't known to be for that cage when its drop
is confirmed, or if its tray then has no unanswered tip. A tip toward another exit counts as one.

When a correction names a cage, every entry for that barcode in it is marked too, and stays in its place. The
mark stays even if the correction is forgotten or replaced, since the staff may have pulled the parcel out by
then. The same goes for a parcel that's falling toward the cage, if that tip ends in a drop there, which is
then answered as misplaced. If the tip fails, or the parcel lands elsewhere, the naming leaves no mark.

If a tray with two barcodes falls into a cage, that's one entry, which takes one place and is misplaced.
Its `second_barcode` is the second different one that was read on the tray, and other entries have none.
A correction to either barcode names the cage, whether the parcel is falling or has landed. **A third
barcode isn't kept,** so it's on no list, and a correction to it names no cage.

## Limits
- **A parcel can miss its truck without being named as left behind.** A cut-off doesn't name a parcel that's falling.
  If that tip then fails, the parcel stays on the loop, and is sorted as usual.
- **A parcel can miss its truck, or go to manual handling, past a free chute.** A chute counts as a cageful of room for
  its destination even if its cage is nearly full, or the parcel has passed it. So the library may see no need
  to lend another.
- **An empty answer to a correction doesn't show that it came in time.** A correction for a parcel in manual handling
  or in a closed cage gets the same empty answer, even if that cage's manifest hasn't been collected.
- **A correction takes longer as the cages fill,** since it searches their lists. It takes some tens of microseconds
  with 120 cages of 60 parcels, and about 10 milliseconds with 1,500 cages of 500.
- **The state is only in memory,** and doesn't survive a restart.
- **Nothing has been run on a real sorter.**

The sections above give more limits in bold, such as those on repeated answers, stopped loops and third barcodes.

## Speed
A movement takes about 20 microseconds with 800 trays and 120 chutes, and about 120 with 10,000 trays
and 1,500 chutes. With every tray full and bound for a different destination, it's about 50 and 700.
A truck for each of a few hundred destinations adds little to that. A movement takes up to about twice as
long if it has a cut-off, if a rushed destination with less than a lap left could take a chute, or if
thousands of waiting destinations are booked. If every tray is for a different destination with less than
a lap left, it's three or four times as long.

## What's proved
These hold for any settings and any sequence of calls. They're about what the control program reports, since
the library can't tell if a report is false. The claims are in sorter.stet, calls/ and proofs/, and the
terms that they use are in terms/ and core/dock.stet.
- **Destinations.** A parcel keeps the first barcode that was read on its tray, and the last destination
  that was read with that barcode. A correction outranks the label until it's forgotten. Once another
  barcode is read on the tray, the parcel has no destination, and keeps that barcode as its second. A
  third changes nothing.
- **Tips.** A tip is ordered only for the tray that has just reached the exit, and never for one that's
  already falling. That exit is manual handling, or an unsealed cage for the parcel's destination. It has
  room for the parcel, counting those that are still falling. A parcel that reaches such a cage is tipped
  into it, or into the one under the lowest chute if it reaches several at once. The exceptions are
  under Failed tips.
- **Laps.** A lap is counted each time that a parcel reaches the manual chute. On its last allowed lap, and
  on any later one, it's tipped if manual handling has room, unless it's already falling. So a jammed tray
  or an unanswered tip can still keep a parcel on the loop for longer. A parcel is allowed `max_laps`, or
  `max_unread_laps` if it has no destination. A tray with two barcodes is always on its last lap, and so is
  a parcel that has used its extra lap. No parcel is sent to manual handling sooner.
- **Failed tips.** If a tip into a cage is reported as failed once the parcel has had `max_laps`, the parcel
  rides past its cages whenever manual handling has room. A parcel uses its extra lap just when it reaches the
  manual chute on its last allowed lap or a later one, with room there, while it's falling toward a cage. It
  then rides past its cages even while manual handling is full, and no chute is lent for it. Both rules end
  only if its tip into manual handling fails too.
- **Lists.** A confirmed drop takes the parcel off its tray, and adds its barcodes to the list of that cage
  alone. It's marked as misplaced just when it isn't known to be for that cage's destination, or its tray has
  no unanswered tip, or a correction named the cage for it as it fell toward it. A correction marks its
  barcode's entries in the cages for other destinations, unless they've been closed. Nothing else changes a
  list, and no mark is taken off. Closing a cage returns its number, destination and list, and is refused
  while a parcel is falling toward it.
- **Cages.** A new cage is for its chute's reserved destination, or for that of the chute's last loan, if
  it has had one. It keeps its destination while a parcel is in it or falling toward it. If all its tips
  fail, it's unused again, and a loan may change that. No two cages under the chutes have the same number.
- **Loans.** A chute changes destination just when the `loan` in the orders says so. Its cage then changes
  with it if that's unused, and is otherwise sealed. Only a loan, a cut-off or `seal_cage` seals a cage.
  A reserved chute is never lent, and nor is one that serves a rushed destination. A loan is always to
  another destination, with a waiting parcel that can still reach the chute. At most one cage that a
  destination's loans have sealed is under the chutes at a time.
- **Seals.** A cage stays sealed until it's closed or unsealed. Any cage can be unsealed, unless a truck
  took it or a loan sealed it. That takes off its seal, if it has one, and changes nothing else. Sealing an
  open cage and unsealing it straight away leaves everything as it was.
- **Cut-offs.** A booking ends in a cut-off after just the movements that were booked, unless it's replaced
  or canceled. The truck takes and seals the cages that Trucks describes, and no others. No tip is ordered
  into one of those afterward, and no other truck takes it. `cut_offs` has every cut-off and no other, each
  with the right chutes and trays.
- **Manifests.** When a cage that isn't empty is closed, its number and count of entries go to the truck that
  took it, or else to the one that's booked for its destination. With neither, it's on no manifest. Closing a
  cage names a truck just when the cage joins that truck. Booking a destination again hands its cages on to
  the new truck. Nothing else adds a cage, and only canceling a booking forgets one. A manifest can be
  collected once, and only when its truck is ready. It has all the truck's cages, in order of closing.
  `ready_trucks` names the trucks that are ready, and no others.
- **Advice.** Each of these names all that it should, and nothing else.
  - `another_lap` names the parcel that passes the manual chute and isn't falling, with the reason.
  - `unanswered` names the trays that are back at an exit where their tips are still unanswered.
  - `cages_to_change` names the chutes whose cages are full or sealed, with nothing falling toward them.
  - A correction names the cages for other destinations that its parcel is in or falling toward, unless
    they've been closed. It finds a parcel by its tray's first or second barcode.
- **Refusals.** A refused call changes nothing. Each call that can be refused has an exact condition for being
  accepted, which sorter.h gives as `succeeds == …`. No index is out of range.

The released sorter.h lists the claims that begin with `every pub method` under "not proved". **They are
proved,** and a note above them says so. Stet puts every claim of that form under that heading, whatever
its verdict. `stet prove --list-claims` prints the verdicts, and `test/header.sh` checks that nothing else
is listed there, and that a call which breaks such a claim is rejected.

The header also says that the proofs are only for the types and functions that this module uses. That leaves
out nothing that C can do, since no call takes a type or a function of the caller's.

## What's checked at run time
No sum can overflow, apart from the 64-bit counts and lending's 128-bit totals. Those are checked, and are
too wide to fill in practice.

## What's only tested
- A parcel that has had its laps passes manual handling with room once at most, if each tip is answered
  within a lap and no manual tip fails. Each step of that is proved, under Laps and Failed tips, but no claim
  counts the passes.
- Chutes are lent as this page describes. The proofs would hold if none ever were, so they don't cover which
  chute is lent, when or to whom. It's only tested that a destination can borrow again once its sealed cage
  is closed, and that the next one gets a turn.
- The rushed turns come in the order given, ignore cost, and keep their two limits on time.
- A cut-off's seal holds back no loan.
- Lending counts on an unsealed cage's chute from the next movement, and may lend it.
- A refusal gives the right reason.
- `advance` always returns. The proofs are about calls that do, and its loop over the trucks that are
  due isn't proved to end.
- The lists in the advice, the cut-offs and `ready_trucks` are in the right order, and name nothing twice.
- The C interface and the C programs work. The proofs are about the Stet source, and hold while the caller
  follows the rules at the top of sorter.h.

The tests include random shifts that are checked against a model of the hub, which predicts every order,
including each loan.

To run the proofs, use `stet prove --thorough`. To run the tests, use `stet test --thorough --scripts`. That also checks
the example on this page and the demo, and runs a simulated eight-hour shift from C, with and without trucks.
[AGENTS.md](AGENTS.md) says where things are in the source, and [NOTES.md](NOTES.md) gives the finer rules.
