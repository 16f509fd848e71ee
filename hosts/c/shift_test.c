// Runs a whole shift at a full-size hub, with unread labels, corrections, jams, missed movement
// reports and slow cage changes. It keeps its own record of every parcel, and checks the library's
// orders and lists against that. The busy destinations change four times during the shift, and at
// one of those times the staff take a break from changing cages.
//
// Given a rush length as its argument, it also keeps a truck booked for every destination.
#include <inttypes.h>
#include <stdio.h>
#include <stdlib.h>
#include <string.h>
#include <time.h>
#include "sorter.h"

enum {
  TRAYS = 800, CHUTES = 120, RESERVED = 10, DESTINATIONS = 200, CAGE_SIZE = 60, MANUAL_SIZE = 40,
  MAX_LAPS = 3, SCANNER_AT = 5, MANUAL_AT = TRAYS - 5,
  SHIFT = 120000,  // This is eight hours at 15,000 trays an hour.
  BREAK_AT = SHIFT / 5 * 2, BREAK_MOVES = 1800,
  TRUCK_MOVES = SHIFT / 5,  // Each destination has a truck this often.
  FALL_MOVES = 4, CAGE_CHANGE_MOVES = 250, NONE = -1, MANUAL = CHUTES,
};

#define EXPECT(condition) \
  do { if (!(condition)) { printf("FAILED at line %d: %s\n", __LINE__, #condition); exit(1); } } while (0)

// Every result's `ok` is its first case.
#define OK(result) EXPECT((result).kind == 0)

typedef struct { int label, address, loaded_at, laps; bool is_read, is_torn, was_held_up, is_misplaced, has_second, is_caged; } Parcel;
typedef struct { int parcel, exit, lands_at; } Tray;
typedef struct { int sign, destination, id, count, falling, change_at, truck, parcels[CAGE_SIZE]; bool is_open, is_sealed_by_loan; } Chute;
typedef struct { int cut_off_at, open_cages, count; sorter_ClosedCage cages[100]; } Truck;

static sorter_Sorter sorter;
static sorter_ChutePlan plans[CHUTES];
static Parcel parcels[SHIFT];
static Tray trays[TRAYS];
static Chute chutes[CHUTES];
static int now, loaded, in_manual, falling_to_manual, cages_opened;
static int listed, handled, lost, cages_closed, loans, go_arounds, late_corrections, landed_corrections, seconds;

// A truck's number is its destination, plus DESTINATIONS for each earlier truck that went there.
static Truck trucks[DESTINATIONS * (SHIFT / TRUCK_MOVES + 2)];
static int booked[DESTINATIONS], rush_length = NONE, departing, departed, in_good_time, missed;

static int below(int limit) {
  static uint64_t state = 1;
  state = state * 6364136223846793005u + 1442695040888963407u;
  return (int)((state >> 33) % (uint64_t)limit);
}

static int tray_at(int position) { return (now + TRAYS - position) % TRAYS; }

// A barcode is the bytes of its parcel's number, which have zeros in them and often aren't UTF-8.
static sorter_Bytes barcode(const int *parcel) { return (sorter_Bytes){(const uint8_t *)parcel, sizeof *parcel}; }

// A third of the parcels are for the reserved chutes, and nearly all the rest are for the sixty
// destinations whose trucks are being unloaded.
static int random_destination(void) {
  int luck = below(100), others = DESTINATIONS - RESERVED;
  if (luck < 33) return below(RESERVED);
  if (luck < 97) return RESERVED + (now / (SHIFT / 5) * 40 + below(60)) % others;
  return RESERVED + below(others);
}

static void load_and_scan(void) {
  if (now < SHIFT && trays[tray_at(0)].parcel == NONE && below(10) < 8) {
    int destination = random_destination();
    parcels[loaded] = (Parcel){.label = destination, .address = destination, .loaded_at = now, .is_torn = below(200) == 0};
    trays[tray_at(0)].parcel = loaded++;
    OK(sorter_Sorter_load(&sorter, tray_at(0)));
  }

  int number = trays[tray_at(SCANNER_AT)].parcel;
  if (number == NONE || parcels[number].is_torn || below(50) == 0) return;
  parcels[number].is_read = true;
  OK(sorter_Sorter_read_label(&sorter, tray_at(SCANNER_AT), barcode(&number), (sorter_IntOrNone){true, parcels[number].label}));
}

static void correct_an_address(void) {
  int tray = below(TRAYS), number = trays[tray].parcel;
  if (number == NONE) return;
  parcels[number].address = random_destination();
  sorter_IntListOrRefusal late = sorter_Sorter_correct_address(&sorter, barcode(&number), parcels[number].address);
  OK(late);

  // The parcel is still on its tray, so it's too late only if it's falling toward another's cage.
  int toward = trays[tray].exit;
  bool is_late = toward != NONE && toward != MANUAL && chutes[toward].destination != parcels[number].address;
  EXPECT(is_late ? late.ok.size == 1 && late.ok.data[0] == chutes[toward].id : late.ok.size == 0);
  late_corrections += is_late;
  parcels[number].is_misplaced |= is_late;

  // Half of those are put back at once, which doesn't take the mark off.
  if (is_late && late_corrections % 2 == 0) {
    parcels[number].address = chutes[toward].destination;
    sorter_IntListOrRefusal again = sorter_Sorter_correct_address(&sorter, barcode(&number), parcels[number].address);
    OK(again);
    EXPECT(again.ok.size == 0);
    sorter_drop_IntList(&again.ok);
  }

  sorter_IntOrNone destination = sorter_Sorter_destination(&sorter, tray);
  EXPECT(parcels[number].is_read ? destination.is_some && destination.value == parcels[number].address : !destination.is_some);
  sorter_drop_IntList(&late.ok);
}

// Corrects a parcel that has landed. If it has a second barcode, that's the complement of the first.
static void correct_a_landed_parcel(void) {
  const Chute *chute = &chutes[below(CHUTES)];
  if (chute->count == 0) return;
  int number = chute->parcels[below(chute->count)], code = parcels[number].has_second ? ~number : number;
  int address = below(2) ? chute->destination : random_destination();
  sorter_IntListOrRefusal late = sorter_Sorter_correct_address(&sorter, barcode(&code), address);
  OK(late);

  bool is_late = address != chute->destination;
  EXPECT(is_late ? late.ok.size == 1 && late.ok.data[0] == chute->id : late.ok.size == 0);
  parcels[number].is_misplaced |= is_late;
  landed_corrections += is_late;
  sorter_drop_IntList(&late.ok);
}

static void open_cage(int number) {
  Chute *chute = &chutes[number];
  *chute = (Chute){.sign = chute->sign, .destination = chute->sign, .id = ++cages_opened, .change_at = NONE, .truck = NONE, .is_open = true};
  OK(sorter_Sorter_open_cage(&sorter, number, chute->id));
}

static void close_cage(int number) {
  const Chute *chute = &chutes[number];
  sorter_ContentsOrRefusal closed = sorter_Sorter_close_cage(&sorter, number);
  OK(closed);
  EXPECT(closed.ok.cage == chute->id && closed.ok.parcels.size == (size_t)chute->count);
  EXPECT((closed.ok.destination.is_some ? closed.ok.destination.value : NONE) == chute->destination);
  for (int i = 0; i < chute->count; i++) {
    const sorter_Entry *entry = &closed.ok.parcels.data[i];
    EXPECT(entry->barcode.is_some && entry->barcode.value.size == sizeof(int));
    EXPECT(memcmp(entry->barcode.value.data, &chute->parcels[i], sizeof(int)) == 0);
    int second = ~chute->parcels[i];
    EXPECT(entry->second_barcode.is_some == parcels[chute->parcels[i]].has_second);
    if (entry->second_barcode.is_some) {
      EXPECT(entry->second_barcode.value.size == sizeof second);
      EXPECT(memcmp(entry->second_barcode.value.data, &second, sizeof second) == 0);
      seconds++;
    }
    EXPECT(entry->is_misplaced == parcels[chute->parcels[i]].is_misplaced);
    sorter_Sorter_forget_correction(&sorter, barcode(&chute->parcels[i]));
  }
  if (chute->truck != NONE) trucks[chute->truck].open_cages--;
  EXPECT(closed.ok.truck.is_some == (rush_length != NONE && chute->count > 0));
  if (closed.ok.truck.is_some) {
    EXPECT(closed.ok.truck.value == (chute->truck != NONE ? chute->truck : booked[chute->destination]));
    Truck *truck = &trucks[closed.ok.truck.value];
    EXPECT((size_t)truck->count < sizeof truck->cages / sizeof *truck->cages);
    truck->cages[truck->count++] = (sorter_ClosedCage){.cage = chute->id, .entries = chute->count};
  }
  listed += chute->count;
  cages_closed++;
  sorter_drop_Contents(&closed.ok);
}

static void tip(const sorter_Tip *order) {
  Tray *tray = &trays[order->tray];
  EXPECT(tray->parcel != NONE && tray->exit == NONE);
  tray->lands_at = now + 1 + below(FALL_MOVES);
  if (order->exit.kind == sorter_Exit_manual) {
    EXPECT(order->tray == tray_at(MANUAL_AT) && in_manual + falling_to_manual++ < MANUAL_SIZE);
    tray->exit = MANUAL;
    return;
  }

  tray->exit = (int)order->exit.chute;
  Chute *chute = &chutes[tray->exit];
  EXPECT(order->tray == tray_at((int)plans[tray->exit].position));
  EXPECT(chute->is_open && chute->count + chute->falling++ < CAGE_SIZE);
  EXPECT(parcels[tray->parcel].is_read && parcels[tray->parcel].address == chute->destination);
}

static void confirm_drop(int tray, sorter_Exit seen_at, sorter_Landing expected) {
  sorter_LandingOrRefusal landing = sorter_Sorter_confirm_drop(&sorter, tray, &seen_at);
  OK(landing);
  EXPECT(landing.ok == expected);
}

static void answer_tip(int number, bool has_failed) {
  Tray *tray = &trays[number];
  Parcel *parcel = &parcels[tray->parcel];
  int exit_number = tray->exit;
  tray->exit = NONE;
  if (exit_number == MANUAL) falling_to_manual--;
  else chutes[exit_number].falling--;

  if (has_failed) {
    parcel->was_held_up |= exit_number == MANUAL;
    parcel->is_misplaced = false;
    OK(sorter_Sorter_tip_failed(&sorter, number));
    return;
  }

  if (below(5000) == 0) {
    lost++;
    OK(sorter_Sorter_parcel_lost(&sorter, number));
  } else if (exit_number == MANUAL) {
    in_manual++;
    handled++;
    confirm_drop(number, (sorter_Exit){.kind = sorter_Exit_manual}, sorter_Landing_manual);
  } else {
    Chute *chute = &chutes[exit_number];
    chute->parcels[chute->count++] = tray->parcel;
    parcel->is_caged = true;
    parcel->has_second = below(100) == 0;
    int second = ~tray->parcel;
    if (parcel->has_second) OK(sorter_Sorter_read_label(&sorter, number, barcode(&second), (sorter_IntOrNone){false, 0}));
    parcel->is_misplaced |= parcel->has_second || parcel->address != chute->destination;
    sorter_Landing landing = parcel->is_misplaced ? sorter_Landing_misplaced : sorter_Landing_sorted;
    confirm_drop(number, (sorter_Exit){.kind = sorter_Exit_chute, .chute = exit_number}, landing);
  }
  tray->parcel = NONE;
}

static void seal_by_loan(Chute *chute) {
  for (int other = 0; other < CHUTES; other++) EXPECT(!chutes[other].is_sealed_by_loan || chutes[other].sign != chute->sign);
  chute->is_open = false;
  chute->is_sealed_by_loan = true;
}

static void book(int number, int moves) {
  booked[number % DESTINATIONS] = number;
  trucks[number].cut_off_at = now + moves;
  OK(sorter_Sorter_book_truck(&sorter, number, number % DESTINATIONS, moves, rush_length));
}

// Checks what a truck takes and leaves, and books the next one.
static void cut_off(const sorter_CutOff *order) {
  int destination = (int)order->destination, number = booked[destination];
  EXPECT(order->truck == number && trucks[number].cut_off_at == now);
  size_t taken = 0, left = 0;
  for (int at = 0; at < CHUTES; at++) {
    Chute *chute = &chutes[at];
    if (chute->destination != destination || chute->count + chute->falling == 0 || chute->truck != NONE) continue;
    EXPECT(taken < order->chutes.size && order->chutes.data[taken++] == at);
    chute->truck = number;
    chute->is_open = false;
    trucks[number].open_cages++;
  }
  for (int tray = 0; tray < TRAYS; tray++) {
    if (trays[tray].parcel == NONE || trays[tray].exit != NONE) continue;
    const Parcel *parcel = &parcels[trays[tray].parcel];
    if (parcel->is_read && parcel->address == destination) EXPECT(left < order->trays.size && order->trays.data[left++] == tray);
  }
  EXPECT(taken == order->chutes.size && left == order->trays.size);

  // A readable parcel that was loaded one to three laps ago should be on the truck.
  for (int i = loaded - 1; i >= 0 && parcels[i].loaded_at >= now - 3 * TRAYS; i--) {
    if (parcels[i].address != destination || parcels[i].is_torn || parcels[i].loaded_at > now - TRAYS) continue;
    in_good_time++;
    missed += !parcels[i].is_caged;
  }
  departing++;
  book(number + DESTINATIONS, TRUCK_MOVES);
}

static void depart(int number) {
  const Truck *truck = &trucks[number];
  EXPECT(truck->cut_off_at <= now && truck->open_cages == 0);
  sorter_ManifestOrRefusal manifest = sorter_Sorter_collect_manifest(&sorter, number);
  OK(manifest);
  EXPECT(manifest.ok.truck == number && manifest.ok.destination == number % DESTINATIONS);
  EXPECT(manifest.ok.cages.size == (size_t)truck->count);
  for (int i = 0; i < truck->count; i++) EXPECT(memcmp(&manifest.ok.cages.data[i], &truck->cages[i], sizeof *truck->cages) == 0);
  sorter_drop_Manifest(&manifest.ok);

  sorter_ManifestOrRefusal again = sorter_Sorter_collect_manifest(&sorter, number);
  EXPECT(again.kind == sorter_ManifestOrRefusal_failed && again.failed == sorter_Refusal_no_manifest);
  departed++;
}

// Reports one movement. If the report is late, its tips are past their chutes, and are answered as failed.
static void move(bool is_late) {
  now++;
  sorter_OrdersOrRefusal moved = sorter_Sorter_advance(&sorter, tray_at(0));
  OK(moved);
  sorter_Orders *orders = &moved.ok;
  EXPECT(orders->unanswered.size == 0);
  for (size_t i = 0; i < orders->tips.size; i++) tip(&orders->tips.data[i]);

  const Tray *passing = &trays[tray_at(MANUAL_AT)];
  EXPECT(orders->another_lap.is_some == (passing->parcel != NONE && passing->exit == NONE));
  if (orders->another_lap.is_some) {
    Parcel *parcel = &parcels[passing->parcel];
    go_arounds++;
    parcel->was_held_up |= ++parcel->laps >= MAX_LAPS && in_manual + falling_to_manual >= MANUAL_SIZE;
    EXPECT(parcel->was_held_up || now - parcel->loaded_at < (MAX_LAPS - 1) * TRAYS);
  }

  for (size_t i = 0; i < orders->cut_offs.size; i++) cut_off(&orders->cut_offs.data[i]);
  for (size_t i = 0; i < orders->ready_trucks.size; i++) depart((int)orders->ready_trucks.data[i]);

  if (orders->loan.is_some) {
    Chute *chute = &chutes[orders->loan.value.chute];
    EXPECT(!plans[orders->loan.value.chute].reserved_for.is_some);
    chute->sign = (int)orders->loan.value.destination;
    if (chute->count + chute->falling == 0) chute->destination = chute->sign;
    else seal_by_loan(chute);
    loans++;
  }

  for (size_t i = 0; i < orders->cages_to_change.size; i++) {
    Chute *chute = &chutes[orders->cages_to_change.data[i]];
    if (chute->change_at == NONE) chute->change_at = now + 50 + below(CAGE_CHANGE_MOVES);
  }
  for (size_t i = 0; is_late && i < orders->tips.size; i++) answer_tip((int)orders->tips.data[i].tray, true);
  sorter_drop_Orders(orders);
}

// An open cage is sealed and unsealed at once, which changes nothing. Any other was sealed by a truck
// or a loan, and stays so.
static void try_unsealing(int number) {
  const Chute *chute = &chutes[number];
  OK(sorter_Sorter_seal_cage(&sorter, number));
  sorter_NothingOrRefusal unsealed = sorter_Sorter_unseal_cage(&sorter, number);
  if (chute->is_open) {
    OK(unsealed);
    return;
  }

  EXPECT(unsealed.kind == sorter_NothingOrRefusal_failed);
  EXPECT(unsealed.failed == (chute->truck != NONE ? sorter_Refusal_cage_taken : sorter_Refusal_chute_lent));
}

static void run_one_move(void) {
  if (below(5000) == 0) {
    sorter_OrdersOrRefusal skipped = sorter_Sorter_advance(&sorter, (now + 2) % TRAYS);
    EXPECT(skipped.kind == sorter_OrdersOrRefusal_failed && skipped.failed == sorter_Refusal_out_of_step);
    move(true);
  }
  move(false);

  for (int tray = 0; tray < TRAYS; tray++) {
    if (trays[tray].exit != NONE && trays[tray].lands_at <= now) answer_tip(tray, below(500) == 0);
  }
  bool is_break = BREAK_AT <= now && now < BREAK_AT + BREAK_MOVES;
  for (int chute = 0; chute < CHUTES && !is_break; chute++) {
    if (chutes[chute].change_at == NONE || chutes[chute].change_at > now) continue;
    close_cage(chute);
    open_cage(chute);
  }
  try_unsealing(now % CHUTES);
  load_and_scan();
  if (below(100) == 0) correct_an_address();
  if (below(100) == 0) correct_a_landed_parcel();
  if (in_manual > 0 && below(25) == 0) {
    in_manual--;
    OK(sorter_Sorter_clear_manual(&sorter, 1));
  }
}

int main(int argc, char **argv) {
  if (argc > 1) rush_length = atoi(argv[1]);
  for (int chute = 0; chute < CHUTES; chute++) {
    bool is_reserved = chute < RESERVED;
    plans[chute] = (sorter_ChutePlan){.position = 20 + chute / 2 * 12, .reserved_for = {is_reserved, chute}, .cage_capacity = CAGE_SIZE};
    chutes[chute].sign = is_reserved ? chute : NONE;
  }
  sorter_Settings settings = {
    .tray_count = TRAYS,
    .chutes = {.data = plans, .size = CHUTES, .capacity = 0},
    .manual = {.position = MANUAL_AT, .capacity = MANUAL_SIZE, .max_laps = MAX_LAPS, .max_unread_laps = 2},
    .lending = {.busy_threshold = 3, .cage_change_moves = CAGE_CHANGE_MOVES + 50},
  };
  sorter_SorterOrRefusal made = sorter_Sorter_new(&settings, 0);
  OK(made);
  sorter = made.ok;
  for (int chute = 0; chute < CHUTES; chute++) open_cage(chute);
  for (int tray = 0; tray < TRAYS; tray++) trays[tray] = (Tray){.parcel = NONE, .exit = NONE};
  for (int truck = 0; rush_length != NONE && truck < DESTINATIONS; truck++) book(truck, 1 + below(TRUCK_MOVES));

  while (now < SHIFT + 10 * TRAYS) run_one_move();

  // The cages are sealed at the end of the shift, and then all come up for a change.
  for (int chute = 0; chute < CHUTES; chute++) OK(sorter_Sorter_seal_cage(&sorter, chute));
  move(false);
  for (int chute = 0; chute < CHUTES; chute++) {
    EXPECT(chutes[chute].change_at != NONE);
    close_cage(chute);
    open_cage(chute);
  }
  move(false);  // The last trucks leave.
  sorter_drop_Sorter(&sorter);

  printf("%d parcels: %d in %d cages, %d handled by hand, %d lost. %d times around again, %d loans, %.0f us a move.\n",
         loaded, listed, cages_closed, handled, lost, go_arounds, loans, 1e6 * (double)clock() / CLOCKS_PER_SEC / now);
  EXPECT(listed + handled + lost == loaded && late_corrections > 1 && landed_corrections > 0 && seconds > 0);
  if (rush_length != NONE) {
    printf("%d trucks with a rush of %d. Of %d parcels loaded in good time, %d missed theirs.\n", departed, rush_length, in_good_time, missed);
    EXPECT(departed == departing && departed >= SHIFT / TRUCK_MOVES * DESTINATIONS);
  }

  // Lending has to earn its keep: little goes to manual handling, and the cages leave fairly full.
  // Trucks take their cages however full they are.
  EXPECT(handled < loaded / 25 && (rush_length != NONE || listed > cages_closed * CAGE_SIZE * 2 / 3));
}
