// A small control program. It prints where a real one would drive the hardware, and it pretends that
// every tip lands at once and that every cage is changed at once.
#include <inttypes.h>
#include <stdio.h>
#include <stdlib.h>
#include <string.h>
#include "sorter.h"

enum { TRAYS = 12, CHUTES = 2, UNREAD = -1, YORK = 0, LEEDS, HULL };
static const char *const towns[] = {"York", "Leeds", "Hull"};

static sorter_Sorter sorter;
static int64_t next_cage = 1;

// A real control program would log the refusal and carry on, since a refused call changes nothing.
static void refused(sorter_Refusal refusal) {
  sorter_Str message = sorter_describe(refusal);
  fprintf(stderr, "Refused: %.*s\n", (int)message.size, message.data);
  exit(1);
}

static void check(sorter_NothingOrRefusal result) {
  if (result.kind == sorter_NothingOrRefusal_failed) refused(result.failed);
}

static sorter_Bytes bytes(const char *text) { return (sorter_Bytes){(const uint8_t *)text, strlen(text)}; }

static void load(int64_t tray, const char *barcode, int town) {
  check(sorter_Sorter_load(&sorter, tray));
  if (town == UNREAD) return;
  check(sorter_Sorter_read_label(&sorter, tray, bytes(barcode), (sorter_IntOrNone){true, town}));
}

static void correct(const char *barcode, int town) {
  sorter_IntListOrRefusal late = sorter_Sorter_correct_address(&sorter, bytes(barcode), town);
  if (late.kind == sorter_IntListOrRefusal_failed) refused(late.failed);
  printf("%s is readdressed to %s\n", barcode, towns[town]);
  for (size_t i = 0; i < late.ok.size; i++) printf("Take it out of cage %" PRId64 "\n", late.ok.data[i]);
  sorter_drop_IntList(&late.ok);
}

// Prints the list that would go to the tracking service.
static void close_cage(int64_t chute) {
  sorter_ContentsOrRefusal closed = sorter_Sorter_close_cage(&sorter, chute);
  if (closed.kind == sorter_ContentsOrRefusal_failed) refused(closed.failed);

  sorter_Contents *list = &closed.ok;
  printf("Cage %" PRId64 " for %s:", list->cage, list->destination.is_some ? towns[list->destination.value] : "nowhere");
  for (size_t i = 0; i < list->parcels.size; i++) {
    const sorter_Entry *entry = &list->parcels.data[i];
    if (entry->barcode.is_some) printf(" %.*s", (int)entry->barcode.value.size, entry->barcode.value.data);
    else printf(" (unread)");
    if (entry->second_barcode.is_some) printf("+%.*s", (int)entry->second_barcode.value.size, entry->second_barcode.value.data);
    if (entry->is_misplaced) printf(" (misplaced)");
  }
  puts(list->parcels.size ? "" : " empty");
  if (list->truck.is_some) printf("It joins truck %" PRId64 "\n", list->truck.value);
  else if (list->parcels.size) puts("It's on no manifest");
  sorter_drop_Contents(list);
}

static void book(int64_t truck, int town, int64_t moves, int64_t rush_length) {
  check(sorter_Sorter_book_truck(&sorter, truck, town, moves, rush_length));
  printf("Truck %" PRId64 " is booked to %s\n", truck, towns[town]);
}

static void cut_off(const sorter_CutOff *order) {
  printf("Cut-off for truck %" PRId64 " to %s\n", order->truck, towns[order->destination]);
  for (size_t i = 0; i < order->chutes.size; i++) printf("It takes the cage at chute %" PRId64 "\n", order->chutes.data[i]);
  for (size_t i = 0; i < order->trays.size; i++) printf("Tray %" PRId64 " has missed it\n", order->trays.data[i]);
}

// Prints the manifest that would go to the driver.
static void depart(int64_t truck) {
  sorter_ManifestOrRefusal collected = sorter_Sorter_collect_manifest(&sorter, truck);
  if (collected.kind == sorter_ManifestOrRefusal_failed) refused(collected.failed);

  sorter_Manifest *manifest = &collected.ok;
  printf("Truck %" PRId64 " leaves for %s:", manifest->truck, towns[manifest->destination]);
  for (size_t i = 0; i < manifest->cages.size; i++) {
    printf(" cage %" PRId64 " (%" PRId64 " listed)", manifest->cages.data[i].cage, manifest->cages.data[i].entries);
  }
  puts(manifest->cages.size ? "" : " empty");
  sorter_drop_Manifest(manifest);
}

static void tip(const sorter_Tip *order) {
  if (order->exit.kind == sorter_Exit_manual) printf("Tip tray %" PRId64 " into manual handling\n", order->tray);
  else printf("Tip tray %" PRId64 " into chute %" PRId64 "\n", order->tray, order->exit.chute);

  // A real program makes this call later, when the drop sensor sees the parcel.
  sorter_LandingOrRefusal landing = sorter_Sorter_confirm_drop(&sorter, order->tray, &order->exit);
  if (landing.kind == sorter_LandingOrRefusal_failed) refused(landing.failed);
}

static void tray_reached_origin(int64_t tray) {
  static const char *const reasons[] = {
    [sorter_Reason_unread] = "its label is unread",
    [sorter_Reason_no_cage_yet] = "it has found no cage",
    [sorter_Reason_manual_full] = "manual handling is full",
  };
  sorter_OrdersOrRefusal moved = sorter_Sorter_advance(&sorter, tray);
  if (moved.kind == sorter_OrdersOrRefusal_failed) refused(moved.failed);

  sorter_Orders *orders = &moved.ok;
  for (size_t i = 0; i < orders->tips.size; i++) tip(&orders->tips.data[i]);
  if (orders->another_lap.is_some) {
    sorter_AnotherLap lap = orders->another_lap.value;
    printf("Tray %" PRId64 " goes around again: %s\n", lap.tray, reasons[lap.reason]);
  }
  for (size_t i = 0; i < orders->unanswered.size; i++) printf("Check tray %" PRId64 "\n", orders->unanswered.data[i]);
  for (size_t i = 0; i < orders->cut_offs.size; i++) cut_off(&orders->cut_offs.data[i]);
  if (orders->loan.is_some) {
    printf("Chute %" PRId64 " now serves %s\n", orders->loan.value.chute, towns[orders->loan.value.destination]);
  }
  for (size_t i = 0; i < orders->cages_to_change.size; i++) {
    close_cage(orders->cages_to_change.data[i]);
    check(sorter_Sorter_open_cage(&sorter, orders->cages_to_change.data[i], next_cage++));
  }
  for (size_t i = 0; i < orders->ready_trucks.size; i++) depart(orders->ready_trucks.data[i]);
  sorter_drop_Orders(orders);
}

int main(void) {
  sorter_ChutePlan chutes[CHUTES] = {
    {.position = 3, .reserved_for = {true, YORK}, .cage_capacity = 2},
    {.position = 6, .reserved_for = {.is_some = false}, .cage_capacity = 4},
  };
  sorter_Settings settings = {
    .tray_count = TRAYS,
    .chutes = {.data = chutes, .size = CHUTES, .capacity = 0},
    .manual = {.position = 10, .capacity = 5, .max_laps = 3, .max_unread_laps = 2},
    .lending = {.busy_threshold = 2, .cage_change_moves = TRAYS},
  };
  sorter_SorterOrRefusal made = sorter_Sorter_new(&settings, 0);
  if (made.kind == sorter_SorterOrRefusal_failed) refused(made.failed);
  sorter = made.ok;
  for (int chute = 0; chute < CHUTES; chute++) check(sorter_Sorter_open_cage(&sorter, chute, next_cage++));

  book(50, YORK, 2 * TRAYS, TRAYS);

  // These are loaded at the origin, one to a tray.
  const struct { const char *barcode; int town; } arrivals[] = {
    {"JD01", LEEDS}, {"JD02", YORK}, {"", UNREAD}, {"JD04", YORK},
    {"JD05", YORK}, {"JD06", HULL}, {"JD07", HULL}, {"JD08", LEEDS},
  };
  for (size_t move = 0; move < 3 * TRAYS; move++) {
    if (move < sizeof arrivals / sizeof *arrivals) load(move, arrivals[move].barcode, arrivals[move].town);
    if (move == 8) correct("JD08", HULL);
    tray_reached_origin((move + 1) % TRAYS);
  }

  for (int chute = 0; chute < CHUTES; chute++) close_cage(chute);
  sorter_drop_Sorter(&sorter);
}
