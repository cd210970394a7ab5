// Runs each kind of call on the longest songs, and prints how long that takes.
#include <time.h>
#include "testing.h"

static void report(const char *what) {
  static clock_t last;
  printf("%8.3f s  %s\n", (double)(clock() - last) / CLOCKS_PER_SEC, what);
  last = clock();
}

// Makes one section of 1s, in which about one bar in `rarity` has a random chord.
static void random_chart(numchart_Chart *chart, int size, int rarity) {
  numchart_Chart_new(chart);
  numchart_Chart_add_section(chart, STR("Jam"));
  for (int i = 0; i < size; i++) {
    numchart_Slot slot = slot_of(rand() % rarity == 0 ? 1 + rand() % 7 : 1);
    numchart_Bar bar = {.slots = {&slot, 1, 0}};
    EXPECT_OK(numchart_Chart_add_bars(chart, AT(0, i), (numchart_BarSlice){&bar, 1}));
  }
}

static void expect_bars(const numchart_Chart *chart, int64_t count) {
  numchart_DurationOrProblem time = numchart_Chart_running_time(chart, 240);
  EXPECT(time.kind == numchart_DurationOrProblem_ok && time.ok == count * 1000000);
}

static void many_passes(void) {
  enum { BODY = 8, PASSES = numchart_max_played_bars / BODY, PLAYED = BODY * PASSES };
  numchart_Chart chart;
  random_chart(&chart, BODY, 1);
  EXPECT_OK(numchart_Chart_add_repeat(&chart, AT(0, 0), BODY, PASSES));
  numchart_Slot rest = {.beats = 4};
  EXPECT_OK(numchart_Chart_change_pass(&chart, PLAYED / 2, (numchart_SlotSlice){&rest, 1}));
  report("the most played bars: change one pass");

  numchart_LinkList order = numchart_Chart_order(&chart);
  numchart_NamedBarList names = numchart_Chart_names(&chart, &(numchart_Key){.letter = numchart_Letter_a});
  EXPECT(order.size == PLAYED && order.data[PLAYED - 1].written.bar == 3 * BODY - 1);
  EXPECT(names.size == PLAYED && !names.data[PLAYED / 2].slots.data[0].chord.is_some);
  numchart_drop_LinkList(&order);
  numchart_drop_NamedBarList(&names);
  expect_bars(&chart, PLAYED);
  report("the most played bars: order, names and running time");

  numchart_SuggestionList found = numchart_Chart_foldable(&chart);
  numchart_drop_SuggestionList(&found);
  report("the most played bars: search for folds");

  EXPECT_OK(numchart_Chart_unfold(&chart, AT(0, 0)));
  numchart_SectionLayoutList layout = numchart_Chart_layout(&chart);
  EXPECT(layout.data[0].bars.size == PLAYED / 2 + 2 * BODY);
  numchart_drop_SectionLayoutList(&layout);
  numchart_drop_Chart(&chart);
  report("the most played bars: unfold and lay out");
}

static void most_passes(void) {
  numchart_Chart chart;
  random_chart(&chart, 1, 1);
  EXPECT_OK(numchart_Chart_add_repeat(&chart, AT(0, 0), 1, numchart_max_played_bars));
  EXPECT_OK(numchart_Chart_set_passes(&chart, AT(0, 0), 2));
  EXPECT_OK(numchart_Chart_set_passes(&chart, AT(0, 0), numchart_max_played_bars));
  expect_bars(&chart, 10000);
  numchart_drop_Chart(&chart);
  report("a repeat with the most passes");
}

// Gives a repeat the most passes that share an ending, and then tries to lift a recall of it.
static void most_passes_in_own_key(void) {
  enum { PASSES = numchart_max_played_bars / 4 };
  numchart_KeyChangeOrNone to = change_to(2);
  numchart_Slot slot = slot_of(1);
  numchart_Bar opening = {.slots = {&slot, 1, 0}, .key_change = to}, ending = {.slots = {&slot, 1, 0}};
  numchart_Chart chart;
  random_chart(&chart, 0, 1);
  EXPECT_OK(numchart_Chart_add_bars(&chart, AT(0, 0), (numchart_BarSlice){&opening, 1}));
  EXPECT_OK(numchart_Chart_add_repeat(&chart, AT(0, 0), 1, 2));
  EXPECT_OK(numchart_Chart_set_ending(&chart, AT(0, 0), (numchart_IntSlice){(int64_t[]){0, 1}, 2},
                                      (numchart_BarSlice){&ending, 1}));
  EXPECT_OK(numchart_Chart_add_recall(&chart, STR("Again"), 0));
  EXPECT_OK(numchart_Chart_set_passes(&chart, AT(0, 0), PASSES));
  expect_bars(&chart, numchart_max_played_bars);
  report("the most passes that share an ending, recalled");

  EXPECT_OK(numchart_Chart_set_recall_key(&chart, 1, to));
  EXPECT_REFUSED(numchart_Chart_set_recall_key(&chart, 1, change_to(3)), drops_back);
  numchart_drop_Chart(&chart);
  report("the longest recall: set its key change");
}

static void most_recalls(void) {
  enum { SECTIONS = numchart_max_played_bars };
  numchart_Str name = {"Again", 5};
  numchart_Chart chart;
  random_chart(&chart, 1, 1);
  for (int i = 1; i < SECTIONS; i++) {
    EXPECT_OK(numchart_Chart_add_recall(&chart, name, i - 1));
    EXPECT_OK(numchart_Chart_set_recall_key(&chart, i, UP));
  }
  report("the most recalls: add them");

  EXPECT_OK(numchart_Chart_split_section(&chart, AT(0, 0), name));
  EXPECT_OK(numchart_Chart_remove_section(&chart, 0));
  EXPECT_OK(numchart_Chart_split_pass(&chart, 0));
  report("the most recalls: split their source, and write them all out");

  numchart_DuplicateList found = numchart_Chart_recallable(&chart);
  EXPECT(found.size == SECTIONS - 1);
  report("the most recalls: find them again");

  for (size_t i = 0; i < found.size; i++) {
    EXPECT_OK(numchart_Chart_make_recall(&chart, found.data[i].section, found.data[i].source));
  }
  expect_bars(&chart, SECTIONS);
  numchart_drop_DuplicateList(&found);
  numchart_drop_Chart(&chart);
  report("the most recalls: turn them all");
}

// Folds a section of `size` bars whose first has a `to` key change. Recalls that have the same key
// change fill the rest of the song.
static void opening_key(int size, const char *what) {
  static int64_t endings[numchart_max_played_bars];
  numchart_KeyChangeOrNone to = change_to(2);
  numchart_Slot slot = slot_of(1);
  numchart_Bar bars[] = {{.slots = {&slot, 1, 0}, .key_change = to}, {.slots = {&slot, 1, 0}}};
  numchart_Chart chart;
  random_chart(&chart, 0, 1);
  EXPECT_OK(numchart_Chart_add_bars(&chart, AT(0, 0), (numchart_BarSlice){bars, 2}));
  if (size > 2) EXPECT_OK(numchart_Chart_add_repeat(&chart, AT(0, 1), 1, size - 1));
  for (int i = 1; i < numchart_max_played_bars / size; i++) {
    EXPECT_OK(numchart_Chart_add_recall(&chart, STR("Again"), 0));
    EXPECT_OK(numchart_Chart_set_recall_key(&chart, i, to));
  }
  report("an opening key change: write the song");

  EXPECT_OK(numchart_Chart_fold(&chart, &(numchart_Passage){.count = 2, .shape = {1, {endings, size, 0}}}));
  expect_bars(&chart, numchart_max_played_bars);
  numchart_drop_Chart(&chart);
  report(what);
}

// The slowest fold that README.md gives. Each pass has an ending of its own, and it takes all eight
// chords to tell two apart.
static void most_endings(void) {
  enum { PLAYED = numchart_max_played_bars, PASSES = PLAYED / 2, CHORDS = 8 };
  static numchart_Slot slots[PLAYED][CHORDS];
  static numchart_Bar bars[PLAYED];
  static int64_t endings[PASSES];
  numchart_Slot slot = slot_of(1);
  slot.chord.value.quality = (numchart_Text){"maj13#11(no5)add", 16, 0};
  for (int i = 0; i < PLAYED; i++) {
    for (int k = 0; k < CHORDS; k++) slots[i][k] = slot;
    bars[i] = (numchart_Bar){.slots = {slots[i], CHORDS, 0}};
  }
  for (int pass = 0; pass < PASSES; pass++) {
    slots[2 * pass + 1][CHORDS - 1].beats = 1 + pass;
    endings[pass] = 1;
  }
  bars[0].key_change = change_to(2);

  numchart_Chart chart;
  random_chart(&chart, 0, 1);
  EXPECT_OK(numchart_Chart_add_bars(&chart, AT(0, 0), (numchart_BarSlice){bars, PLAYED}));
  report("the most endings: write the song");

  numchart_Passage all = {.count = PLAYED, .shape = {1, {endings, PASSES, 0}}};
  EXPECT_OK(numchart_Chart_fold(&chart, &all));
  report("the most endings: fold them, with an opening key change");
  numchart_drop_Chart(&chart);
}

static void long_section(int size, int rarity, const char *what) {
  numchart_Chart chart;
  random_chart(&chart, size, rarity);
  numchart_SuggestionList found = numchart_Chart_foldable(&chart);
  EXPECT(found.size > 0);
  for (size_t i = found.size; i-- > 0;) EXPECT_OK(numchart_Chart_fold(&chart, &found.data[i].passage));
  expect_bars(&chart, size);
  numchart_drop_SuggestionList(&found);
  numchart_drop_Chart(&chart);
  report(what);
}

// A number on the command line sets the size of the long sections.
int main(int argc, char **argv) {
  int size = argc > 1 ? atoi(argv[1]) : numchart_max_played_bars;
  many_passes();
  most_passes();
  most_passes_in_own_key();
  most_recalls();
  opening_key(numchart_max_played_bars, "an opening key change: fold the most passes");
  opening_key(2, "an opening key change: fold a source of the most recalls");
  most_endings();
  long_section(size, 1, "one long section of random chords: fold all");
  long_section(size, 200, "one long section that's nearly all one chord: fold all");
  long_section(size, RAND_MAX, "one long section of one chord: fold all");
}
