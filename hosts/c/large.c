// Runs each kind of call on the longest songs, and prints how long that takes.
#include <stdio.h>
#include <stdlib.h>
#include <time.h>
#include "numchart.h"

#define EXPECT(condition) \
  ((condition) ? (void)0 : (fprintf(stderr, "large.c:%d: %s\n", __LINE__, #condition), exit(1)))
#define EXPECT_OK(call) EXPECT((call).kind == numchart_NothingOrProblem_ok)

static const numchart_Place START = {.section = 0, .bar = 0};

static void report(const char *what) {
  static clock_t last;
  printf("%8.3f s  %s\n", (double)(clock() - last) / CLOCKS_PER_SEC, what);
  last = clock();
}

static numchart_Slot slot_of(int number) {
  return (numchart_Slot){.chord = {.is_some = true, .value = {.root = {.number = number}}}, .beats = 4};
}

// Makes one section of 1s, in which about one bar in `rarity` has a random chord.
static void make_chart(numchart_Chart *chart, int size, int rarity) {
  numchart_Chart_new(chart);
  numchart_Chart_add_section(chart, (numchart_Str){"Jam", 3});
  for (int i = 0; i < size; i++) {
    numchart_Slot slot = slot_of(rand() % rarity == 0 ? 1 + rand() % 7 : 1);
    numchart_Bar bar = {.slots = {&slot, 1, 0}};
    EXPECT_OK(numchart_Chart_add_bars(chart, &(numchart_Place){0, i}, (numchart_BarSlice){&bar, 1}));
  }
}

static void expect_bars(const numchart_Chart *chart, int64_t count) {
  numchart_DurationOrProblem time = numchart_Chart_running_time(chart, 240);
  EXPECT(time.kind == numchart_DurationOrProblem_ok && time.ok == count * 1000000);
}

static void many_passes(void) {
  enum { BODY = 8, PASSES = numchart_max_played_bars / BODY, PLAYED = BODY * PASSES };
  numchart_Chart chart;
  make_chart(&chart, BODY, 1);
  EXPECT_OK(numchart_Chart_add_repeat(&chart, &START, BODY, PASSES));
  numchart_Slot rest = {.beats = 4};
  EXPECT_OK(numchart_Chart_change_pass(&chart, PLAYED / 2, (numchart_SlotSlice){&rest, 1}));
  report("the most played bars: change one pass");

  numchart_LinkList order = numchart_Chart_order(&chart);
  numchart_NamedBarList names = numchart_Chart_names(&chart, &(numchart_Key){.letter = numchart_Letter_a});
  EXPECT(order.size == PLAYED && order.data[PLAYED - 1].written.bar == 3 * BODY - 1);
  EXPECT(names.size == PLAYED && !names.data[PLAYED / 2].slots.data[0].chord.is_some);
  numchart_drop_LinkList(&order);
  numchart_drop_NamedBarList(&names);
  expect_bars(&chart, PLAYED);
  report("the most played bars: order, names and running time");

  numchart_SuggestionList found = numchart_Chart_foldable(&chart);
  numchart_drop_SuggestionList(&found);
  report("the most played bars: search for folds");

  EXPECT_OK(numchart_Chart_unfold(&chart, &START));
  numchart_SectionLayoutList layout = numchart_Chart_layout(&chart);
  EXPECT(layout.data[0].bars.size == PLAYED / 2 + 2 * BODY);
  numchart_drop_SectionLayoutList(&layout);
  numchart_drop_Chart(&chart);
  report("the most played bars: unfold and lay out");
}

static void most_passes(void) {
  numchart_Chart chart;
  make_chart(&chart, 1, 1);
  EXPECT_OK(numchart_Chart_add_repeat(&chart, &START, 1, numchart_max_played_bars));
  EXPECT_OK(numchart_Chart_set_passes(&chart, &START, 2));
  EXPECT_OK(numchart_Chart_set_passes(&chart, &START, numchart_max_played_bars));
  expect_bars(&chart, 10000);
  numchart_drop_Chart(&chart);
  report("a repeat with the most passes");
}

// Gives a repeat the most passes that share an ending, and then tries to lift a recall of it.
static void most_passes_in_own_key(void) {
  enum { PASSES = numchart_max_played_bars / 4 };
  numchart_KeyChangeOrNone to = {true, {.kind = numchart_KeyChange_to, .to = {.number = 2}}};
  numchart_Slot slot = slot_of(1);
  numchart_Bar opening = {.slots = {&slot, 1, 0}, .key_change = to}, ending = {.slots = {&slot, 1, 0}};
  numchart_Chart chart;
  make_chart(&chart, 0, 1);
  EXPECT_OK(numchart_Chart_add_bars(&chart, &START, (numchart_BarSlice){&opening, 1}));
  EXPECT_OK(numchart_Chart_add_repeat(&chart, &START, 1, 2));
  EXPECT_OK(numchart_Chart_set_ending(&chart, &START, (numchart_IntSlice){(int64_t[]){0, 1}, 2},
                                      (numchart_BarSlice){&ending, 1}));
  EXPECT(numchart_Chart_add_recall(&chart, (numchart_Str){"Again", 5}, 0).kind == numchart_IntOrProblem_ok);
  EXPECT_OK(numchart_Chart_set_passes(&chart, &START, PASSES));
  expect_bars(&chart, numchart_max_played_bars);
  report("the most passes that share an ending, recalled");

  EXPECT_OK(numchart_Chart_set_recall_key(&chart, 1, to));
  to.value.to.number = 3;
  numchart_NothingOrProblem lifted = numchart_Chart_set_recall_key(&chart, 1, to);
  EXPECT(lifted.kind == numchart_NothingOrProblem_failed && lifted.failed == numchart_Problem_drops_back);
  numchart_drop_Chart(&chart);
  report("the longest recall: set its key change");
}

static void most_recalls(void) {
  enum { SECTIONS = numchart_max_played_bars };
  numchart_Str name = {"Again", 5};
  numchart_KeyChangeOrNone up = {true, {.kind = numchart_KeyChange_by, .by = {.number = 2}}};
  numchart_Chart chart;
  make_chart(&chart, 1, 1);
  for (int i = 1; i < SECTIONS; i++) {
    EXPECT(numchart_Chart_add_recall(&chart, name, i - 1).kind == numchart_IntOrProblem_ok);
    EXPECT_OK(numchart_Chart_set_recall_key(&chart, i, up));
  }
  report("the most recalls: add them");

  EXPECT_OK(numchart_Chart_split_section(&chart, &START, name));
  EXPECT_OK(numchart_Chart_remove_section(&chart, 0));
  EXPECT(numchart_Chart_split_pass(&chart, 0).kind == numchart_PlaceOrProblem_ok);
  report("the most recalls: split their source, and write them all out");

  numchart_DuplicateList found = numchart_Chart_recallable(&chart);
  EXPECT(found.size == SECTIONS - 1);
  report("the most recalls: find them again");

  for (size_t i = 0; i < found.size; i++) {
    EXPECT_OK(numchart_Chart_make_recall(&chart, found.data[i].section, found.data[i].source));
  }
  expect_bars(&chart, SECTIONS);
  numchart_drop_DuplicateList(&found);
  numchart_drop_Chart(&chart);
  report("the most recalls: turn them all");
}

// Folds a section of `size` bars whose first has a `to` key change. Recalls that have the same key
// change fill the rest of the song.
static void opening_key(int size, const char *what) {
  static int64_t endings[numchart_max_played_bars];
  numchart_KeyChangeOrNone to = {true, {.kind = numchart_KeyChange_to, .to = {.number = 2}}};
  numchart_Slot slot = slot_of(1);
  numchart_Bar bars[] = {{.slots = {&slot, 1, 0}, .key_change = to}, {.slots = {&slot, 1, 0}}};
  numchart_Chart chart;
  make_chart(&chart, 0, 1);
  EXPECT_OK(numchart_Chart_add_bars(&chart, &START, (numchart_BarSlice){bars, 2}));
  if (size > 2) EXPECT_OK(numchart_Chart_add_repeat(&chart, &(numchart_Place){0, 1}, 1, size - 1));
  for (int i = 1; i < numchart_max_played_bars / size; i++) {
    EXPECT(numchart_Chart_add_recall(&chart, (numchart_Str){"Again", 5}, 0).kind == numchart_IntOrProblem_ok);
    EXPECT_OK(numchart_Chart_set_recall_key(&chart, i, to));
  }
  report("an opening key change: write the song");

  EXPECT_OK(numchart_Chart_fold(&chart, &(numchart_Passage){.count = 2, .shape = {1, {endings, size, 0}}}));
  expect_bars(&chart, numchart_max_played_bars);
  numchart_drop_Chart(&chart);
  report(what);
}

static void long_section(int size, int rarity, const char *what) {
  numchart_Chart chart;
  make_chart(&chart, size, rarity);
  numchart_SuggestionList found = numchart_Chart_foldable(&chart);
  EXPECT(found.size > 0);
  for (size_t i = found.size; i-- > 0;) EXPECT_OK(numchart_Chart_fold(&chart, &found.data[i].passage));
  expect_bars(&chart, size);
  numchart_drop_SuggestionList(&found);
  numchart_drop_Chart(&chart);
  report(what);
}

// A number on the command line sets the size of the long sections.
int main(int argc, char **argv) {
  int size = argc > 1 ? atoi(argv[1]) : numchart_max_played_bars;
  many_passes();
  most_passes();
  most_passes_in_own_key();
  most_recalls();
  opening_key(numchart_max_played_bars, "an opening key change: fold the most passes");
  opening_key(2, "an opening key change: fold a source of the most recalls");
  long_section(size, 1, "one long section of random chords: fold all");
  long_section(size, 200, "one long section that's nearly all one chord: fold all");
  long_section(size, RAND_MAX, "one long section of one chord: fold all");
}
