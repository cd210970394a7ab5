// Makes calls on a short chart with a mistyped number of passes, in a heap that has room for the
// chart several times over, but not for even one number for each bar that's played.
#include <stdio.h>
#include <stdlib.h>
#include "numchart.h"

#define EXPECT(condition) \
  ((condition) ? (void)0 : (fprintf(stderr, "memory.c:%d: %s\n", __LINE__, #condition), exit(1)))
#define OK(call) ((call).kind == 0)  // `ok` is the first case of every result.
#define AT(b) (&(numchart_Place){.section = 0, .bar = (b)})

enum { BODY = 32, PASSES = 444444, TAG = BODY + 1, PLAYED = BODY * PASSES + 2, LIMIT = 64 << 20 };

static numchart_Slot rest = {.beats = 4};
static const numchart_Bar BAR = {.slots = {&rest, 1, 0}};

// Makes a repeat with an ending on its last pass, and then a bar at TAG.
static void make_chart(numchart_Chart *chart) {
  numchart_BarSlice bars = {&BAR, 1};
  numchart_Chart_new(chart);
  numchart_Chart_add_section(chart, (numchart_Str){"Vamp", 4});
  for (int i = 0; i <= BODY; i++) EXPECT(OK(numchart_Chart_add_bars(chart, AT(i), bars)));
  EXPECT(OK(numchart_Chart_add_repeat(chart, AT(0), BODY, PASSES)));
  EXPECT(OK(numchart_Chart_set_ending(chart, AT(0), (numchart_IntSlice){&(int64_t){PASSES - 1}, 1}, bars)));
}

static int failures;

// Checks a condition on a new `chart`. Freeing the heap frees the chart and any results.
#define FITS(...)                                                                        \
  do {                                                                                   \
    numchart_Heap heap = {.limit = LIMIT};                                               \
    numchart_Chart chart;                                                                \
    EXPECT(numchart_TRY(&heap, make_chart(&chart)) == numchart_RETURNED);                \
    if (numchart_TRY(&heap, EXPECT((__VA_ARGS__))) != numchart_RETURNED) {               \
      fprintf(stderr, "memory.c:%d: %s: %s\n", __LINE__, numchart_stopped(), #__VA_ARGS__); \
      failures++;                                                                        \
    }                                                                                    \
    numchart_free_heap(&heap);                                                           \
  } while (0)

// These calls take memory for each played bar, as README.md says. test/hosts.sh reads the list, and
// fails if any other call on a chart is left out of this file.
// EXPANDS: played order names unfold fold foldable
int main(void) {
  numchart_Str name = {"Tag", 3};
  numchart_BarSlice bars = {&BAR, 1};
  numchart_Slot short_rest = {.beats = 2};

  FITS(numchart_Chart_running_time(&chart, 240).ok == PLAYED * INT64_C(1000000));
  FITS(numchart_Chart_plays_of(&chart, AT(TAG)).ok.data[0] == PLAYED - 1);
  FITS(numchart_Chart_plays_of(&chart, AT(1)).ok.size == PASSES);
  FITS(numchart_Chart_layout(&chart).data[0].bars.size == TAG + 1);
  FITS(OK(numchart_Chart_bar(&chart, AT(BODY))));

  FITS(numchart_Chart_split_pass(&chart, 5 * BODY + 1).ok.bar == BODY + 1);
  FITS(OK(numchart_Chart_change_pass(&chart, PLAYED / 2, (numchart_SlotSlice){&short_rest, 1})));
  FITS(OK(numchart_Chart_replace_bar(&chart, AT(0), bars)));
  FITS(OK(numchart_Chart_set_passes(&chart, AT(0), PASSES + 1)));
  FITS(OK(numchart_Chart_remove_repeat(&chart, AT(0))));

  FITS(OK(numchart_Chart_rename_section(&chart, 0, name)));
  FITS(OK(numchart_Chart_remove_section(&chart, 0)));
  FITS(OK(numchart_Chart_copy_section(&chart, 0)) && OK(numchart_Chart_move_section(&chart, 0, 1)));
  FITS(OK(numchart_Chart_split_section(&chart, AT(TAG), name)) && OK(numchart_Chart_join_sections(&chart, 0)));
  return failures > 0;
}
