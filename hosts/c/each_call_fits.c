// Makes every call on the longest songs, with the fullest bars and the most sections, in the memory
// that README.md gives. test/exports.sh fails if a call on a chart is left out of this file.
#include "songs.h"

static int failures;

static void chart_of_song(numchart_Chart *chart, Song *song, int size, bool has_most_sections) {
  numchart_Chart_new(chart);
  numchart_Chart_add_section(chart, NAME);
  song(chart, size);
  if (has_most_sections) fill_sections(chart);
}

// Checks a condition on a new `chart`, in a heap of `room` bytes. Freeing the heap frees the chart
// and any results.
#define FITS_IN(room, song, size, ...)                                                     \
  do {                                                                                     \
    numchart_Heap heap = {.limit = (room)};                                                \
    numchart_Chart chart;                                                                  \
    bool holds = false;                                                                    \
    bool is_full = heap.limit == MEMORY;                                                   \
    bool returned = numchart_TRY(&heap, chart_of_song(&chart, song, size, is_full))        \
                        == numchart_RETURNED                                               \
                 && numchart_TRY(&heap, holds = (__VA_ARGS__)) == numchart_RETURNED;       \
    if (!returned || !holds) {                                                             \
      const char *why = returned ? "false" : numchart_stopped();                           \
      fprintf(stderr, "%s:%d: %s: %s: %s\n", __FILE__, __LINE__, what, why, #__VA_ARGS__); \
      failures++;                                                                          \
    }                                                                                      \
    numchart_free_heap(&heap);                                                             \
  } while (0)
#define FITS(...) FITS_IN(MEMORY, song, LONGEST, __VA_ARGS__)

static void calls_on_any_song(Song *song, const char *what) {
  FITS(numchart_Chart_played(&chart).size == LONGEST);
  FITS(numchart_Chart_order(&chart).size == LONGEST);
  FITS(numchart_Chart_names(&chart, &KEY).size == LONGEST);
  FITS(numchart_Chart_foldable(&chart).size == 0);
  FITS(numchart_Chart_recallable(&chart).size < LONGEST);
  FITS(numchart_Chart_layout(&chart).size >= 1);
  FITS(numchart_Chart_running_time(&chart, 60 * CHORDS).ok == LONGEST * INT64_C(1000000) &&
       OK(numchart_Chart_plays_of(&chart, AT(0, 0))) && OK(numchart_Chart_bar(&chart, AT(0, 0))));

  FITS(OK(numchart_Chart_split_pass(&chart, 0)));
  FITS(OK(numchart_Chart_change_pass(&chart, LONGEST - 1, (numchart_SlotSlice){bars[1].slots.data, CHORDS})));
  FITS(OK(numchart_Chart_replace_bar(&chart, AT(0, 0), BARS(1))) &&
       OK(numchart_Chart_replace_bar(&chart, AT(0, 0), BARS(0))));
  FITS(OK(numchart_Chart_remove_section(&chart, 0)));
}

static void any_song(Song *song, const char *what) {
  calls_on_any_song(song, what);
  FITS(OK(numchart_Chart_split_section(&chart, AT(0, 0), NAME)) && OK(numchart_Chart_move_section(&chart, 1, 0)) &&
       OK(numchart_Chart_rename_section(&chart, 0, NAME)) && OK(numchart_Chart_join_sections(&chart, 0)) &&
       OK(numchart_Chart_remove_section(&chart, 0)));

  FITS_IN(MEMORY, song, HALF, OK(numchart_Chart_add_bars(&chart, AT(0, 0), BARS(HALF))) &&
                                  !OK(numchart_Chart_add_bars(&chart, AT(0, 0), BARS(1))));
}

// The song begins with a repeat of `passes` passes.
static void song_with_repeat(Song *song, int passes, const char *what) {
  any_song(song, what);
  FITS(OK(numchart_Chart_unfold(&chart, AT(0, 0))));
  FITS(OK(numchart_Chart_remove_repeat(&chart, AT(0, 0))));
  FITS(OK(numchart_Chart_set_passes(&chart, AT(0, 0), passes)));
  FITS(OK(numchart_Chart_set_ending(&chart, AT(0, 0), PASS(0), BARS(0))));
}

// The second section is a recall of the first.
static void song_with_recalls(Song *song, const char *what) {
  calls_on_any_song(song, what);
  FITS(OK(numchart_Chart_split_section(&chart, AT(0, 0), NAME)) && OK(numchart_Chart_move_section(&chart, 1, 0)));
  FITS(OK(numchart_Chart_write_out(&chart, 1)) && numchart_Chart_recallable(&chart).size == 1);
  FITS(OK(numchart_Chart_write_out(&chart, 1)) && OK(numchart_Chart_make_recall(&chart, 1, 0)));
}

// These edits each write a whole song's bars at once.
static void largest_edits(const char *what) {
  numchart_Passage again = {.count = LONGEST - 1, .shape = {1, {(int64_t[]){0, LONGEST - 2}, 2, 0}}};
  FITS_IN(MEMORY, long_ending, LONGEST, OK(numchart_Chart_fold(&chart, &again)));
  FITS_IN(MEMORY, long_ending, LONGEST, OK(numchart_Chart_set_ending(&chart, AT(0, 0), PASS(1), BARS(LONGEST - 2))));
  FITS_IN(MEMORY, long_ending, 3, OK(numchart_Chart_replace_bar(&chart, AT(0, 1), BARS(LONGEST - 2))));
  FITS_IN(MEMORY, plain, HALF, OK(numchart_Chart_copy_section(&chart, 0)));
  FITS_IN(MEMORY, plain, HALF, OK(numchart_Chart_add_recall(&chart, NAME, 0)));
}

// Two passes with a body of one bar, of which only the first has a `to` key change.
static void opening_key(numchart_Chart *chart, int size) {
  numchart_Bar opening = bars[0];
  opening.key_change = change_to(2);
  plain(chart, size - 1);
  EXPECT_OK(numchart_Chart_add_bars(chart, AT(0, 0), (numchart_BarSlice){&opening, 1}));
}

// This fold also follows the keys through the whole song.
static void largest_fold_with_key(const char *what) {
  numchart_Passage all = {.count = LONGEST, .shape = {1, {(int64_t[]){0, LONGEST - 2}, 2, 0}}};
  FITS_IN(MEMORY, opening_key, LONGEST, OK(numchart_Chart_fold(&chart, &all)));
}

// Asks for too much on a short song, in a heap that has no room for what's asked.
static void too_much(const char *what) {
  enum { LITTLE = 100000 };
  int64_t counts[] = {LONGEST + 1, 444444, INT64_MAX};
  for (int i = 0; i < 3; i++) {
    FITS_IN(LITTLE, plain, 2, !OK(numchart_Chart_add_repeat(&chart, AT(0, 0), 2, counts[i])));
    FITS_IN(LITTLE, long_body, 4, !OK(numchart_Chart_set_passes(&chart, AT(0, 0), counts[i])));
  }

  FITS_IN(LITTLE, plain, 2, !OK(numchart_Chart_add_bars(&chart, AT(0, 0), BARS(LONGEST))));
  FITS_IN(LITTLE, plain, 2, !OK(numchart_Chart_replace_bar(&chart, AT(0, 0), BARS(LONGEST))));
  FITS_IN(LITTLE, long_body, 4, !OK(numchart_Chart_replace_bar(&chart, AT(0, 0), BARS(HALF))));
  FITS_IN(LITTLE, long_ending, 3, !OK(numchart_Chart_replace_bar(&chart, AT(0, 1), BARS(LONGEST))));
  FITS_IN(LITTLE, long_body, 4, !OK(numchart_Chart_set_ending(&chart, AT(0, 0), PASS(0), BARS(LONGEST))));
}

int main(void) {
  make_bars(CHORDS, QUALITY);
  any_song(plain, "plain bars");
  any_song(many_sections, "many sections");
  any_song(many_different_sections, "many different sections");
  any_song(cut_into_choruses, "cut into choruses");
  song_with_repeat(many_passes, LONGEST, "many passes");
  song_with_repeat(long_body, 2, "a long body");
  song_with_repeat(long_ending, 2, "a long ending");
  song_with_repeat(many_endings, HALF, "many endings");
  song_with_repeat(many_repeats, 2, "many repeats");
  song_with_recalls(many_recalls, "many recalls");
  song_with_recalls(many_lifted_recalls, "many recalls with key changes");
  song_with_recalls(plain_recalled, "plain bars, recalled");
  song_with_recalls(long_ending_recalled, "a long ending, recalled");
  largest_edits("the largest edits");
  largest_fold_with_key("an opening key change");
  too_much("too much");
  return failures > 0;
}
