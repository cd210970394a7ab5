// The longest songs, in many shapes, for the tests of memory.
#include "testing.h"

#define BARS(count) ((numchart_BarSlice){bars, (count)})

enum { LONGEST = 10000, HALF = LONGEST / 2, CHORDS = 8, QUALITY = 16, SECTIONS = 10000, MEMORY = 64000000 };

static const numchart_Str NAME = {"The last chorus, with the long tag and everybody on the harmony.", 64};
static const numchart_Key KEY = {.letter = numchart_Letter_c, .accidental = numchart_Accidental_sharp};

static numchart_Bar bars[LONGEST];

// No two bars are the same, if a quality has at least four bytes. The longest qualities also make
// the longest names, with parentheses and a bass note.
static void make_bars(int chords, int quality_size) {
  static char qualities[LONGEST][QUALITY + 1];
  static numchart_Slot slots[LONGEST][CHORDS];
  numchart_Degree degree = {.number = 7, .accidental = numchart_Accidental_sharp};
  for (int i = 0; i < LONGEST; i++) {
    snprintf(qualities[i], sizeof qualities[i], "b%015d", i);
    numchart_Text quality = {qualities[i] + QUALITY - quality_size, quality_size, 0};
    numchart_Chord chord = {.root = degree, .quality = quality, .bass = {true, degree}};
    for (int k = 0; k < chords; k++) slots[i][k] = (numchart_Slot){.chord = {true, chord}, .beats = 1};
    bars[i] = (numchart_Bar){.slots = {slots[i], chords, 0}};
  }
}

// Adds empty sections, up to the most that the memory is promised for.
static void fill_sections(numchart_Chart *chart) {
  while (numchart_Chart_add_section(chart, NAME) < SECTIONS) continue;
  EXPECT_OK(numchart_Chart_remove_section(chart, SECTIONS));
}

// ---- Songs. Each fills a chart that has one empty section, so that it plays `size` bars. ----

typedef void Song(numchart_Chart *chart, int size);

static void plain(numchart_Chart *chart, int size) {
  EXPECT_OK(numchart_Chart_add_bars(chart, AT(0, 0), BARS(size)));
}

static void many_passes(numchart_Chart *chart, int size) {
  plain(chart, 1);
  EXPECT_OK(numchart_Chart_add_repeat(chart, AT(0, 0), 1, size));
}

static void long_body(numchart_Chart *chart, int size) {
  plain(chart, size / 2);
  EXPECT_OK(numchart_Chart_add_repeat(chart, AT(0, 0), size / 2, 2));
}

static void long_ending(numchart_Chart *chart, int size) {
  many_passes(chart, 2);
  EXPECT_OK(numchart_Chart_set_ending(chart, AT(0, 0), PASS(1), BARS(size - 2)));
}

static void many_endings(numchart_Chart *chart, int size) {
  static numchart_Bar played[LONGEST];
  static int64_t endings[HALF];
  for (int i = 0; i < size; i++) played[i] = bars[i % 2 == 0 ? 0 : i];
  for (int i = 0; i < size / 2; i++) endings[i] = 1;
  numchart_Passage passage = {.count = size, .shape = {.body = 1, .endings = {endings, size / 2, 0}}};
  EXPECT_OK(numchart_Chart_add_bars(chart, AT(0, 0), (numchart_BarSlice){played, size}));
  EXPECT_OK(numchart_Chart_fold(chart, &passage));
}

static void many_repeats(numchart_Chart *chart, int size) {
  plain(chart, size / 2);
  for (int i = 0; i < size / 2; i++) EXPECT_OK(numchart_Chart_add_repeat(chart, AT(0, i), 1, 2));
}

static void many_sections(numchart_Chart *chart, int size) {
  plain(chart, 1);
  for (int i = 1; i < size; i++) EXPECT_OK(numchart_Chart_copy_section(chart, 0));
}

static void cut_into_choruses(numchart_Chart *chart, int size) {
  plain(chart, size);
  for (int i = 0; i < size / 32; i++) EXPECT_OK(numchart_Chart_split_section(chart, AT(i, 32), NAME));
}

static void many_recalls(numchart_Chart *chart, int size) {
  plain(chart, 1);
  for (int i = 1; i < size; i++) EXPECT_OK(numchart_Chart_add_recall(chart, NAME, 0));
}

// With a key change on each, all the recalls are written out when they're handed over.
static void many_lifted_recalls(numchart_Chart *chart, int size) {
  many_recalls(chart, size);
  for (int i = 1; i < size; i++) EXPECT_OK(numchart_Chart_set_recall_key(chart, i, UP));
}

static void many_different_sections(numchart_Chart *chart, int size) {
  plain(chart, 1);
  for (int i = 1; i < size; i++) {
    numchart_Place place = {.section = numchart_Chart_add_section(chart, NAME)};
    EXPECT_OK(numchart_Chart_add_bars(chart, &place, (numchart_BarSlice){&bars[i], 1}));
  }
}

static void recalled(Song *song, numchart_Chart *chart, int size) {
  song(chart, size / 2);
  EXPECT(OK(numchart_Chart_add_recall(chart, NAME, 0)) && OK(numchart_Chart_set_recall_key(chart, 1, UP)));
}

static void plain_recalled(numchart_Chart *chart, int size) { recalled(plain, chart, size); }

static void long_ending_recalled(numchart_Chart *chart, int size) { recalled(long_ending, chart, size); }
