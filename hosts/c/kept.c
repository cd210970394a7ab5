// Writes full songs one after another in one chart, with every call in one heap that's limited to
// the memory that README.md gives.
#include <stdio.h>
#include <stdlib.h>
#include <string.h>
#include "numchart.h"

#define EXPECT(condition) \
  ((condition) ? (void)0 : (fprintf(stderr, "kept.c:%d: %s\n", __LINE__, #condition), exit(1)))
#define OK(call) ((call).kind == 0)  // `ok` is the first case of every result.
#define AT(s, b) (&(numchart_Place){.section = (s), .bar = (b)})
#define BARS(count) ((numchart_BarSlice){bars, (count)})
#define PASS(number) ((numchart_IntSlice){&(int64_t){number}, 1})

enum { LONGEST = 10000, CHORDS = 8, MEMORY = 64000000 };

static numchart_Bar bars[LONGEST];

static numchart_Heap heap = {.limit = MEMORY};
static numchart_Chart chart;

// Makes calls in the heap, which all have to return.
#define KEEP(...)                                                                       \
  do {                                                                                  \
    if (numchart_TRY(&heap, __VA_ARGS__) == numchart_RETURNED) break;                   \
    fprintf(stderr, "kept.c:%d: %s: %s\n", __LINE__, numchart_stopped(), #__VA_ARGS__); \
    exit(1);                                                                            \
  } while (0)

// ---- Four songs, whose bars take blocks of different sizes ----

// Leaves the chart with one empty section, and gives each of `bars` so many 1 chords of one beat.
static void begin_song(int chords, const char *quality) {
  static numchart_Slot slots[CHORDS];
  numchart_Chord one = {.root = {.number = 1}, .quality = {(char *)quality, strlen(quality), 0}};
  for (int k = 0; k < chords; k++) slots[k] = (numchart_Slot){.chord = {true, one}, .beats = 1};
  for (int i = 0; i < LONGEST; i++) bars[i] = (numchart_Bar){.slots = {slots, chords, 0}};

  numchart_Chart_add_section(&chart, (numchart_Str){"A", 1});
  EXPECT(OK(numchart_Chart_remove_section(&chart, 0)));
}

static void change_long_ending(int chords) {
  begin_song(chords, "");
  EXPECT(OK(numchart_Chart_add_bars(&chart, AT(0, 0), BARS(1))));
  EXPECT(OK(numchart_Chart_add_repeat(&chart, AT(0, 0), 1, 2)));
  EXPECT(OK(numchart_Chart_set_ending(&chart, AT(0, 0), PASS(1), BARS(LONGEST - 2))));
  EXPECT(OK(numchart_Chart_change_pass(&chart, 2, (numchart_SlotSlice){bars[0].slots.data, 1})));
}

// Expects the longest song, and so many chords of this name in each bar.
static void expect_names(size_t chords, const char *name) {
  numchart_NamedBarList names = numchart_Chart_names(&chart, &(numchart_Key){.letter = numchart_Letter_g});
  EXPECT(names.size == LONGEST);
  for (size_t i = 0; i < names.size; i++) {
    EXPECT(names.data[i].slots.size == chords);
    for (size_t k = 0; k < chords; k++) {
      numchart_Text text = names.data[i].slots.data[k].chord.value.text;
      EXPECT(text.size == strlen(name) && memcmp(text.data, name, text.size) == 0);
    }
  }
  numchart_drop_NamedBarList(&names);
}

static void four_songs(void) {
  KEEP(change_long_ending(8));

  KEEP(begin_song(2, ""));
  KEEP(EXPECT(OK(numchart_Chart_add_bars(&chart, AT(0, 0), BARS(4)))));
  KEEP(EXPECT(OK(numchart_Chart_add_repeat(&chart, AT(0, 0), 4, LONGEST / 4))));
  KEEP(expect_names(2, "G"));

  KEEP(change_long_ending(2));

  KEEP(begin_song(5, "m7"));
  KEEP(EXPECT(OK(numchart_Chart_add_bars(&chart, AT(0, 0), BARS(LONGEST)))));
  KEEP(expect_names(5, "Gm7"));
}

int main(void) {
  KEEP(numchart_Chart_new(&chart));
  KEEP(numchart_Chart_add_section(&chart, (numchart_Str){"A", 1}));
  four_songs();
  numchart_free_heap(&heap);
}
