// Writes full songs one after another in one chart, with every call in one heap that's limited to
// the memory that README.md gives. test/exports.sh fails if a call on a chart is left out.
#include "songs.h"

static numchart_Heap heap = {.limit = MEMORY};
static numchart_Chart chart;

// Makes calls in the heap, which all have to return.
#define KEEP(...)                                                                             \
  do {                                                                                        \
    if (numchart_TRY(&heap, __VA_ARGS__) == numchart_RETURNED) break;                         \
    fprintf(stderr, "%s:%d: %s: %s\n", __FILE__, __LINE__, numchart_stopped(), #__VA_ARGS__); \
    exit(1);                                                                                  \
  } while (0)

// ---- Four songs, whose bars take blocks of different sizes ----

// Leaves the chart with one empty section, and gives each of `bars` so many 1 chords of one beat.
static void begin_song(int chords, const char *quality) {
  static numchart_Slot slots[CHORDS];
  numchart_Chord one = {.root = {.number = 1}, .quality = {(char *)quality, strlen(quality), 0}};
  for (int k = 0; k < chords; k++) slots[k] = (numchart_Slot){.chord = {true, one}, .beats = 1};
  for (int i = 0; i < LONGEST; i++) bars[i] = (numchart_Bar){.slots = {slots, chords, 0}};

  numchart_Chart_add_section(&chart, STR("A"));
  EXPECT_OK(numchart_Chart_remove_section(&chart, 0));
}

static void change_long_ending(int chords) {
  begin_song(chords, "");
  EXPECT_OK(numchart_Chart_add_bars(&chart, AT(0, 0), BARS(1)));
  EXPECT_OK(numchart_Chart_add_repeat(&chart, AT(0, 0), 1, 2));
  EXPECT_OK(numchart_Chart_set_ending(&chart, AT(0, 0), PASS(1), BARS(LONGEST - 2)));
  EXPECT_OK(numchart_Chart_change_pass(&chart, 2, (numchart_SlotSlice){bars[0].slots.data, 1}));
}

// Expects the longest song, and so many chords of this name in each bar.
static void expect_names(size_t chords, const char *name) {
  numchart_NamedBarList names = numchart_Chart_names(&chart, &(numchart_Key){.letter = numchart_Letter_g});
  EXPECT(names.size == LONGEST);
  for (size_t i = 0; i < names.size; i++) {
    EXPECT(names.data[i].slots.size == chords);
    for (size_t k = 0; k < chords; k++) EXPECT(has_text(names.data[i].slots.data[k].chord.value.text, name));
  }
  numchart_drop_NamedBarList(&names);
}

static void four_songs(void) {
  KEEP(change_long_ending(8));

  KEEP(begin_song(2, ""));
  KEEP(EXPECT_OK(numchart_Chart_add_bars(&chart, AT(0, 0), BARS(4))));
  KEEP(EXPECT_OK(numchart_Chart_add_repeat(&chart, AT(0, 0), 4, LONGEST / 4)));
  KEEP(expect_names(2, "G"));

  KEEP(change_long_ending(2));

  KEEP(begin_song(5, "m7"));
  KEEP(EXPECT_OK(numchart_Chart_add_bars(&chart, AT(0, 0), BARS(LONGEST))));
  KEEP(expect_names(5, "Gm7"));
}

// ---- A long history of drawn songs and calls ----

enum { SONGS = 100, CALLS = 12 };

// What the heap may hold for a chart with one empty section, in bytes.
enum { EMPTY = 2000 };

static Song *const songs[] = {
    plain, many_passes, long_body, long_ending, many_endings, many_repeats, many_sections, cut_into_choruses,
    many_recalls, many_lifted_recalls, many_different_sections, plain_recalled, long_ending_recalled,
};

static int count_sections(void) {
  int count = numchart_Chart_add_section(&chart, NAME);
  EXPECT_OK(numchart_Chart_remove_section(&chart, count));
  return count;
}

// Leaves the chart with one empty section.
static void clear(void) {
  for (int i = numchart_Chart_add_section(&chart, NAME); i-- > 0;) EXPECT_OK(numchart_Chart_remove_section(&chart, i));
}

#define READ(type, call)             \
  do {                               \
    numchart_##type result = (call); \
    numchart_drop_##type(&result);   \
  } while (0)

static void read_chart(void) {
  READ(NamedBarList, numchart_Chart_names(&chart, &KEY));
  READ(BarList, numchart_Chart_played(&chart));
  READ(LinkList, numchart_Chart_order(&chart));
  READ(SectionLayoutList, numchart_Chart_layout(&chart));
  READ(DuplicateList, numchart_Chart_recallable(&chart));
  EXPECT_OK(numchart_Chart_running_time(&chart, 120));

  numchart_BarOrProblem bar = numchart_Chart_bar(&chart, AT(0, 0));
  if (OK(bar)) numchart_drop_Bar(&bar.ok);
  numchart_IntListOrProblem plays = numchart_Chart_plays_of(&chart, AT(0, 0));
  if (OK(plays)) numchart_drop_IntList(&plays.ok);
}

// Makes a call, which may be refused. It keeps to the most sections that the memory is promised for.
static void draw_call(void) {
  int section = rand() % 2, count = 1 + rand() % LONGEST, sections = count_sections();
  numchart_Place *place = AT(0, rand() % 2);
  numchart_SlotSlice slots = {bars[0].slots.data, 1};
  numchart_Passage ending = {.count = LONGEST - 1, .shape = {1, {(int64_t[]){0, LONGEST - 2}, 2, 0}}};

  switch (rand() % 20) {
    case 0: (void)numchart_Chart_change_pass(&chart, count - 1, slots); break;
    case 1: (void)numchart_Chart_split_pass(&chart, count - 1); break;
    case 2: (void)numchart_Chart_replace_bar(&chart, place, BARS(rand() % 2)); break;
    case 3: (void)numchart_Chart_add_bars(&chart, place, BARS(count)); break;
    case 4: (void)numchart_Chart_add_repeat(&chart, place, count, 2); break;
    case 5: (void)numchart_Chart_remove_repeat(&chart, place); break;
    case 6: (void)numchart_Chart_set_passes(&chart, place, count); break;
    case 7: (void)numchart_Chart_set_ending(&chart, place, PASS(1), BARS(count)); break;
    case 8: (void)numchart_Chart_unfold(&chart, place); break;
    case 9: (void)numchart_Chart_fold(&chart, &ending); break;
    case 10: (void)numchart_Chart_rename_section(&chart, section, (numchart_Str){NAME.data, count % NAME.size}); break;
    case 11: (void)numchart_Chart_move_section(&chart, section, 0); break;
    case 12: (void)numchart_Chart_join_sections(&chart, section); break;
    case 13: (void)numchart_Chart_write_out(&chart, section); break;
    case 14: (void)numchart_Chart_make_recall(&chart, 1, 0); break;
    case 15: (void)numchart_Chart_remove_section(&chart, section); break;
    case 16: if (sections < SECTIONS) (void)numchart_Chart_copy_section(&chart, section); break;
    case 17: if (2 * sections <= SECTIONS) (void)numchart_Chart_split_section(&chart, place, NAME); break;
    case 18: READ(SuggestionList, numchart_Chart_foldable(&chart)); break;
    default: read_chart();
  }
}

static void long_history(int length) {
  for (int i = 0; i < length; i++) {
    // Nothing that the chart held before may count against its next song.
    KEEP(clear());
    if (heap.size > EMPTY) {
      fprintf(stderr, "%s: after %d drawn songs, an empty chart's heap holds %zu bytes\n", __FILE__, i, heap.size);
      exit(1);
    }

    int chords = rand() % 2 ? CHORDS : 1 + rand() % CHORDS;
    make_bars(chords, rand() % 2 ? QUALITY : 4 + rand() % (QUALITY - 4));
    KEEP(songs[rand() % (sizeof songs / sizeof *songs)](&chart, LONGEST));
    if (rand() % 4 == 0) KEEP(fill_sections(&chart));

    KEEP(read_chart());
    for (int k = 0; k < CALLS; k++) KEEP(draw_call());
  }
}

// Two numbers on the command line set how many songs are drawn, and the seed.
int main(int argc, char **argv) {
  if (argc > 2) srand(atoi(argv[2]));
  KEEP(numchart_Chart_new(&chart));
  KEEP(numchart_Chart_add_section(&chart, STR("A")));
  four_songs();
  long_history(argc > 1 ? atoi(argv[1]) : SONGS);
  numchart_free_heap(&heap);
}
