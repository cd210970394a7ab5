// A small chart writer. It types in a song, folds it, changes one pass, and prints it in numbers and
// in letters. The library keeps the music, and all the typography is here.
#include <ctype.h>
#include <stdio.h>
#include <stdlib.h>
#include <string.h>
#include "numchart.h"

#define TEXT(text) (int)(text).size, (text).data  // For printf's %.*s, since a Text has no zero byte.

static void stop(numchart_Problem problem) {
  numchart_Text message = numchart_Problem_describe(problem);
  fprintf(stderr, "Refused: %.*s\n", TEXT(message));
  numchart_drop_Text(&message);
  exit(1);
}

static void check(numchart_NothingOrProblem result) {
  if (result.kind == numchart_NothingOrProblem_failed) stop(result.failed);
}

// ---- Writing ----

static numchart_Slot slot(int number, const char *quality, uint32_t beats) {
  numchart_Chord chord = {.root = {.number = number}, .quality = {quality, strlen(quality), 0}};
  return (numchart_Slot){.chord = {.is_some = true, .value = chord}, .beats = beats};
}

// Adds a section with a four-beat bar for each digit. 2, 3 and 6 are minor.
static int64_t add_section(numchart_Chart *chart, const char *name, const char *digits) {
  numchart_Place end = {.section = numchart_Chart_add_section(chart, (numchart_Str){name, strlen(name)})};
  for (; digits[end.bar]; end.bar++) {
    char digit = digits[end.bar];
    numchart_Slot whole = slot(digit - '0', strchr("236", digit) ? "m" : "", 4);
    numchart_Bar bar = {.slots = {&whole, 1, 0}};
    check(numchart_Chart_add_bars(chart, &end, (numchart_BarSlice){&bar, 1}));
  }
  return end.section;
}

// Takes the song up a whole step at one played bar, whichever pass that's in.
static void go_up_a_step(numchart_Chart *chart, int64_t position) {
  numchart_PlaceOrProblem place = numchart_Chart_split_pass(chart, position);
  if (place.kind == numchart_PlaceOrProblem_failed) stop(place.failed);
  numchart_BarOrProblem bar = numchart_Chart_bar(chart, &place.ok);
  if (bar.kind == numchart_BarOrProblem_failed) stop(bar.failed);

  bar.ok.key_change = (numchart_KeyChangeOrNone){true, {.kind = numchart_KeyChange_by, .by = {.number = 2}}};
  check(numchart_Chart_replace_bar(chart, &place.ok, (numchart_BarSlice){&bar.ok, 1}));
  numchart_drop_Bar(&bar.ok);
}

static void fold_all(numchart_Chart *chart) {
  numchart_SuggestionList found = numchart_Chart_foldable(chart);
  for (size_t i = found.size; i-- > 0;) check(numchart_Chart_fold(chart, &found.data[i].passage));
  numchart_drop_SuggestionList(&found);
}

// ---- Printing ----

static void print_degree(numchart_Degree degree) {
  if (degree.accidental != numchart_Accidental_natural) putchar(degree.accidental == numchart_Accidental_flat ? 'b' : '#');
  printf("%d", (int)degree.number);
}

static void print_bar(const numchart_Bar *bar) {
  if (bar->key_change.is_some) {
    numchart_KeyChange change = bar->key_change.value;
    bool is_relative = change.kind == numchart_KeyChange_by;
    printf(is_relative ? " (mod by " : " (mod to ");
    print_degree(is_relative ? change.by : change.to);
    putchar(')');
  }

  for (size_t i = 0; i < bar->slots.size; i++) {
    const numchart_ChordOrNone *chord = &bar->slots.data[i].chord;
    putchar(i == 0 ? ' ' : '_');
    if (!chord->is_some) {
      printf("N.C.");
      continue;
    }
    print_degree(chord->value.root);
    numchart_Text quality = chord->value.quality;
    if (quality.size > 0 && isdigit((unsigned char)quality.data[0])) putchar('^');  // 5^7, and not 57.
    printf("%.*s", TEXT(quality));
    if (chord->value.bass.is_some) {
      putchar('/');
      print_degree(chord->value.bass.value);
    }
  }
}

static void print_signs_before(const numchart_RepeatSigns *repeat, int64_t bar) {
  if (repeat->first == bar) printf(" |:");
  for (size_t i = 0; i < repeat->endings.size; i++) {
    const numchart_EndingBracket *ending = &repeat->endings.data[i];
    if (ending->first != bar) continue;
    printf(" [");
    for (size_t k = 0; k < ending->passes.size; k++) printf("%d.", (int)ending->passes.data[k] + 1);
    putchar(']');
  }
}

static void print_numbers(const numchart_Chart *chart, const char *title) {
  puts(title);
  numchart_SectionLayoutList sections = numchart_Chart_layout(chart);
  for (size_t i = 0; i < sections.size; i++) {
    const numchart_SectionLayout *section = &sections.data[i];
    printf("  %-7.*s", TEXT(section->name));
    size_t next = 0;  // The repeat that's being printed, or else the one to come.
    for (int64_t bar = 0; bar < (int64_t)section->bars.size; bar++) {
      const numchart_RepeatSigns *repeat = next < section->repeats.size ? &section->repeats.data[next] : NULL;
      if (repeat) print_signs_before(repeat, bar);
      print_bar(&section->bars.data[bar]);
      if (repeat && bar == repeat->first + repeat->size - 1) {
        printf(" :| x%d", (int)repeat->passes);
        next++;
      }
    }
    putchar('\n');
  }
  numchart_drop_SectionLayoutList(&sections);
}

static void print_letters(const numchart_Chart *chart, numchart_Key key, int tempo) {
  numchart_DurationOrProblem time = numchart_Chart_running_time(chart, tempo);
  if (time.kind == numchart_DurationOrProblem_failed) stop(time.failed);
  int seconds = (int)(time.ok / 1000000);
  numchart_Text key_name = numchart_Key_name(&key);
  printf("Played in %.*s at %d, it runs %d:%02d", TEXT(key_name), tempo, seconds / 60, seconds % 60);
  numchart_drop_Text(&key_name);

  numchart_NamedBarList bars = numchart_Chart_names(chart, &key);
  for (size_t i = 0; i < bars.size; i++) {
    printf(i % 4 == 0 ? "\n  " : " | ");
    for (size_t k = 0; k < bars.data[i].slots.size; k++) {
      const numchart_ChordNameOrNone *chord = &bars.data[i].slots.data[k].chord;
      if (k > 0) putchar(' ');
      if (chord->is_some) printf("%.*s", TEXT(chord->value.text));
      else printf("N.C.");
    }
  }
  putchar('\n');
  numchart_drop_NamedBarList(&bars);
}

int main(void) {
  numchart_Chart chart;
  numchart_Chart_new(&chart);

  add_section(&chart, "Verse", "16451641");
  numchart_Place chorus = {.section = add_section(&chart, "Chorus", "4151")};
  check(numchart_Chart_add_repeat(&chart, &chorus, 4, 4));
  print_numbers(&chart, "As typed");

  fold_all(&chart);
  print_numbers(&chart, "Folded");

  // The verse is played bars 0 to 7, so the chorus's passes begin at 8, 12, 16 and 20.
  numchart_Slot turnaround[] = {slot(2, "m7", 2), slot(5, "7", 2)};
  check(numchart_Chart_change_pass(&chart, 19, (numchart_SlotSlice){turnaround, 2}));
  go_up_a_step(&chart, 20);
  print_numbers(&chart, "With a turnaround in the third chorus, and the last one up a step");

  print_letters(&chart, (numchart_Key){.letter = numchart_Letter_e, .accidental = numchart_Accidental_flat}, 84);
  numchart_drop_Chart(&chart);
}
