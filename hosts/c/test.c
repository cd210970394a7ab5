// Calls the library from C. The musical rules are tested in Stet, so these tests are about what
// crosses the boundary: values, refusals and who frees what.
#include "testing.h"

static const numchart_Key E_FLAT = {.letter = numchart_Letter_e, .accidental = numchart_Accidental_flat};

// Makes a chart with one section, which has a bar for each digit.
static void chart_of_digits(numchart_Chart *chart, const char *digits) {
  numchart_Chart_new(chart);
  EXPECT(numchart_Chart_add_section(chart, STR("Verse")) == 0);
  for (int i = 0; digits[i]; i++) {
    numchart_Slot slot = slot_of(digits[i] - '0');
    numchart_Bar bar = {.slots = {&slot, 1, 0}};
    EXPECT_OK(numchart_Chart_add_bars(chart, AT(0, i), (numchart_BarSlice){&bar, 1}));
  }
}

// Whether the played bars begin with the chords that `digits` lists.
static bool plays(const numchart_Chart *chart, const char *digits) {
  numchart_BarList played = numchart_Chart_played(chart);
  bool is_same = played.size == strlen(digits);
  for (size_t i = 0; is_same && i < played.size; i++) {
    is_same = played.data[i].slots.data[0].chord.value.root.number == digits[i] - '0';
  }
  numchart_drop_BarList(&played);
  return is_same;
}

// Whether the sections have these names and numbers of written bars, as in "Verse:4 Tag:1".
static bool has_sections(const numchart_Chart *chart, const char *expected) {
  numchart_SectionLayoutList layout = numchart_Chart_layout(chart);
  char line[200] = "";
  for (size_t i = 0; i < layout.size; i++) {
    const numchart_SectionLayout *section = &layout.data[i];
    size_t used = strlen(line);
    snprintf(line + used, sizeof line - used, "%s%.*s:%zu", i == 0 ? "" : " ", (int)section->name.size,
             section->name.data, section->bars.size);
  }
  numchart_drop_SectionLayoutList(&layout);
  return strcmp(line, expected) == 0;
}

static void test_chord_name(void) {
  char quality[] = "m";
  numchart_Chord chord = {.root = {.number = 1},
                          .quality = {quality, 1, 0},
                          .bass = {true, {.number = 3, .accidental = numchart_Accidental_flat}}};
  numchart_ChordName name = numchart_Chord_name(&chord, &E_FLAT);
  quality[0] = '?';  // The name has its own copy.
  EXPECT(has_text(name.text, "Ebm/Gb") && has_text(name.quality, "m"));
  EXPECT(name.root.letter == numchart_Letter_e && name.root.sharps == -1);
  EXPECT(name.bass.is_some && name.bass.value.letter == numchart_Letter_g && name.bass.value.sharps == -1);
  numchart_drop_ChordName(&name);

  // Fields that are left out mean a natural, major chord with no bass note.
  name = numchart_Chord_name(&(numchart_Chord){.root = {.number = 7}}, &(numchart_Key){.letter = numchart_Letter_g});
  EXPECT(has_text(name.text, "F#") && name.root.sharps == 1 && name.quality.size == 0 && !name.bass.is_some);
  numchart_drop_ChordName(&name);

  numchart_Text key = numchart_Key_name(&E_FLAT);
  EXPECT(has_text(key, "Eb"));
  numchart_drop_Text(&key);
}

static void test_names_and_time(void) {
  numchart_Chart chart;
  chart_of_digits(&chart, "14");

  char quality[] = "m7";
  numchart_Slot slots[] = {slot_of(6), {.beats = 2}};
  slots[0].chord.value.quality = (numchart_Text){quality, 2, 0};
  slots[0].chord.value.bass = (numchart_DegreeOrNone){true, {.number = 3}};
  numchart_Bar bar = {.slots = {slots, 2, 0}, .key_change = UP};
  EXPECT_OK(numchart_Chart_add_bars(&chart, AT(0, 2), (numchart_BarSlice){&bar, 1}));
  quality[0] = '?';  // The chart has its own copy.

  numchart_NamedBarList names = numchart_Chart_names(&chart, &E_FLAT);
  EXPECT(names.size == 3 && has_text(names.data[1].slots.data[0].chord.value.text, "Ab"));
  EXPECT(names.data[2].key.letter == numchart_Letter_f);
  EXPECT(has_text(names.data[2].slots.data[0].chord.value.text, "Dm7/A"));
  EXPECT(!names.data[2].slots.data[1].chord.is_some && names.data[2].slots.data[1].beats == 2);

  numchart_DurationOrProblem time = numchart_Chart_running_time(&chart, 120);
  EXPECT(time.kind == numchart_DurationOrProblem_ok && time.ok == 7000000);

  numchart_drop_Chart(&chart);
  EXPECT(has_text(names.data[0].slots.data[0].chord.value.text, "Eb"));  // Results outlive the chart.
  numchart_drop_NamedBarList(&names);
}

static void test_refusals(void) {
  numchart_Chart chart;
  chart_of_digits(&chart, "14");
  numchart_BarSlice no_bars = {NULL, 0};
  EXPECT_REFUSED(numchart_Chart_add_bars(&chart, AT(-1, 0), no_bars), no_such_section);
  EXPECT_REFUSED(numchart_Chart_add_bars(&chart, AT(0, 3), no_bars), no_such_bar);

  numchart_Text message = numchart_Problem_describe(numchart_Problem_no_such_bar);
  EXPECT(has_text(message, "the chart has no such bar"));
  numchart_drop_Text(&message);

  // A bar that breaks its type's rules can be found without risking a chart.
  numchart_Slot slots[] = {slot_of(7), slot_of(8), {.beats = 0}};
  numchart_Bar good = {.slots = {slots, 1, 0}};
  numchart_Bar bad[] = {{.slots = {&slots[1], 1, 0}}, {.slots = {&slots[2], 1, 0}}, {.slots = {NULL, 0, 0}}};
  int64_t beats;
  EXPECT(numchart_try_Bar_beats(NULL, &good, &beats) == numchart_RETURNED && beats == 4);
  for (int i = 0; i < 3; i++) EXPECT(numchart_try_Bar_beats(NULL, &bad[i], &beats) == numchart_PANICKED);

  EXPECT(plays(&chart, "14"));
  numchart_drop_Chart(&chart);
}

static void test_layout(void) {
  numchart_Chart chart;
  chart_of_digits(&chart, "614");
  numchart_Slot five = slot_of(5);
  numchart_Bar ending = {.slots = {&five, 1, 0}};
  int64_t passes[] = {0, 2};
  EXPECT_OK(numchart_Chart_add_repeat(&chart, AT(0, 1), 2, 3));
  EXPECT_OK(numchart_Chart_set_ending(&chart, AT(0, 1), (numchart_IntSlice){passes, 2},
                                      (numchart_BarSlice){&ending, 1}));
  EXPECT(plays(&chart, "614514145"));

  numchart_SectionLayoutList layout = numchart_Chart_layout(&chart);
  EXPECT(layout.size == 1 && has_text(layout.data[0].name, "Verse") && layout.data[0].bars.size == 4);
  numchart_RepeatSigns repeat = layout.data[0].repeats.data[0];
  EXPECT(repeat.first == 1 && repeat.size == 3 && repeat.passes == 3 && repeat.endings.size == 1);
  EXPECT(repeat.endings.data[0].first == 3 && repeat.endings.data[0].passes.data[1] == 2);
  numchart_drop_SectionLayoutList(&layout);

  numchart_LinkList order = numchart_Chart_order(&chart);
  EXPECT(order.size == 9 && order.data[8].written.bar == 3 && order.data[8].pass == 2);
  numchart_drop_LinkList(&order);
  numchart_drop_Chart(&chart);
}

static void test_sections(void) {
  numchart_Chart chart;
  chart_of_digits(&chart, "14562");
  EXPECT_OK(numchart_Chart_add_repeat(&chart, AT(0, 3), 2, 2));

  char name[] = "Chorus";
  EXPECT_REFUSED(numchart_Chart_split_section(&chart, AT(0, 4), STR(name)), inside_repeat);
  EXPECT_OK(numchart_Chart_split_section(&chart, AT(0, 3), STR(name)));
  numchart_IntOrProblem copy = numchart_Chart_copy_section(&chart, 1);
  EXPECT(copy.kind == numchart_IntOrProblem_ok && copy.ok == 2);
  name[0] = '?';  // The chart has its own copy.
  EXPECT(has_sections(&chart, "Verse:3 Chorus:2 Chorus:2") && plays(&chart, "14562626262"));

  char new_name[] = "Intró";
  EXPECT_OK(numchart_Chart_rename_section(&chart, 2, STR(new_name)));
  new_name[0] = '?';
  EXPECT_OK(numchart_Chart_move_section(&chart, 2, 0));
  EXPECT(has_sections(&chart, "Intró:2 Verse:3 Chorus:2") && plays(&chart, "62621456262"));

  // The copy outlives the section that it was made from.
  EXPECT_OK(numchart_Chart_remove_section(&chart, 2));
  EXPECT_OK(numchart_Chart_join_sections(&chart, 0));

  copy = numchart_Chart_copy_section(&chart, 1);
  EXPECT(copy.kind == numchart_IntOrProblem_failed && copy.failed == numchart_Problem_no_such_section);
  EXPECT_REFUSED(numchart_Chart_rename_section(&chart, 1, STR("Tag")), no_such_section);
  EXPECT_REFUSED(numchart_Chart_move_section(&chart, 0, 1), no_such_section);
  EXPECT_REFUSED(numchart_Chart_remove_section(&chart, INT64_MIN), no_such_section);
  EXPECT_REFUSED(numchart_Chart_join_sections(&chart, 0), no_such_section);
  EXPECT(has_sections(&chart, "Intró:5") && plays(&chart, "6262145"));
  numchart_drop_Chart(&chart);
}

static bool is_name(const char *bytes, size_t size) {
  return numchart_is_section_name((numchart_Bytes){(const uint8_t *)bytes, size});
}

// Whether a chart takes this name, and doesn't stop.
static bool is_taken(const char *bytes, size_t size) {
  numchart_Heap heap = {0};
  numchart_Chart chart;
  EXPECT(numchart_TRY(&heap, numchart_Chart_new(&chart)) == numchart_RETURNED);
  numchart_TryStatus status = numchart_TRY(&heap, numchart_Chart_add_section(&chart, (numchart_Str){bytes, size}));
  numchart_free_heap(&heap);
  return status == numchart_RETURNED;
}

static void test_section_names(void) {
  numchart_Chart chart;
  chart_of_digits(&chart, "14");
  EXPECT(is_name("Refr\xC3\xA3o", 7) && is_name(NULL, 0));
  EXPECT(!is_name("Refr\xE3o", 6));      // In Latin-1.
  EXPECT(!is_name("Refr\xC3\xA3o", 5));  // Cut short.
  EXPECT(has_sections(&chart, "Verse:2") && plays(&chart, "14"));
  numchart_drop_Chart(&chart);

  // The test agrees with the edits, on bytes from each side of UTF-8's boundaries.
  const char edges[] = "\x00\x7F\x80\x8F\x90\x9F\xA0\xBF\xC1\xC2\xE0\xED\xF0\xF4\xF5\xFF";
  for (int i = 0; i < 1 << 16; i++) {
    char name[] = {edges[i & 15], edges[i >> 4 & 15], edges[i >> 8 & 15], edges[i >> 12]};
    EXPECT(is_name(name, 4) == is_taken(name, 4));
  }
}

static void test_repeats(void) {
  numchart_Chart chart;
  chart_of_digits(&chart, "614");
  EXPECT_OK(numchart_Chart_add_repeat(&chart, AT(0, 1), 2, 2));
  EXPECT_OK(numchart_Chart_set_passes(&chart, AT(0, 2), 3));
  EXPECT_REFUSED(numchart_Chart_set_passes(&chart, AT(0, 2), 1), too_few_passes);
  EXPECT_REFUSED(numchart_Chart_set_passes(&chart, AT(0, 2), INT64_MAX), too_many_bars);
  EXPECT_REFUSED(numchart_Chart_add_repeat(&chart, AT(0, 0), 1, numchart_max_played_bars - 5), too_many_bars);
  EXPECT(plays(&chart, "6141414"));

  numchart_IntListOrProblem found = numchart_Chart_plays_of(&chart, AT(0, 2));
  EXPECT(found.kind == numchart_IntListOrProblem_ok && found.ok.size == 3);
  EXPECT(found.ok.data[0] == 2 && found.ok.data[1] == 4 && found.ok.data[2] == 6);
  numchart_drop_IntList(&found.ok);
  found = numchart_Chart_plays_of(&chart, AT(0, 3));
  EXPECT(found.kind == numchart_IntListOrProblem_failed && found.failed == numchart_Problem_no_such_bar);

  // A bar that the library made can be passed back, and is still the caller's to free.
  numchart_BarOrProblem six = numchart_Chart_bar(&chart, AT(0, 0));
  EXPECT(six.kind == numchart_BarOrProblem_ok && numchart_Bar_beats(&six.ok) == 4);
  EXPECT_OK(numchart_Chart_set_ending(&chart, AT(0, 1), PASS(1), (numchart_BarSlice){&six.ok, 1}));
  numchart_drop_Bar(&six.ok);
  EXPECT_REFUSED(numchart_Chart_set_passes(&chart, AT(0, 1), 2), ending_in_use);

  EXPECT_OK(numchart_Chart_remove_repeat(&chart, AT(0, 3)));
  EXPECT_REFUSED(numchart_Chart_remove_repeat(&chart, AT(0, 3)), no_repeat);
  EXPECT(plays(&chart, "6146"));
  numchart_drop_Chart(&chart);
}

static void test_one_pass(void) {
  numchart_Chart chart;
  chart_of_digits(&chart, "14");
  EXPECT_OK(numchart_Chart_add_repeat(&chart, AT(0, 0), 2, 4));

  numchart_Slot five = slot_of(5);
  EXPECT_OK(numchart_Chart_change_pass(&chart, 5, (numchart_SlotSlice){&five, 1}));
  EXPECT_REFUSED(numchart_Chart_change_pass(&chart, 8, (numchart_SlotSlice){&five, 1}), no_such_bar);
  EXPECT(plays(&chart, "14141514"));

  numchart_PlaceOrProblem place = numchart_Chart_split_pass(&chart, 2);
  EXPECT(place.kind == numchart_PlaceOrProblem_ok);
  EXPECT_OK(numchart_Chart_replace_bar(&chart, &place.ok, (numchart_BarSlice){NULL, 0}));
  EXPECT(plays(&chart, "1441514"));
  numchart_drop_Chart(&chart);
}

static void test_folding(void) {
  numchart_Chart chart;
  chart_of_digits(&chart, "14651461");

  numchart_SuggestionList found = numchart_Chart_foldable(&chart);
  EXPECT(found.size == 1 && found.data[0].saved == 3 && found.data[0].passage.shape.body == 3);
  EXPECT_OK(numchart_Chart_fold(&chart, &found.data[0].passage));
  EXPECT_REFUSED(numchart_Chart_fold(&chart, &found.data[0].passage), no_such_bar);
  numchart_drop_SuggestionList(&found);

  EXPECT(plays(&chart, "14651461"));
  EXPECT_OK(numchart_Chart_unfold(&chart, AT(0, 0)));
  EXPECT_REFUSED(numchart_Chart_unfold(&chart, AT(0, 0)), no_repeat);
  EXPECT(plays(&chart, "14651461"));
  numchart_drop_Chart(&chart);
}

static void test_recalls(void) {
  numchart_Chart chart;
  chart_of_digits(&chart, "14");
  char name[] = "Again";
  numchart_IntOrProblem added = numchart_Chart_add_recall(&chart, STR(name), 0);
  name[0] = '?';  // The chart has its own copy.
  EXPECT(added.kind == numchart_IntOrProblem_ok && added.ok == 1);
  EXPECT_OK(numchart_Chart_set_recall_key(&chart, 1, UP));
  EXPECT_REFUSED(numchart_Chart_set_recall_key(&chart, 0, UP), not_recall);
  EXPECT_OK(numchart_Chart_move_section(&chart, 1, 0));
  EXPECT_REFUSED(numchart_Chart_unfold(&chart, AT(0, 0)), is_recall);
  EXPECT(has_sections(&chart, "Again:0 Verse:2") && plays(&chart, "1414"));

  numchart_SectionLayoutList layout = numchart_Chart_layout(&chart);
  EXPECT(layout.data[0].recall.is_some && !layout.data[1].recall.is_some);
  numchart_Recall recall = layout.data[0].recall.value;
  EXPECT(recall.source == 1 && recall.key_change.is_some && recall.key_change.value.by.number == 2);
  numchart_drop_SectionLayoutList(&layout);

  numchart_LinkList order = numchart_Chart_order(&chart);
  EXPECT(order.data[1].playing == 0 && order.data[1].written.section == 1 && order.data[1].written.bar == 1);
  numchart_drop_LinkList(&order);

  EXPECT_OK(numchart_Chart_write_out(&chart, 0));
  EXPECT_REFUSED(numchart_Chart_write_out(&chart, 0), not_recall);
  EXPECT(has_sections(&chart, "Again:2 Verse:2") && plays(&chart, "1414"));

  EXPECT_REFUSED(numchart_Chart_make_recall(&chart, 1, 0), not_the_same);
  EXPECT_OK(numchart_Chart_move_section(&chart, 0, 1));
  numchart_DuplicateList found = numchart_Chart_recallable(&chart);
  EXPECT(found.size == 1 && found.data[0].section == 1 && found.data[0].source == 0 && found.data[0].saved == 2);
  EXPECT_OK(numchart_Chart_make_recall(&chart, found.data[0].section, found.data[0].source));
  numchart_drop_DuplicateList(&found);
  EXPECT(has_sections(&chart, "Verse:2 Again:0") && plays(&chart, "1414"));
  numchart_drop_Chart(&chart);
}

// A program that was built earlier, or that has saved a reason, knows it by its number.
static void test_problem_numbers(void) {
  const numchart_Problem in_order[] = {
      numchart_Problem_no_such_section, numchart_Problem_no_such_bar,    numchart_Problem_inside_repeat,
      numchart_Problem_no_such_pass,    numchart_Problem_no_repeat,      numchart_Problem_nested_repeat,
      numchart_Problem_too_few_passes,  numchart_Problem_ending_in_use,  numchart_Problem_not_repeated,
      numchart_Problem_empty_bar,       numchart_Problem_bad_tempo,      numchart_Problem_too_long,
      numchart_Problem_too_many_bars,   numchart_Problem_is_recall,      numchart_Problem_has_recalls,
      numchart_Problem_not_recall,      numchart_Problem_own_source,     numchart_Problem_not_the_same,
      numchart_Problem_drops_back,      numchart_Problem_changes_key,
  };
  for (size_t i = 0; i < sizeof in_order / sizeof *in_order; i++) EXPECT(in_order[i] == i);
}

int main(void) {
  test_chord_name();
  test_names_and_time();
  test_refusals();
  test_problem_numbers();
  test_layout();
  test_sections();
  test_section_names();
  test_repeats();
  test_one_pass();
  test_folding();
  test_recalls();
  puts("The C tests passed.");
}
