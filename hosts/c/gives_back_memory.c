// Makes random edits that grow and shrink a chart. After each, the chart's memory has to be in
// proportion to what it then holds, whatever it held before.
#include "testing.h"

enum { MOST_BARS = 300, ROUNDS = 200, EDITS = 100 };

// What a chart may take for each thing in it, in bytes. That lets every list be half empty.
enum { PER_CHART = 2000, PER_SECTION = 500, PER_BAR = 250, PER_PASS = 32 };

// ---- An allocator that counts the bytes in use ----

typedef union { size_t size; max_align_t alignment; } Header;

static size_t in_use;

static void *resize(void *block, size_t size) {
  Header *header = block ? (Header *)block - 1 : NULL;
  in_use += size - (header ? header->size : 0);
  header = realloc(header, sizeof *header + size);
  if (!header) abort();
  header->size = size;
  return header + 1;
}

static void *allocate(size_t size) { return resize(NULL, size); }

static void *allocate_zeros(size_t size) { return memset(allocate(size), 0, size); }

static void release(void *block) { free((Header *)resize(block, 0) - 1); }

// ---- Edits ----

// Every bar is the same, so that any passage folds.
static numchart_Bar bars[MOST_BARS];

// Makes an edit, which may be refused, and returns its name.
static const char *edit(numchart_Chart *chart) {
  static int64_t no_endings[MOST_BARS];
  numchart_Str name = {"Tag", 3};
  numchart_Place place = {.section = rand() % 4, .bar = rand() % 3};
  int count = 1 + rand() % MOST_BARS;
  numchart_BarSlice some = {bars, count}, none = {NULL, 0};
  numchart_Passage passage = {place, count, {.body = 1, .endings = {no_endings, count, 0}}};

#define MAKE(call, ...) return (void)numchart_Chart_##call(chart, __VA_ARGS__), #call
  switch (rand() % 18) {
    case 0: MAKE(add_section, name);
    case 1: MAKE(remove_section, place.section);
    case 2: MAKE(copy_section, place.section);
    case 3: MAKE(split_section, &place, name);
    case 4: MAKE(join_sections, place.section);
    case 5: MAKE(add_bars, &place, some);
    case 6: MAKE(replace_bar, &place, some);
    case 7: MAKE(add_repeat, &place, count, 2);
    case 8: MAKE(remove_repeat, &place);
    case 9: MAKE(set_passes, &place, rand() % 2 ? count : 2);
    case 10: MAKE(set_ending, &place, (numchart_IntSlice){&(int64_t){1}, 1}, rand() % 2 ? some : none);
    case 11: MAKE(split_pass, count);
    case 12: MAKE(unfold, &place);
    case 13: MAKE(fold, &passage);
    case 14: MAKE(add_recall, name, place.section);
    case 15: MAKE(write_out, place.section);
    case 16: MAKE(make_recall, place.section, rand() % 4);
    default:
      for (int i = 1; i < count; i++) (void)numchart_Chart_replace_bar(chart, &place, none);
      MAKE(replace_bar, &place, none);
  }
}

static size_t allowance(const numchart_Chart *chart) {
  size_t bytes = PER_CHART;
  numchart_SectionLayoutList layout = numchart_Chart_layout(chart);
  for (size_t i = 0; i < layout.size; i++) {
    const numchart_SectionLayout *section = &layout.data[i];
    bytes += PER_SECTION + PER_BAR * section->bars.size;
    for (size_t k = 0; k < section->repeats.size; k++) bytes += PER_PASS * section->repeats.data[k].passes;
  }
  numchart_drop_SectionLayoutList(&layout);
  return bytes;
}

// The 64 MB is for a chart's sections as they stand, however many it once had.
static bool gives_back_sections(void) {
  numchart_Chart chart;
  numchart_Chart_new(&chart);
  for (int i = 0; i < 1000; i++) numchart_Chart_add_section(&chart, STR("Tag"));
  for (int i = 1; i < 1000; i++) (void)numchart_Chart_remove_section(&chart, 0);
  size_t allowed = allowance(&chart);
  bool fits = in_use <= allowed;
  if (!fits) fprintf(stderr, "%s: one section that's left of many takes %zu bytes\n", __FILE__, in_use);
  numchart_drop_Chart(&chart);
  return fits;
}

int main(void) {
  static const numchart_Allocator counting = {allocate, allocate_zeros, resize, release};
  numchart_use_allocator(&counting);
  numchart_Slot rest = {.beats = 4};
  for (int i = 0; i < MOST_BARS; i++) bars[i] = (numchart_Bar){.slots = {&rest, 1, 0}};

  int failures = !gives_back_sections();
  for (int round = 0; round < ROUNDS; round++) {
    numchart_Chart chart;
    numchart_Chart_new(&chart);
    for (int i = 0; i < EDITS; i++) {
      const char *call = edit(&chart);
      size_t allowed = allowance(&chart);
      if (in_use <= allowed) continue;
      fprintf(stderr, "%s: after %s, the chart takes %zu bytes, and may take %zu\n", __FILE__, call, in_use, allowed);
      failures++;
      break;
    }
    numchart_drop_Chart(&chart);
  }
  return failures > 0;
}
