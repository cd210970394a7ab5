// What all the C tests share.
#pragma once
#include <stdio.h>
#include <stdlib.h>
#include <string.h>
#include "numchart.h"

#define EXPECT(condition) \
  ((condition) ? (void)0 : (fprintf(stderr, "%s:%d: %s\n", __FILE__, __LINE__, #condition), exit(1)))
#define OK(call) ((call).kind == 0)  // `ok` is the first case of every result.
#define EXPECT_OK(call) EXPECT(OK(call))
#define EXPECT_REFUSED(call, problem)                        \
  do {                                                       \
    numchart_NothingOrProblem answer = (call);               \
    EXPECT(answer.kind == numchart_NothingOrProblem_failed); \
    EXPECT(answer.failed == numchart_Problem_##problem);     \
  } while (0)

#define AT(s, b) (&(numchart_Place){.section = (s), .bar = (b)})
#define PASS(number) ((numchart_IntSlice){&(int64_t){number}, 1})
#define STR(literal) ((numchart_Str){literal, sizeof literal - 1})

// Up a whole step.
static const numchart_KeyChangeOrNone UP = {true, {.kind = numchart_KeyChange_by, .by = {.number = 2}}};

static inline numchart_KeyChangeOrNone change_to(int number) {
  return (numchart_KeyChangeOrNone){true, {.kind = numchart_KeyChange_to, .to = {.number = number}}};
}

// Four beats of a major chord.
static inline numchart_Slot slot_of(int number) {
  return (numchart_Slot){.chord = {.is_some = true, .value = {.root = {.number = number}}}, .beats = 4};
}

static inline bool has_text(numchart_Text text, const char *expected) {
  return text.size == strlen(expected) && memcmp(text.data, expected, text.size) == 0;
}
