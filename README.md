# numchart
An editable Nashville number chart, as a library for C programs. You keep the typography and printing. The library keeps the bars, sections, repeats, endings and key changes, and works out what's played. It splits a repeat when you change one pass, names the chords in any key, gives the running time, and finds passages that could be repeats.

## Try it
    stet build --lib c numchart.stet -o dist/c
    cc -O2 -iquote dist/c hosts/c/demo.c dist/c/numchart_rt.c dist/c/libnumchart.a -pthread -o dist/demo
    dist/demo

[The demo](hosts/c/demo.c) is a small chart writer, and [this](hosts/c/demo.txt) is what it prints. The least that a caller needs is:

```c
#include <stdio.h>
#include "numchart.h"

int main(void) {
  numchart_Chart chart;
  numchart_Chart_new(&chart);
  numchart_Place start = {.section = numchart_Chart_add_section(&chart, (numchart_Str){"Vamp", 4})};

  // Write |: 1 :| x4, and then play a 5 the last time.
  numchart_Slot one = {.chord = {true, {.root = {.number = 1}}}, .beats = 4};
  numchart_Slot five = {.chord = {true, {.root = {.number = 5}}}, .beats = 4};
  numchart_Bar bar = {.slots = {&one, 1, 0}};
  int ok = numchart_NothingOrProblem_ok;
  if (numchart_Chart_add_bars(&chart, &start, (numchart_BarSlice){&bar, 1}).kind != ok) return 1;
  if (numchart_Chart_add_repeat(&chart, &start, 1, 4).kind != ok) return 1;
  if (numchart_Chart_change_pass(&chart, 3, (numchart_SlotSlice){&five, 1}).kind != ok) return 1;

  numchart_NamedBarList bars = numchart_Chart_names(&chart, &(numchart_Key){.letter = numchart_Letter_b});
  for (size_t i = 0; i < bars.size; i++) {
    numchart_Text name = bars.data[i].slots.data[0].chord.value.text;
    printf("%.*s ", (int)name.size, name.data);  // B B B F#
  }

  numchart_drop_NamedBarList(&bars);
  numchart_drop_Chart(&chart);
}
```

## The calls
Each name begins with `numchart_Chart_`, and dist/c/numchart.h describes it. A written bar is given by a `Place`, which is a section and a bar in it. A played bar is given by its position in the whole song. These count from 0, and so do passes.

| To | Call |
|-|-|
| Edit sections | `add_section`, `rename_section`, `remove_section`, `move_section`, `copy_section`, `split_section`, `join_sections` |
| Edit bars and their key changes, on every pass | `bar`, `add_bars`, `replace_bar` |
| Edit repeats and endings | `add_repeat`, `remove_repeat`, `set_passes`, `set_ending` |
| Edit one pass | `change_pass` for its chords, or `split_pass` before any other edit |
| Rewrite the page, and keep the music | `foldable`, `fold`, `unfold` |
| Print the page | `layout` |
| Follow the song | `played`, `order`, `plays_of`, `names`, `running_time` |

- The chart copies what you pass in. Leave `capacity` 0 in your own lists and texts, and free each result with its `numchart_drop_` function. Don't use a chart from another thread while it's being edited.
- An edit that can't be made returns a `Problem`, and `numchart_Problem_describe` words it.
- A value outside its type aborts the process. That's a chord number outside 1 to 7, no beats, a bar with no slots, an unknown enum value, or text that isn't UTF-8. To test a user's bar first, call `numchart_try_Bar_beats(NULL, &bar, &beats)`, which is in numchart_try.c and returns a status.
- Running out of memory also aborts. More than `numchart_max_passes` passes, which is a million, are refused, but a call that follows the song or unfolds a repeat takes memory for each played bar. `numchart_TRY` can catch that, but the chart that was being edited is lost.
- A million played bars take about a second to name. `foldable` is slower on a very long section: up to 0.3 s for 2,000 written bars, and 6 s for 10,000.

## What's proved
These hold for every call that returns.
- `change_pass` gives that played bar its new chords, and leaves every other played bar, and the key at every bar, as it was. It's only refused for a bar that isn't played, or for an empty list of slots.
- `fold`, `unfold`, `split_pass`, `split_section` and `join_sections` never change the played bars: their chords, beats, key changes or order.
- In `names`, each root and bass note has the letter and pitch that its number has in the key in force, and each key change leads to the right pitch.
- `order` has a link for each played bar, to a written bar with the same contents.
- `running_time` counts every played beat.
- A refused edit changes nothing.

## What's only tested
- What the other edits do, how a split repeat is written, where the signs go, and that a fold that fits is accepted.
- That a link names the very bar and pass that a player would be reading, that `plays_of` agrees, and that every written bar is played. These and the edits to bars and repeats are compared with a model that reads the printed page.
- Which passages `foldable` finds, and what they save.
- The text of a chord's name, and which of its two names a new key gets.
- The C interface, which test/hosts.sh runs under sanitizers.

Indexes and arithmetic that aren't proved safe are checked at run time.
