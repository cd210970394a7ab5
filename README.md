# numchart
numchart is a library for C programs that edit Nashville number charts. Your program does the typography and printing. The library keeps the chart as it's written, and works out what's played. It names the chords in any key, gives the running time, splits a repeat when you change one pass of it, and finds ways to write the same song in fewer bars.

## Number charts
A number chart gives each chord as a step of the major scale, so one chart works in any key. `1 4 5 6m` is G C D Em in the key of G, and C F G Am in C.

A chart is a row of named *sections*, such as a verse and a chorus. Its *written bars* are those on the page, and its *played bars* are those that the band plays, in order. They differ because of repeats and recalls:
- A *repeat* plays its *body* several times, and each time through is a *pass*. After the body, a pass may take an *ending*, which is written under a bracket. To *fold* bars is to rewrite them as a repeat, and to *unfold* a repeat is to write each pass in full.
- A *recall* is a section that has no written bars, and plays another section, its *source*. A section that isn't a recall is *ordinary*.

This page shows charts in a short notation. The library itself takes structs, and doesn't read it.

| Notation | Meaning |
|-|-|
| `1 b7 6m` | These are three bars of one chord each. The `b` flattens the 7, and `m` is the last chord's *quality*, minor. |
| `\|: 1 4 :\|x2` | This is a repeat with two passes. Its two written bars make four played bars, `1 4 1 4`. |
| `\|: 1 4 [1.] 5 :\| [2.] 1` | The first pass ends with `5` and the second with `1`, so this plays `1 4 5 1 4 1`. |
| `to2:1` | This is the bar `1` with the key change `to` 2. The 2 of the song's opening key becomes the new 1, so a song that began in G is now in A. |
| `by2:1` | This has the key change `by` 2, which counts from the key in force. It goes up a whole step from wherever the song is. |

## Try it
This program writes `|: 1 :|x4`, changes the last pass to a 5, and names the chords in B. Save it as example.c in this folder.

```c
#include <stdio.h>
#include "numchart.h"

int main(void) {
  numchart_Chart chart;
  numchart_Chart_new(&chart);
  numchart_Place start = {.section = numchart_Chart_add_section(&chart, (numchart_Str){"Vamp", 4})};

  // A bar is a list of slots, and a slot is a chord and its beats.
  numchart_Slot one = {.chord = {true, {.root = {.number = 1}}}, .beats = 4};
  numchart_Slot five = {.chord = {true, {.root = {.number = 5}}}, .beats = 4};
  numchart_Bar bar = {.slots = {&one, 1, 0}};
  int ok = numchart_NothingOrProblem_ok;
  if (numchart_Chart_add_bars(&chart, &start, (numchart_BarSlice){&bar, 1}).kind != ok) return 1;
  if (numchart_Chart_add_repeat(&chart, &start, 1, 4).kind != ok) return 1;
  if (numchart_Chart_change_pass(&chart, 3, (numchart_SlotSlice){&five, 1}).kind != ok) return 1;

  numchart_NamedBarList bars = numchart_Chart_names(&chart, &(numchart_Key){.letter = numchart_Letter_b});
  for (size_t i = 0; i < bars.size; i++) {
    numchart_Text name = bars.data[i].slots.data[0].chord.value.text;
    printf("%.*s%s", (int)name.size, name.data, i + 1 < bars.size ? " " : "\n");
  }

  numchart_drop_NamedBarList(&bars);
  numchart_drop_Chart(&chart);
}
```

Then build the library, and compile and run the program:

    stet build --lib c numchart.stet -o dist/c
    cc -O2 -Dnumchart_WITHOUT_SPANS -iquote dist/c example.c dist/c/numchart_rt.c dist/c/libnumchart.a -pthread -o dist/example
    dist/example

It prints:
```text
B B B F#
```

[The demo](hosts/c/demo.c) is a small chart writer, and [this](hosts/c/demo.txt) is what it prints. To run it, put hosts/c/demo.c in place of example.c.

## The calls
Each of these names begins with `numchart_Chart_`, and dist/c/numchart.h describes it.

| To | Call |
|-|-|
| Make a chart | `new` |
| Edit sections | `add_section`, `rename_section`, `remove_section`, `move_section`, `copy_section`, `split_section`, `join_sections` |
| Play a section again | `add_recall`, `set_recall_key`, `write_out` |
| Edit bars and their key changes, on every pass | `bar`, `add_bars`, `replace_bar` |
| Edit repeats and endings | `add_repeat`, `remove_repeat`, `set_passes`, `set_ending` |
| Edit one pass | `change_pass` for its chords, or `split_pass` before any other edit |
| Rewrite the page, and keep the music | `foldable`, `fold`, `unfold`, `recallable`, `make_recall` |
| Print the page | `layout` |
| Follow the song | `played`, `order`, `plays_of`, `names`, `running_time` |

### What every caller needs
- A written bar is given by a `Place`, which is a section and a bar in it. A played bar is given by its position in the whole song. These count from 0, and so do passes, though brackets are printed from 1.
- The chart copies what you pass in. Leave `capacity` 0 in your own lists and texts, and free the chart and each result with its `numchart_drop_` function.
- An edit that can't be made changes nothing, and returns a `Problem`. `numchart_Problem_describe` puts that in words.
- A value outside its type aborts the process, so [test what a user types](#testing-a-users-input).
- Running out of memory also aborts. `numchart_TRY` can catch that, but the chart may be lost. [64 MB is enough](#keeping-a-chart-in-64-mb), though **a chart that's kept in a `numchart_Heap` needs the flag `-Dnumchart_WITHOUT_SPANS`.**
- A song may have [at most 10,000 played bars](#long-songs).
- Don't use a chart from another thread while it's being edited.

The rest is by subject, and [NOTES.md](NOTES.md) has the finer rules.

### Key changes
The key in force is the last one that was played. So **a `by` key change inside a repeat climbs on every pass**: in G, `by` 2 leads to A, then B, and then Db. To avoid that, use `to`, since `to` 2 is A on every pass.

A key change is moved, copied and removed with its bar, so moving or removing a section can put others in another key.

### Passes
`set_passes` adds or drops passes just before the last one, which keeps its ending, or its lack of one. An added pass shares the ending of the pass before it, if that has one. So with three passes, `|: 1 4 [1.] 5 :| [2.] 1` becomes `|: 1 4 [1.2.] 5 :| [3.] 1`. It's refused with `ending_in_use` if an ending would never be played.

### Recalls
In `layout`, a section's `recall` gives its source and any key change. In `order`, `written` is the source's bar, and `playing` is the section that's being played. A call on any `Place` in a recall is refused with `is_recall`. `write_out` makes a recall an ordinary section, with bars of its own.

An edit to a source is heard in all its recalls. But `change_pass`, `split_pass` and `remove_section` leave every other bar as it was, so they may write recalls out, and give others a new source. Read `layout` again afterward.

### A recall in another key
A recall's key change only replaces the one on its first played bar. So with `to` 3, a recall of `|: to2:1 4 :|x2` would play B E A D in G, where its second pass *drops back* to the source's key.

`set_recall_key` refuses that with `drops_back`. It does so if the source opens with a `to`, plays that same key change later, and the new one is different. That goes by how they're written, so `by` 2 differs from `to` 2 even where it leads to the same key. Clearing a recall's key change is always accepted.

To lift every pass, `write_out` the recall while it has no key change, and `replace_bar` each bar that should move. Here, replacing its first with `to3:1` gives `|: to3:1 4 :|x2`, which is B E B E.

**No other call checks for this. So editing a source, or `make_recall`, can still leave a recall that drops back, with no warning.** Its key change can be cleared, but `set_recall_key` would refuse to set it again.

### Rebuilding a saved chart
To save a chart, save its `layout`. To rebuild it, set the recalls' key changes before you write any bars, so that even one that drops back is accepted:
1. Call `add_section` for every section, in order, even the recalls.
2. For each recall, call `make_recall` and then `set_recall_key`. An empty source refuses no key change.
3. Write each ordinary section from left to right, with `add_bars`, and with `add_repeat` and `set_ending` after each repeat's body.

### Folding
`foldable` suggests passages to fold, but `fold` accepts any shape of repeat that plays the same. The passes' bodies have to match in their chords, beats and key changes, or it's refused with `not_repeated`.

There's one exception, which `foldable` doesn't suggest. If a passage opens with a `to` key change, any later pass may leave it out. So `to2:1 4 1 4` becomes `|: to2:1 4 :|x2`, and `played` and `unfold` then give the key change on every pass.

Such a fold is refused with `changes_key` if it would change any bar's key, or that key's name, in any key that the song could begin in. That can happen in three ways:
- A pass leaves the key, and the next has no key change to bring it back. In G, `to2:1 to3:4 1 to3:4` is A E B E, and would become A E A E.
- A recall's own key change replaces the opening one, and leads to another key. In G, a `to` 3 recall of `to2:1 4 1 4` is B E B E, and would become B E A D. Call `write_out` on the recall first, since a fold never does.
- A key would keep its pitch but change its name. In E, the second pass of `to2:1 by2:1 byb7:1 1 by2:1 byb7:1` begins in Gb, and would begin in F#.

### Testing a user's input
These values abort the process: a chord number outside 1 to 7, a slot with no beats, a bar with no slots, an unknown enum value, and text that isn't UTF-8.

To test a bar first, call `numchart_try_Bar_beats(NULL, &bar, &beats)`, which returns a status. It's in dist/c/numchart_try.c, so compile that too.

A section's name may be in Latin-1, or cut short in the middle of a letter. To test one, call `numchart_is_section_name`, which takes any bytes, and touches no chart:
```c
#include <stdio.h>
#include <string.h>
#include "numchart.h"

int main(void) {
  const char *typed = "Refr\xE3o";  // This is in Latin-1.
  if (!numchart_is_section_name((numchart_Bytes){(const uint8_t *)typed, strlen(typed)})) {
    puts("That name isn't UTF-8.");
  }
}
```
It prints:
```text
That name isn't UTF-8.
```

### Long songs
A song may have at most `numchart_max_played_bars` played bars, which is 10,000, over all its sections, recalls, passes and endings. An edit that would leave more is refused with `too_many_bars`, before it takes memory for them, unless there's another reason to refuse it. A full song can still be edited in any way that doesn't lengthen it.

These times were measured on one machine, and [large.c](hosts/c/large.c) times the longest songs on yours.
- `names` and `recallable` each take under 0.1 s on the longest song.
- `foldable` is slower, since its time grows with a section's written bars times its played bars, or faster. It took up to about 0.2 s for 2,000 plain bars, and 10 s for 10,000.
- Allow 2 s for `fold` on the longest song, with up to eight chords in a bar, whether or not it adds a key change. Its time grows with the square of the number of different endings. It took under 0.03 s with one ending, and from 0.5 to 1.1 s with 5,000 that differ only in their eighth chord.
- Most edits look at every section, which takes up to 0.05 ms for 10,000 of them.

## Keeping a chart in 64 MB
64,000,000 bytes are enough for the chart and any one call, whatever the chart held before. That's for the longest song, with up to eight chords in a bar and qualities of up to 16 bytes, and for up to 10,000 sections with names of up to 64 bytes, though sections and names aren't limited. Earlier results that you haven't freed come on top.

**If you keep a chart in a `numchart_Heap`, compile numchart_rt.c with `-Dnumchart_WITHOUT_SPANS`,** as the command under [Try it](#try-it) does. **Without that flag, the promise doesn't hold in a heap that's kept.** The heap then saves each small block that's freed for another of the same size, so it grows with the chart's history, and four full songs can use up the 64 MB. The library can't make it give those back.

With the flag, make every call in the one heap, including those that free results:
```c
#include <stdio.h>
#include "numchart.h"

int main(void) {
  numchart_Heap heap = {.limit = 64000000};
  numchart_Key key = {.letter = numchart_Letter_g};
  numchart_Chart chart;
  numchart_NamedBarList bars;
  if (numchart_TRY(&heap, numchart_Chart_new(&chart)) != numchart_RETURNED) return 1;
  if (numchart_TRY(&heap, bars = numchart_Chart_names(&chart, &key)) != numchart_RETURNED) return 1;
  printf("A new chart plays %zu bars.\n", bars.size);
  numchart_TRY(&heap, numchart_drop_NamedBarList(&bars));
  numchart_free_heap(&heap);  // This frees the chart too.
}
```
It prints:
```text
A new chart plays 0 bars.
```

You can also use no heap, as the demo does, and then you don't need the flag. Either way, the 64 MB is what the library asks of `malloc`, which has some overhead of its own. Over 500 full songs with glibc, the process grew by about 66 MB with a heap, and 51 MB with none.

## What's proved
The library is written in Stet, whose compiler proves the claims in its source for every input. To check them, run `stet prove --thorough`.

**No call panics** on arguments that fit their types, except at the run-time checks on the size of a count, which are listed last. That covers every index and sum. It doesn't cover running out of memory, or say how long a call takes.

The rest hold for every call that returns. A *bar* here is its numbers, its beats and any key change on it. So bars that stay the same can still sound in another key, if a key change before them is added, moved or removed.

Edits:
- A refused edit changes nothing.
- `change_pass` gives that played bar its new chords, and leaves every other played bar, and the key at every bar, as it was, in sources and recalls too. It's only refused for a bar that isn't played, or for an empty list of slots.
- `fold` never changes a played bar's chords, beats or key, in recalls too, whatever key the song begins in. All that can differ is that a bar with no key change gains a `to`.
- `fold` is accepted exactly if its passage cuts through no repeat, and plays as two or more passes of that shape with the same body. Later passes may leave out an opening `to` key change, but only if playing it on every pass would change no bar's key, or that key's name, in any key that the song could begin in. If no pass leaves it out, the fold changes no played bar at all.
- `fold` gives `changes_key` exactly if a key, or its name, is the only reason to refuse it.
- `unfold`, `split_pass`, `write_out`, `make_recall`, `split_section` and `join_sections` never change the played bars or their order.
- `change_pass`, `fold`, `unfold`, `split_pass`, `write_out` and `make_recall` keep each played bar in its section, and keep each section's name.
- `set_passes` never changes the bars of any repeat's last pass.
- No series of edits makes a song longer than 10,000 played bars, counting its recalls. Only `add_bars`, `replace_bar`, `add_repeat`, `set_passes`, `set_ending`, `add_recall` and `copy_section` are ever refused as too long, and only if the song would pass that limit.

Sections and recalls:
- A recall always has an ordinary section as its source, and plays the same bars, apart from its own key change on its first played bar.
- After `move_section` or `remove_section`, every section that's left plays the bars that it did, though perhaps in another key.
- Each edit to sections does what it says to their names, bars, repeats and sources, and leaves the other sections as they were. There are two gaps. When a recall is written out or given a new source, it's proved to keep its name and play the same bars, but how it's written is only tested. When a source is split, the song is proved to play the same bars, but all else about the sections is only tested.
- Apart from `split_section` and `make_recall`, an edit to sections is only refused if the section isn't there, a copy or a recall would make the song too long, a join has a recall or a source on either side, `write_out` or `set_recall_key` is given an ordinary section, or the key change would drop back.
- `set_recall_key` refuses a recall's key change exactly if the source's first played bar has a different one that's a `to`, and a later played bar of the source has that too.
- `make_recall` is accepted exactly if the section is ordinary and has no recalls, and some recall of that other source plays the same bars. It only gives a key change if one is needed.

Reading the chart:
- In `names` and `numchart_Chord_name`, each root and bass note has the letter and pitch that its number has in the key in force. The text is that root, the quality and that bass note, with all their sharps and flats. A quality that begins with `b`, `#`, ♭, ♯, ♮, 𝄫, 𝄪, the full-width ＃ or ｂ, or the small ﹟ is put in parentheses, so that it doesn't read as part of the root.
- Each key change leads to the right pitch, under the name that NOTES.md gives it.
- `order` lists the very bars and passes that a player would read by following the repeat signs, brackets and recalls in `layout`, even where bars are alike, and the section that's being played. Each of those written bars has the same contents as its played bar, but for a recall's key change on its first.
- Every written bar is played. `plays_of` lists just the played bars that link to it, and `bar` returns it. Both are only refused for a bar that isn't written.
- `running_time` counts every played beat, and allocates no memory.
- `recallable` lists just the sections with bars that `make_recall` could turn into a recall of an earlier ordinary section. They're in order, each with the earliest such source and its number of written bars.
- `foldable` searches every section, and suggests all that it finds there. The search itself is only tested.

## What's only tested
These aren't proved, but are tested on chosen and generated inputs. To run the tests, use `stet test --thorough --scripts`.

Edits:
- The edits to bars, repeats and endings do what they say. (It's only proved that they keep to the limit, and that `set_passes` keeps a last pass.) That includes which endings the other passes have after `set_passes`, and for what other reasons these edits and `split_section` are refused. Generated edits to bars, repeats, sections and recalls are compared with a model that reads the printed page.
- `change_pass`, `split_pass`, `fold` and `unfold` leave the right page. So a fold leaves a repeat of its shape, with any opening key change on its first bar, `unfold` removes one, and `split_pass` returns a bar that no other pass reads.
- Writing out a recall leaves the right page, and the right recall takes over from a source.
- When a source is split, the cut falls in the right place, the halves have the right names, sources and key changes, and the other sections stay as they were.
- A chart can be rebuilt from its `layout`, in [the three steps above](#rebuilding-a-saved-chart).
- A refusal gives the right `Problem`, in the right words. That's only proved of when `fold` gives `changes_key`. So it's only tested that any other reason comes before `too_many_bars`, and that a key change that would drop back gives `drops_back`.

Reading the chart:
- A repeat's endings, and the passes on a bracket, are in order, and no pass is on two brackets.
- `foldable` finds the right passages in a section, in order, and says what they save. `fold` accepts them, and none adds a key change. It's compared with a model that tries every shape, on bars that differ only in their beats, a bass note or the like.
- All the sections that `recallable` lists can be turned into recalls together.
- A flat lowers a number or a key, and a sharp raises it. The code and the proofs read that from one table.

Memory and C:
- Every call fits in 64 MB, a section or a chart gives back memory as it shrinks, and a song that's too long is refused without taking memory for it. test/long_history.sh writes over 100 full songs in one chart and one heap, compiled as above.
- `numchart_is_section_name` accepts just the names that an edit takes.
- Every call works from C. test/hosts.sh calls every export under sanitizers, and test/exports.sh fails if one is left out. test/readme.sh runs the programs on this page.

## What's checked at run time
- Each value from C has to fit its type. One that doesn't aborts the process, as described above.
- A count of bars has to be at most 2^56, a bar has to have fewer than 2^63 beats, and the song at most 2^100. Those checks are all of [tally.stet](tally.stet), and within the limit on played bars, it takes a bar of many gigabytes to fail one.

## Finding your way in the source
| For | Read |
|-|-|
| The calls and their claims | numchart.stet, terms.stet for the claims' terms, and problem.stet for refusals |
| What each section plays | song.stet |
| Moving sections, writing recalls out, and finding new ones | arrange.stet, recall.stet, duplicates.stet |
| Edits inside a section | section.stet, block.stet for repeats, split.stet for one pass, and growth.stet for the bars that each edit adds |
| Folds | fold.stet for a repeat's shape, keys.stet for the key check, and search.stet for suggestions |
| The page, and the way through it | layout.stet, order.stet |
| Chords, keys and time | bar.stet, pitch.stet, performance.stet |

The lemmas of numchart, song, arrange and keys are in proofs/. A module's tests are in the .tests file of its name, and they share the helpers in notation.tests and charts.tests. session.tests makes generated edits, and compares them with model.tests. The C tests are in hosts/c/, and the scripts in test/ run them.
