# Reviews

## 2027-01-07, at d05bb0a
**No bug was found.**

### What was tried
All of it went through the built C library.
- The README's two examples, and the ticket's six cases.
- About 820,000 random edits of every kind, a quarter of them under sanitizers, against a separate model of the rules in NOTES.md. They had extreme positions and counts, rests, odd qualities, empty sections and songs that were too long. Every refusal's `Problem` and every page agreed. So did `played`, `order`, `plays_of`, `names` in all 21 keys, `running_time` and `recallable`, which were compared after one edit in four.
- Among those edits, 11,000 folds that added a key change, and 2,000 that were refused because they'd have changed a key.
- `foldable` on about 200,000 of those charts, against a search of every shape, with NOTES.md's rule for ties.
- `foldable` on 19 patterns of 10,000 bars that were chosen to be slow. The worst took 5.7 s, where README.md says 10. A fold with an opening key change and 5,000 different endings took 0.3 s, which is more than README.md's 0.01 s would suggest.
- The largest edits on the fullest song with 10,000 sections, also after long histories of edits. The process grew by at most 54 MB of the 64 that are promised.
- `is_section_name` against `add_section` on 780,000 strings at the edges of UTF-8, `try_Bar_beats` on ten bad bars, and four threads reading one chart.

### For the owner to decide
Each of these follows NOTES.md, but could hurt a user. The likeliest come first. Names are for a song that begins in G.

1. **A folded double chorus can't be lifted as a whole.** Fold `to2:1 4 1 4`, recall it, and give the recall `to` 3. The recall plays B E A D, so it drops back a step on its second pass, with no warning. Without the fold it plays B E B E, and `by` 2 does the same as `to` 3 here. Changing the first bar's key through `split_pass` also gives B E A D. Should a recall's key change replace an opening `to` on every pass? That would also let through the second fold in NOTES.md's open question.
2. **Some folds that the ticket asks for are refused as "those bars don't repeat in that way".** These are the three in NOTES.md's open question, and each behaves as it says there. The message doesn't mention keys, and it's misleading when the cause is a recall elsewhere in the song. The third is refused though no name in G would change. Should they have a `Problem` of their own?
3. **Removing or moving a section can transpose the others.** With sections `1`, `to2:1 4` and `1 5`, the last is A E. Remove the second, or move it to the end, and that becomes G D. Removing just the bar with the key change does the same to the bars after it. NOTES.md says that a key change goes with its bar, but its rule 1 says that every other bar is "played as it was", which only holds in numbers. Should the key change pass to the next bar?
4. **Folding one of two equal sections stops the other from becoming its recall.** With `to2:1 4 1 4` twice, `recallable` lists the second. Fold the first, and it lists nothing, and `make_recall` gives `not_the_same`, though both still play A D A D. The ticket leaves the rules for recalls alone.
5. **Only seven accidentals are set apart from the root.** The quality `＃11`, with the full-width sign that a Japanese keyboard types, gives `C＃11` in C, which reads as a C sharp chord.

## 2027-01-07, at f76607f
**One bug was found.** It's about memory on the longest songs. No wrong chord, key or page was found.

### The bug: a chart that's kept in one heap outgrows its 64 MB, and is lost
**Input.** Make every call inside `numchart_TRY`, with one `numchart_Heap heap = {.limit = 64000000}`, as hosts/c/memory.c does. Make a chart with one empty section, and write these four songs in it in turn. Before each, `add_section`, and then `remove_section` 0. Every section is named "A", and every chord is a `1` of one beat, with no quality until step 4.

1. Add a bar of eight chords, and `add_repeat` with two passes. `set_ending` for pass 1 to 9,998 such bars. `change_pass` played bar 2 to one chord.
2. Add four bars of two chords, and `add_repeat` with 2,500 passes. Call `names` in G, and drop the result.
3. Do step 1 again, with two chords in a bar.
4. Add 10,000 plain bars of five `1m7` chords, and call `names` in G.

**The right answer** is the 10,000 named bars. NOTES.md's rule 7 and README.md say that the chart and any one call fit in 64 MB, and each song is within their limits. Step 4 alone takes 23 MB.

**What it did.** The last `names` ran out of memory, and the next call gave `numchart_HEAP_LOST`, so the chart was gone. `heap.size` was 57 MB before that `names`, where the same chart takes 6.7 MB in a new heap. `stet build` and `stet release` do the same.

How far it goes:
- Four random runs of 150 full songs, each on one chart with 10,000 sections, all ran out by their tenth song, in `split_pass`, `change_pass` or `names`. With no limit, the heap held up to 100 MB between calls, and once 99 MB for a chart that had no bars left.
- With two sections and only plain bars, two runs of four ran out, in `recallable`, at their 98th and 145th songs.
- With NULL for the heap, the first four runs grew the process by only about 53 MB. With songs of 500 bars, a heap held under 8 MB after 5,000 of them. So an ordinary song isn't at risk.

### What else was tried
All of it went through the built C library, and found nothing.
- 1.2 million random edits whose arguments had garbage in their padding and unused fields, and were wiped and freed after each call. They had NULL for empty lists and texts, and zero bytes in names and qualities. The answers were the same as with zeroed arguments, and in a release build. Valgrind found no fault or leak in 30,000 of them.
- The same edits on the build from before the ticket, up to each chart's first difference. That was always a fold that used to be `not_repeated` and is now accepted. About 5,200 other folds gave the same page, and 220,000 the same refusal.
- Saving 20,000 charts by `layout`, dropping each, and building it again from that result. Each came back the same.
- Applying all of `foldable` to those, and then all of `recallable` in a random order. The music stayed, `saved` added up, and nothing was left to suggest.
- Failing each of 35,000 allocations in turn, and 4,800 small heap limits. Each gave `numchart_OUT_OF_MEMORY`.
- `try_Bar_beats` against `add_bars` on 300,000 bars, a third of them bad, and every byte as a letter, a key's accidental and a `Problem`. The header as C99, C11, C2x and C++17.
- Making one call for every bar of a full song. The slowest were rebuilding 5,000 endings (8 s in all), and replacing each bar of a 5,000-bar body (7 s). Bars that differ in just one field don't slow `recallable` or `foldable`, and a search for slow patterns got `foldable` no higher than 6 s.

### For the owner to decide
Each of these follows NOTES.md or the header, but could hurt a user. The likeliest come first. Names are for a song that begins in G.

1. **The ticket's own double chorus gets a suggestion that's a bar out.** For `to2:4 5 1 4 5 1`, `foldable` suggests `to2:4 |: 5 1 [1.] 4 :|x2`, and not `|: to2:4 5 1 :|x2`. It plays right, but a host that applies every suggestion, as the demo does, prints the chorus's first bar as an ending. The ticket leaves suggestions alone. Should they use the new fold?
2. **One more pass comes after the last ending.** `set_passes` 3 on `|: 1 4 [1.] 5 :| [2.] 1` plays G C D, G C G, G C, so it stops in the middle of the phrase. And `set_passes` 2 is refused on `|: 1 4 [1.2.] 5 :| [3.] 1`. Should the last ending stay last?
3. **Changing a chord and changing it back cuts a source off from its recalls.** Give `1 4` two recalls, and `change_pass` its second bar to `5` and back to `4`. The first recall is now written out, so later edits to the first section aren't heard in the others. `recallable` lists nothing, since the copy has a recall of its own.
4. **`join_sections` can't undo the split of a source.** Give `1 4 5 1` a recall, and split it at bar 2. Joining the source's halves gives `has_recalls`, and joining the recall's gives `is_recall`.
5. **Two equal repeats side by side may get no suggestion.** `foldable` finds nothing in `|: 1 :|x4 |: 1 :|x4`, though `fold` makes it `|: 1 :|x8`. NOTES.md says that "each repeat's signs count as one bar", but the signs that a fold removes aren't counted as saved.
