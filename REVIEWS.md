# Reviews

## 2027-01-07, at d05bb0a
**No bug was found.**

### What was tried
All of it went through the built C library.
- The README's two examples, and the ticket's six cases.
- About 820,000 random edits of every kind, a quarter of them under sanitizers, against a separate model of the rules in NOTES.md. They had extreme positions and counts, rests, odd qualities, empty sections and songs that were too long. Every refusal's `Problem` and every page agreed. So did `played`, `order`, `plays_of`, `names` in all 21 keys, `running_time` and `recallable`, which were compared after one edit in four.
- Among those edits, 11,000 folds that added a key change, and 2,000 that were refused because they'd have changed a key.
- `foldable` on about 200,000 of those charts, against a search of every shape, with NOTES.md's rule for ties.
- `foldable` on 19 patterns of 10,000 bars that were chosen to be slow. The worst took 5.7 s, where README.md says 10. A fold with an opening key change and 5,000 different endings took 0.3 s, which is more than README.md's 0.01 s would suggest.
- The largest edits on the fullest song with 10,000 sections, also after long histories of edits. The process grew by at most 54 MB of the 64 that are promised.
- `is_section_name` against `add_section` on 780,000 strings at the edges of UTF-8, `try_Bar_beats` on ten bad bars, and four threads reading one chart.

### For the owner to decide
Each of these follows NOTES.md, but could hurt a user. The likeliest come first. Names are for a song that begins in G.

1. **A folded double chorus can't be lifted as a whole.** Fold `to2:1 4 1 4`, recall it, and give the recall `to` 3. The recall plays B E A D, so it drops back a step on its second pass, with no warning. Without the fold it plays B E B E, and `by` 2 does the same as `to` 3 here. Changing the first bar's key through `split_pass` also gives B E A D. Should a recall's key change replace an opening `to` on every pass? That would also let through the second fold in NOTES.md's open question.
2. **Some folds that the ticket asks for are refused as "those bars don't repeat in that way".** These are the three in NOTES.md's open question, and each behaves as it says there. The message doesn't mention keys, and it's misleading when the cause is a recall elsewhere in the song. The third is refused though no name in G would change. Should they have a `Problem` of their own?
3. **Removing or moving a section can transpose the others.** With sections `1`, `to2:1 4` and `1 5`, the last is A E. Remove the second, or move it to the end, and that becomes G D. Removing just the bar with the key change does the same to the bars after it. NOTES.md says that a key change goes with its bar, but its rule 1 says that every other bar is "played as it was", which only holds in numbers. Should the key change pass to the next bar?
4. **Folding one of two equal sections stops the other from becoming its recall.** With `to2:1 4 1 4` twice, `recallable` lists the second. Fold the first, and it lists nothing, and `make_recall` gives `not_the_same`, though both still play A D A D. The ticket leaves the rules for recalls alone.
5. **Only seven accidentals are set apart from the root.** The quality `＃11`, with the full-width sign that a Japanese keyboard types, gives `C＃11` in C, which reads as a C sharp chord.
