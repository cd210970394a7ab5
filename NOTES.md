# Notes

## Open questions about the spec
None.

## Rules that must always hold
1. When I change one played bar, every other is played as it was: on other passes, in the source and in every recall. Removing a section leaves every other's bars as they were too, but a key change goes with its bar, so it can put later ones in another key.
2. Folding or unfolding a repeat never changes the chords, beats or keys that are played.
3. Every chord is spelled from the key in force at its bar, and sounds at the pitch that its number says.
4. Every played bar points to the written bar that the band is reading, and every written bar gets played.
5. The running time counts every beat that's played, once for each time that it's played.
6. An edit that's refused leaves my chart as it was.
7. No call ends my program, if its arguments fit their types and there's enough memory. On the longest song, with up to eight chords in a bar and qualities of up to 16 bytes, and up to 10,000 sections with names of up to 64 bytes, the chart and any one call fit in 64 MB, whatever the chart held before, if I keep it as README.md says.
8. No series of edits makes my song longer than 10,000 played bars, counting those of recalls, and none is refused as too long unless it would be.
9. A recall plays just what its source plays, apart from its own key change, wherever either is moved.
10. Writing out a recall, turning a section into one, or splitting a source never changes the chords, beats or keys that are played.
11. Changing the number of passes never changes the last pass's bars.

## Other rules
- A chord's root always has the letter that its number counts up to, even if that takes a double flat: b6 in Db is Bbb.
- Numbers count up the major scale. A minor song is written around 6m, or around 1m with b3, b6 and b7.
- A quality that begins with an accidental (`b`, `#`, ♭, ♯, ♮, 𝄫, 𝄪, ＃, ｂ or ﹟) is put in parentheses in a name's text, as in C(b5).
- A new key that would have more than six sharps or flats takes its simpler name (B, not Cb). One that comes back to the song's opening pitch takes the opening key's name.
- Beats and tempos are whole numbers, and a song has one tempo. Running time is rounded down to a microsecond.
- A repeat can't hold another repeat or cross from one section to the next, and there are no segno or coda jumps. To repeat a verse and a chorus together, join them into one section.
- If an ending's last bar is removed, its passes have no ending. If a body's last bar is removed, the repeat goes, and its endings are written out as they were played.
- Endings are written in the order that they're first played, so an edit to their passes can reorder them.
- A key change belongs to its bar, so it's moved, copied and removed with that bar.
- Changing a bar to the chords that it already has changes nothing: no repeat is split, and no recall is written out.
- A suggested fold has passes of one length, though the last may have no ending. If it has endings, its body is at least two bars and no shorter than they are. Of such folds, those are suggested that save the most bars between them, where each repeat's signs count as one bar. On a tie, the one that begins first wins, then the longer passage, and then the shorter pass. `fold` itself accepts any shape that plays the same.
- Bars only count as the same for folding if their key changes are too, with one exception, which suggested folds don't use. If a passage's first played bar has a `to` key change, each later pass may begin with that key change or with none. It's written once, on the repeat's first bar, and so is played and unfolded on every pass.
- Such a fold is accepted exactly if every played bar of the song, in recalls too, stays in the key that it was in, under the same name. A chart has no key of its own, so that has to hold whatever key the song begins in. So these are refused, with `changes_key`:
  - A pass leaves the key, and the next has no key change to bring it back. In G, `to2:1 to3:4 1 to3:4` is A E B E, and would become A E A E.
  - A recall's own key change replaces the opening one, and leads to another key. In G, a `to` 3 recall of `to2:1 4 1 4` is B E B E, and would become B E A D. A fold never writes a recall out.
  - A key would keep its pitch but change its name. In E, the second pass of `to2:1 by2:1 byb7:1 1 by2:1 byb7:1` begins in Gb, and would begin in F#.
- A recall has a name and no written bars. Its source is an ordinary section, which may be empty, and may stand before or after it. Giving a recall as a source always means that recall's source, without its key change. A copy of a recall has the same source and key change.
- A recall's key change replaces any on its first played bar, but not on later passes. While the source is empty there's no such bar, so the key doesn't change, and writing the recall out drops its key change.
- Setting a recall's key change is refused if its source's first played bar has a `to`, a later played bar of the source has that same key change, and the new one is different. That goes by how they're written, so `by` 2 differs from `to` 2 even where it leads to the same key. Clearing is always accepted, and no other call is refused for this.
- A recall that's written out keeps its name, and gets a copy of its source's bars and repeats. Its key change goes on its first bar. If that changes a bar in a repeat, the first pass is split off.
- Changing one played bar or splitting one pass in a recall writes it out first. Doing either in a source, or removing a source, first hands its recalls over: the first on the page without a key change is written out, and becomes the source of the others. If all have key changes, all are written out. Every other edit to a source's bars, repeats or endings is heard in its recalls.
- Splitting a source splits its recalls too, and each second half takes the new name. A recall's key change stays on its first half, or moves to the second if the first is empty.
- These are refused: any call on a written place in a recall, whatever its bar; joining when either section is a recall or has one; and writing out an ordinary section, or setting or clearing a recall's key change on it.
- An ordinary section that has no recalls can be turned into a recall of another, exactly if such a recall can play the same bars, however each is folded. It keeps its name, and only gets a key change if it needs one. A recall can replace a key change but can't take one away, so `1 4` can't recall `by2:1 4`.
- Each section that has bars, and could be turned into a recall of an ordinary section before it, is suggested in page order, with the earliest such section. It saves all its written bars.
