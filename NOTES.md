# Notes
[README.md](README.md) explains the terms and the notation.

## Rules that must always hold
1. When I change one played bar, every other is played as it was: on other passes, in the source and in every recall. Removing a section leaves every other's bars as they were too, but a key change goes with its bar, so it can put later ones in another key.
2. Folding or unfolding a repeat, writing out a recall, turning a section into one, or splitting a source never changes the chords, beats or keys that are played.
3. Every chord is spelled from the key in force at its bar, and sounds at the pitch that its number says.
4. Every played bar points to the written bar that the band is reading, and every written bar gets played.
5. The running time counts every beat that's played, once for each time that it's played.
6. An edit that's refused leaves my chart as it was.
7. No call ends my program, if its arguments fit their types and there's enough memory. On the longest song, with up to eight chords in a bar and qualities of up to 16 bytes, and up to 10,000 sections with names of up to 64 bytes, the chart and any one call fit in 64 MB, whatever the chart held before, if I keep it as README.md says.
8. No series of edits makes my song longer than 10,000 played bars, counting those of recalls, and none is refused as too long unless it would be.
9. A recall plays just what its source plays, apart from its own key change, wherever either is moved.
10. Changing the number of passes never changes the last pass's bars.

## Other rules
Names and time:
- A chord's root always has the letter that its number counts up to, even if that takes a double flat: b6 in Db is Bbb.
- There are no minor keys. A minor song is written around 6m, or around 1m with b3, b6 and b7.
- A new key that would have more than six sharps or flats takes its simpler name (B, not Cb). One that comes back to the song's opening pitch takes the opening key's name.
- Beats and tempos are whole numbers, and a song has one tempo. Running time is rounded down to a microsecond.

Repeats:
- A repeat can't hold another repeat or cross from one section to the next, and there are no segno or coda jumps. To repeat a verse and a chorus together, join them into one section.
- If an ending's last bar is removed, its passes have no ending. If a body's last bar is removed, the repeat goes, and its endings are written out as they were played.
- Endings are written in the order that they're first played, so an edit to their passes can reorder them.

Recalls:
- A source may be empty, and may stand before or after its recall. Giving a recall as a source always means that recall's source, without its key change. A copy of a recall has the same source and key change.
- A recall that's written out gets a copy of its source's bars and repeats. Its key change goes on its first bar. If that changes a bar in a repeat, the first pass is split off.
- While a source is empty, its recall's key change has no bar to go on. So the key doesn't change, and writing the recall out drops its key change.
- Changing one played bar or splitting one pass in a recall writes it out first. Doing either in a source, or removing a source, first hands its recalls over: the first on the page without a key change is written out, and becomes the source of the others. If all have key changes, all are written out. But changing a bar to the chords that it already has writes out no recall, and splits no repeat.
- Splitting a source splits its recalls too, and each second half takes the new name. A recall's key change stays on its first half, or moves to the second if the first is empty.
- A recall can replace a key change but can't take one away, so `1 4` can't be turned into a recall of `by2:1 4`.

Suggestions:
- A suggested fold has passes of one length, though the last may have no ending. If it has endings, its body is at least two bars and no shorter than they are.
- Of such folds, those are suggested that save the most written bars between them. A suggested repeat's signs count as one bar, and the signs of any repeats that it replaces don't count. So nothing is suggested for `|: 1 :|x4 |: 1 :|x4`, though `fold` can make it `|: 1 :|x8`. On a tie, the fold that begins first wins, then the longer passage, and then the shorter pass.
