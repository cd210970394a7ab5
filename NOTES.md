# Notes

## Open questions about the spec
- **Should sections and their names be limited too?** Here they aren't, and an empty section has no played bars. So a few hundred thousand empty sections, or megabytes of names, would take a chart past rule 7's 64 MB.

## Rules that must always hold
1. When I change one pass through a repeat, every other bar is played as it was.
2. Folding or unfolding a repeat never changes the chords, beats or keys that are played.
3. Every chord is spelled from the key in force at its bar, and sounds at the pitch that its number says.
4. Every played bar points to the written bar that the band is reading, and every written bar gets played.
5. The running time counts every beat that's played, once for each time that it's played.
6. An edit that's refused leaves my chart as it was.
7. No call ends my program, if its arguments fit their types and there's enough memory. On the longest song, with up to eight chords in a bar and qualities of up to 16 bytes, the chart and any one call fit in 64 MB.
8. No series of edits makes my song longer than 10,000 played bars, and none is refused as too long unless it would be.

## Other rules
- A chord's root always has the letter that its number counts up to, even if that takes a double flat: b6 in Db is Bbb.
- Numbers count up the major scale. A minor song is written around 6m, or around 1m with b3, b6 and b7.
- A quality that begins with an accidental (`b`, `#`, ♭, ♯, ♮, 𝄫 or 𝄪) is put in parentheses in a name's text, as in C(b5).
- A new key that would have more than six sharps or flats takes its simpler name (B, not Cb). One that comes back to the song's opening pitch takes the opening key's name.
- Beats and tempos are whole numbers, and a song has one tempo. Running time is rounded down to a microsecond.
- A repeat can't hold another repeat or cross from one section to the next, and there are no segno or coda jumps. To repeat a verse and a chorus together, join them into one section.
- If an ending's last bar is removed, its passes have no ending. If a body's last bar is removed, the repeat goes, and its endings are written out as they were played.
- Endings are written in the order that they're first played, so an edit to their passes can reorder them.
- A key change belongs to its bar, so it's moved, copied and removed with that bar.
- Changing a bar to the chords that it already has doesn't split its repeat.
- A suggested fold has passes of one length, though the last may have no ending. If it has endings, its body is at least two bars and no shorter than they are. Of such folds, those are suggested that save the most bars between them, where each repeat's signs count as one bar. On a tie, the one that begins first wins, then the longer passage, and then the shorter pass. `fold` itself accepts any shape that plays the same.
- Bars only count as the same for folding if their key changes are too. So a phrase that's played twice, with a key change on just the first, doesn't fold from its first bar.
