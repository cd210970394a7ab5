// An editable chord chart that's written in scale numbers. It keeps the bars as they stand on the
// page, and works out from them the bars that are played.
//
// Every position counts from 0. Results are copies, so they don't follow later edits.

// A panic would end the host's program, and lose the chart.
must only panic explicitly

part terms, proofs/numchart

import ./arrange { after_move, after_removal, is_carried }
import ./bar { Bar, Slot }
import ./block { Block }
import ./duplicates { Duplicate, can_recall }
import ./fold { Shape }
import ./growth
import ./keys
import ./layout { SectionLayout }
import ./order { Visit }
import ./performance { NamedBar, has_same_keys, key_after, restates_all }
import ./pitch { Key, KeyChange }
import ./problem { Problem }
import ./recall
import ./search { Found }
import ./section { Recall, Section, are_blocks, check_room }
import ./song {
  are_linked, blocks_read, in_turn, is_ordinary, is_recall_of, part, parts, song, song_around,
  song_before, song_grows, stands_alone, times_heard, written_by,
}
import ./tally { PlayedBeats, too_large }

// The most played bars that a song may have, over all its sections, recalls, passes and endings.
// Some calls take memory for each one, so without a limit a mistyped number would end the host's
// program.
export const max_played_bars = 10_000

// A written bar: its section, and its position among the bars that are written there. A repeat's
// body comes first, and then its endings.
pub data Place { section: Int, bar: Int }

// The written bar that a played bar is read from, and on which pass. That's 0 outside a repeat.
// `playing` is the section that's being played, so in a recall it isn't the written bar's section.
pub data Link { written: Place, pass: Size, playing: Size }

// `count` written bars, from `first` on, and the shape of a repeat that plays the same as they do.
pub data Passage { first: Place, count: Int, shape: Shape }

// A passage that could be folded, and how many written bars that would save.
pub data Suggestion { passage: Passage, saved: Size }

pub type Chart { sections: List<Section> }
  claim are_linked(@sections)

  // **No series of edits makes the song longer than 10,000 played bars.** Claims spell that number
  // out, since they check the code's `max_played_bars`. If they used it, they'd hold at any value.
  claim song(@sections).size <= 10_000

  // **Nothing is refused as too long unless it would be.** `add_section` can't be refused, and the
  // other exceptions each claim that for themselves.
  claim every method except [
    add_section,
    add_recall,
    copy_section,
    add_bars,
    replace_bar,
    add_repeat,
    set_passes,
    set_ending,
  ] { never fails :too_many_bars }

  // **A refused edit changes nothing.**
  claim every method {
    if fails { identical(self, old self) }
  }

// Returns a chart with no sections.
export fn Chart.new() -> Chart {
  claim never panics

  Chart { sections: [] }
}

// ---- Sections and recalls ----

// Adds an empty section at the end of the chart, and returns its position.
export fn Chart.add_section(edit self, name: Str) -> Size {
  claim never panics
  claim result == (old @sections).size and @sections == old @sections + [Section { name }]

  proof song.song_pushed(@sections, Section { name })
  @sections.push(Section { name })
  @sections.size - 1
}

// Adds a section at the end of the chart that plays `source` again, and returns its position. If
// `source` is itself a recall, that means its source, and its key change is left out.
export fn Chart.add_recall(edit self, name: Str, source: Int) -> Size fails Problem {
  spec before = old @sections

  claim never panics
  claim succeeds
    == (0 <= source < before.size and song(before).size + part(before, source).size <= 10_000)
  claim if fails :too_many_bars { 0 <= source < before.size }
  claim if succeeds {
    result == before.size
      and @sections.size == result + 1
      and @sections[..result] == before
      and @sections[result].name == name
      and is_recall_of(@sections[result], written_by(before, source))
      and song.own_change(@sections, result) is none
  }

  at = song.source_of(@sections, @checked_section(source))
  check_room(@source(at).played_size(), @room())
  proof song.song_pushed(@sections, Section { name, recall: Recall { source: at } })
  @sections.push(Section { name, recall: Recall { source: at } })
  @sections.size - 1
}

// Sets or clears a recall's key change. It replaces any on the recall's first played bar, but not
// on later passes. So it's refused if the source opens with a different key change that's a `to`,
// and plays that again later.
export fn Chart.set_recall_key(edit self, section: Int, key_change: KeyChange?) fails Problem {
  spec before = old @sections

  claim never panics

  // **A recall isn't given a key that its source's own `to` would take it back out of.**
  claim succeeds
    == (0 <= section < before.size
      and before[section].recall is not none
      and not performance.drops_back(key_change, part(before, written_by(before, section))))
  claim if succeeds and before[section].recall is some(was) {
    @sections == before.with_item_at(section, Section {
      ..before[section],
      recall: Recall { ..was, key_change },
    })
  }

  at = @checked_section(section)
  recalled = @sections[at].recall else fail :not_recall
  if key_change is some(change) and @source(at).drops_back(change) { fail :drops_back }
  @sections[at].recall = Recall { ..recalled, key_change }
  proof song.same_sizes(@sections, before)
}

// Makes a recall an ordinary section, with a copy of its source's bars and repeats. Its key change
// goes on its first bar. If that changes a bar in a repeat, the first pass is split off.
export fn Chart.write_out(edit self, section: Int) fails Problem {
  spec before = old @sections

  claim never panics
  claim succeeds == (0 <= section < before.size and before[section].recall is not none)
  claim if succeeds {
    is_ordinary(@sections, section)
      and @sections == before.with_item_at(section, @sections[section])
  }

  // **Writing out never changes what's played.**
  claim song(@sections) == song(before)
  claim keeps_sections(@sections, before)

  at = @checked_section(section)
  if @sections[at].recall is none { fail :not_recall }
  proof song.parts_fit(@sections)
  recall.write_out(edit @sections, at)
}

// Turns an ordinary section that has no recalls into a recall of `source`, or of its source if
// that's a recall. It keeps its name, and only gets a key change if it needs one. It's refused if
// no such recall plays the same bars.
export fn Chart.make_recall(edit self, section: Int, source: Int) fails Problem {
  spec before = old @sections
  spec original = written_by(before, source)

  claim never panics
  claim succeeds
    == (stands_alone(before, section)
      and 0 <= source < before.size
      and original != section
      and can_recall(part(before, section), part(before, original)))
  claim if succeeds {
    is_recall_of(@sections[section], original)
      and (song.own_change(@sections, section) is none)
        == (part(before, section) == part(before, original))
      and @sections == before.with_item_at(section, @sections[section])
  }

  // **Turning a section into a recall never changes what's played.**
  claim song(@sections) == song(before)
  claim keeps_sections(@sections, before)

  from = song.source_of(@sections, @checked_section(source))
  at = @lone_section(section)
  if at == from { fail :own_source }

  recalled = duplicates.as_recall(song.played(@sections, at), from, song.played(@sections, from))
    else fail :not_the_same
  @sections[at] = Section { name: @sections[at].name, recall: recalled }
}

export fn Chart.rename_section(edit self, section: Int, name: Str) fails Problem {
  spec before = old @sections

  claim never panics
  claim succeeds == (0 <= section < before.size)
  claim if succeeds {
    @sections == before.with_item_at(section, Section { ..before[section], name })
  }

  at = @checked_section(section)
  @sections[at].name = name
}

// Removes a section, with all its bars. A source first hands its recalls over: the first that has
// no key change is written out, and becomes the source of the others. If all have key changes, all
// are written out.
export fn Chart.remove_section(edit self, section: Int) fails Problem {
  spec before = old @sections

  claim never panics
  claim succeeds == (0 <= section < before.size)
  claim if succeeds {
    @sections.size == before.size - 1 and every at, was in before {
      at == section
        or if is_recall_of(was, section) {
          @sections[after_removal(at, section)].name == was.name
        } else {
          is_carried(
            @sections[after_removal(at, section)],
            was,
            after_removal(written_by(before, at), section),
          )
        }
    }
  }

  // **Every other section plays what it did.**
  claim if succeeds { parts(@sections) == parts(before).without(section) }

  at = @checked_section(section)
  proof song.parts_fit(@sections)
  proof song_around(@sections, at)
  recall.hand_over(edit @sections, at)
  arrange.remove(edit @sections, at)
}

// Moves a section, so that its position is then `to`.
export fn Chart.move_section(edit self, section: Int, to: Int) fails Problem {
  spec before = old @sections

  claim never panics
  claim succeeds == (0 <= section < before.size and 0 <= to < before.size)
  claim @sections.size == before.size
  claim if succeeds {
    every at, was in before {
      is_carried(
        @sections[after_move(at, section, to)],
        was,
        after_move(written_by(before, at), section, to),
      )
    }
  }

  // **Every section plays what it did, wherever it or its source is moved.**
  claim if succeeds {
    parts(@sections)[to] == parts(before)[section]
      and parts(@sections).without(to) == parts(before).without(section)
  }

  (from, target) = (@checked_section(section), @checked_section(to))
  arrange.move(edit @sections, from, target)
  proof song_around(@sections, target)
  proof song_around(before, from)
  prove song(@sections).size
    == in_turn(parts(@sections).without(to)).size + part(@sections, to).size
}

// Adds a copy of a section at the end of the chart, and returns its position. Editing one of the
// two doesn't change the other. A copy of a recall has the same source and key change.
export fn Chart.copy_section(edit self, section: Int) -> Size fails Problem {
  spec before = old @sections

  claim never panics
  claim succeeds == (0 <= section < before.size and song(before + [before[section]]).size <= 10_000)
  claim if fails :too_many_bars { 0 <= section < before.size }
  claim if succeeds {
    result == before.size and @sections == before + [before[section]]
  }

  at = @checked_section(section)
  proof song.song_pushed(@sections, @sections[at])
  check_room(@source(at).played_size(), @room())
  @sections.push(@sections[at])
  @sections.size - 1
}

// Begins a new section at `first`, with the rest of that section's bars. It can't begin inside a
// repeat. The section's recalls are split too, and each second half takes the new name. A recall's
// key change stays on its first half, or moves to the second if the first is empty.
export fn Chart.split_section(edit self, first: Place, name: Str) fails Problem {
  claim never panics except [too_large]

  // **Splitting never changes what's played.**
  claim song(@sections) == song(old @sections)
  claim if succeeds and stands_alone(old @sections, first.section) {
    is_joined(old @sections, @sections, first.section)
      and block.written_in(@sections[first.section].blocks).size == first.bar
      and @sections[first.section + 1].name == name
  }

  at = @ordinary_section(first.section)
  rest = @sections[at].split_off(first.bar, name)
  spec cut = @sections
  arrange.insert(edit @sections, at + 1, rest)
  proof arrange.splitting_keeps_song(@sections, cut, old @sections, at)

  arrange.split_recalls(edit @sections, at, name)
}

// Moves the next section's bars to the end of this one, and removes that section. Neither may be a
// recall, or have one.
export fn Chart.join_sections(edit self, section: Int) fails Problem {
  claim never panics
  claim song(@sections) == song(old @sections)
  claim succeeds
    == (stands_alone(old @sections, section) and stands_alone(old @sections, section + 1))
  claim if succeeds { is_joined(@sections, old @sections, section) }

  if not 0 <= section < @sections.size - 1 { fail :no_such_section }
  (at, next) = (@lone_section(section), @lone_section(section + 1))
  removed = arrange.remove(edit @sections, next)
  spec shorter = @sections
  @sections[at].blocks.append(removed.blocks)
  proof song.others_stay(@sections, shorter, at)
  proof arrange.joining_keeps_song(parts(old @sections), parts(@sections), at)
}

// ---- Bars, repeats and endings ----

// Writes bars that are played once, so that the first of them is at `place`. That may be one past
// the section's last bar, but not inside a repeat.
export fn Chart.add_bars(edit self, place: Place, bars: [Bar]) fails Problem {
  claim never panics except [too_large]

  spec size = song(old @sections).size + times_heard(old @sections, place.section) * bars.size

  claim if succeeds { song(@sections).size == size }
  claim if fails :too_many_bars { size > 10_000 }

  at = @ordinary_section(place.section)
  @sections[at].add_bars(place.bar, bars, @room_in(at))
  proof song_grows(@sections, old @sections, at)
}

// Returns a written bar.
export fn Chart.bar(self, place: Place) -> Bar fails Problem {
  claim never panics except [too_large]
  claim succeeds == has_bar(@sections, place)
  claim if succeeds { is_written_at(@sections, place, result) }

  @sections[@ordinary_section(place.section)].written_bar(place.bar)
}

// Replaces a written bar with any number of others, on every pass that plays it. They go where it
// was, be that a repeat's body or an ending. So to insert a bar there, pass it along with its
// neighbor, and to remove one, pass no bars.
export fn Chart.replace_bar(edit self, place: Place, bars: [Bar]) fails Problem {
  claim never panics except [too_large]

  spec size = song(old @sections).size
    + times_heard(old @sections, place.section) * growth.by_replacing(
      blocks_of(old @sections, place),
      place.bar,
      bars.size,
    )

  claim if succeeds { song(@sections).size == size }
  claim if fails :too_many_bars { size > 10_000 }

  at = @ordinary_section(place.section)
  @sections[at].replace_bar(place.bar, bars, @room_in(at))
  proof song_grows(@sections, old @sections, at)
}

// Puts repeat signs around `count` plain bars, from `first` on, so that they're played `passes`
// times in all, which is at least 2.
export fn Chart.add_repeat(edit self, first: Place, count: Int, passes: Int) fails Problem {
  claim never panics except [too_large]

  spec size =
    song(old @sections).size + times_heard(old @sections, first.section) * ((passes - 1) * count)

  claim if succeeds { song(@sections).size == size }
  claim if fails :too_many_bars { size > 10_000 }

  at = @ordinary_section(first.section)
  @sections[at].add_repeat(first.bar, count, passes, @room_in(at))
  proof song_grows(@sections, old @sections, at)
}

// Rubs out the signs of the repeat that holds a bar. Its body and endings stay on the page, and
// are each played once.
export fn Chart.remove_repeat(edit self, place: Place) fails Problem {
  claim never panics except [too_large]

  at = @ordinary_section(place.section)
  @sections[at].remove_repeat(place.bar)
  proof song_grows(@sections, old @sections, at)
}

// Sets how many times the repeat that holds a bar is played, by adding or dropping passes just
// before the last one, which keeps its ending or its lack of one. An added pass shares the ending
// of the pass before it, if that has one. It's refused if an ending would never be played.
export fn Chart.set_passes(edit self, place: Place, passes: Int) fails Problem {
  claim never panics except [too_large]

  spec size = song(old @sections).size
    + times_heard(old @sections, place.section) * growth.by_passes(
      blocks_of(old @sections, place),
      place.bar,
      passes,
    )

  claim if succeeds { song(@sections).size == size }
  claim if fails :too_many_bars { size > 10_000 }

  // **Changing the number of passes never changes the last pass's bars.**
  claim @sections.size == (old @sections).size and every at, section in @sections {
    block.keeps_last_passes(section.blocks, (old @sections)[at].blocks)
  }

  at = @ordinary_section(place.section)
  @sections[at].set_passes(place.bar, passes, @room_in(at))
  proof song_grows(@sections, old @sections, at)
}

// Gives some passes a new ending in place of the ones they had, in the repeat that holds a bar.
// With no bars, those passes have no ending. An ending that has lost all its passes is removed.
export fn Chart.set_ending(edit self, place: Place, passes: [Int], bars: [Bar]) fails Problem {
  claim never panics except [too_large]

  spec size = song(old @sections).size
    + times_heard(old @sections, place.section) * growth.by_ending(
      blocks_of(old @sections, place),
      place.bar,
      passes,
      bars.size,
    )

  claim if succeeds { song(@sections).size == size }
  claim if fails :too_many_bars { size > 10_000 }

  at = @ordinary_section(place.section)
  @sections[at].set_ending(place.bar, passes, bars, @room_in(at))
  proof song_grows(@sections, old @sections, at)
}

// ---- One pass ----

// Changes the chords of the played bar at `position`, and of no other. If other passes or
// sections read the same written bar, it first gets its own, as by `split_pass`. The bar keeps its
// key change.
export fn Chart.change_pass(edit self, position: Int, slots: [Slot]) fails Problem {
  spec before = song(old @sections)

  claim never panics

  // **Changing one pass leaves every other played bar the same.**
  claim succeeds == (0 <= position < before.size and slots.size >= 1)
  claim song(@sections).size == before.size
  claim keeps_sections(@sections, old @sections)
  claim every i, bar in song(@sections) {
    if succeeds and i == position {
      bar.slots == slots and bar.key_change == before[i].key_change
    } else {
      bar == before[i]
    }
  }

  // Nor does any bar end up in another key.
  claim every home: Key {
    every n in 0..=before.size {
      key_after(song(@sections)[..n], home) == key_after(before[..n], home)
    }
  }

  (at, offset) = @find_played(position)
  if slots.is_empty() { fail :empty_bar }

  current = song.played_bar(@sections, at, offset)
  if current.slots == slots { return }
  proof song.parts_fit(@sections)
  recall.set_apart(edit @sections, at)
  spec apart = @sections
  @sections[at].set_played_bar(offset, Bar { slots, key_change: current.key_change })
  proof song.others_stay(@sections, apart, at)
  prove parts(@sections)[..at] == parts(old @sections)[..at]
    and parts(@sections)[at + 1..] == parts(old @sections)[at + 1..]
  proof song_around(@sections, at)
}

// Gives the played bar at `position` a written bar of its own, and returns where that is. Use it
// to make any other edit to just one pass, such as a key change or an extra bar. If the bar is in a
// repeat's body, its whole pass is written out, between repeats for the passes on each side. If
// it's in a shared ending, its pass gets a copy of that ending. Before that, a recall is written
// out, and a source hands its recalls over, as in `remove_section`.
export fn Chart.split_pass(edit self, position: Int) -> Place fails Problem {
  claim never panics except [too_large]
  claim succeeds == (0 <= position < song(old @sections).size)
  claim song(@sections) == song(old @sections)
  claim keeps_sections(@sections, old @sections)

  (at, offset) = @find_played(position)
  proof song.parts_fit(@sections)
  recall.set_apart(edit @sections, at)
  @sections[at].set_played_bar(offset, @sections[at].played_bar(offset))
  prove parts(@sections) == parts(old @sections)
  Place { section: at, bar: order.written_at(@sections[at].blocks, offset) }
}

// ---- Folds and suggestions ----

// Writes out the repeat that holds a bar, pass after pass.
export fn Chart.unfold(edit self, place: Place) fails Problem {
  claim never panics except [too_large]

  // **Unfolding never changes what's played.**
  claim song(@sections) == song(old @sections)
  claim keeps_sections(@sections, old @sections)

  at = @ordinary_section(place.section)
  @sections[at].unfold(place.bar)
}

// Rewrites a passage as one repeat. The passage may include whole repeats. If it opens with a `to`
// key change, later passes may leave that out, and the repeat then has it on every pass. It's
// refused if any played bar would have other chords or beats, or else with `changes_key` if one
// would be in another key, even in a recall.
export fn Chart.fold(edit self, passage: Passage) fails Problem {
  spec before = old @sections

  claim never panics except [too_large]

  // **Folding never changes the chords, beats or keys that are played.**
  claim restates_all(song(@sections), song(before))
  claim has_same_keys(song(@sections), song(before))
  claim keeps_sections(@sections, before)

  // **Any shape that plays the same is accepted.**
  claim succeeds == can_fold(before, passage)

  // **A fold is said to change a key exactly if that's its only fault.**
  claim (fails :changes_key) == (fails and is_repeated(before, passage))

  // **Passes that are alike in their key changes too always fold, and no played bar changes.**
  claim if repeats_exactly(before, passage) { succeeds and song(@sections) == song(before) }

  at = @ordinary_section(passage.first.section)
  proof song_around(@sections, at)
  proof growth.plays_all_written(@sections[at].blocks)
  plan = @sections[at].plan_fold(passage.first.bar, passage.count, passage.shape)
  if plan.repeat.adds_key_change and not keys.keeps_keys(@sections, at, plan) { fail :changes_key }

  @sections[at].fold(plan)
  proof keys.song_restated(@sections, before, at)
}

// Returns passages that would be at least two bars shorter as repeats. They're in order, and don't
// overlap. Folding one moves the bars after it, so to fold several, begin with the last.
export fn Chart.foldable(self) -> List<Suggestion> {
  claim never panics except [too_large]

  // **Every section is searched, and all that's found there is suggested.**
  claim every at, section in @sections {
    every found in search.find_folds(section.blocks) {
      result.any(suggestion => suggests(suggestion, at, found))
    }
  }

  var suggestions = List<Suggestion>()
  for at, section in @sections {
    for found in search.find_folds(section.blocks) {
      first = Place { section: at, bar: found.first }
      passage = Passage { first, count: found.count, shape: found.shape }
      suggestions.push(Suggestion { passage, saved: found.saved })
    }
  }

  suggestions
}

// Returns the sections that have bars and could be turned into recalls, in order. Each comes with
// the earliest ordinary section before it that would do. They can all be turned, in any order.
export fn Chart.recallable(self) -> List<Duplicate> {
  claim never panics

  // **Just the sections that could recall an earlier one are listed.**
  claim every found in result { duplicates.is_duplicate(@sections, found) }
  claim duplicates.lists_all(result, @sections, @sections.size)
  claim every i in 1..result.size { result[i - 1].section < result[i].section }

  duplicates.find_all(@sections)
}

// ---- Reading the chart ----

// Returns what there is to print for each section.
export fn Chart.layout(self) -> List<SectionLayout> {
  claim never panics except [too_large]

  // **The printed signs lead a player the same way as `order` does.**
  claim read_page(result, result.size) == song_route(@sections, @sections.size)
  claim result.size == @sections.size
  claim every at, section in @sections {
    result[at].name == section.name
      and result[at].bars == block.written_in(section.blocks)
      and result[at].recall == section.recall
  }

  page = @sections.map(section => layout.of_section(section))
  prove every n in 0..=page.size { read_page(page, n) == song_route(@sections, n) }
  page
}

// Returns the bars that are played, in order and in numbers.
export fn Chart.played(self) -> List<Bar> {
  claim never panics
  claim result == song(@sections)

  var bars = List<Bar>()
  for at in 0..@sections.size {
    invariant bars == song_before(@sections, at)

    bars.append(song.played(@sections, at))
  }

  bars
}

// Returns a link for each played bar, in order.
export fn Chart.order(self) -> List<Link> {
  claim never panics except [too_large]

  // **Every played bar points to its written bar.**
  claim readings(result) == song_route(@sections, @sections.size)
  claim result.size == song(@sections).size
  claim every i, link in result { is_read_from(@sections, link, i, song(@sections)[i]) }

  var links = List<Link>()
  for at in 0..@sections.size {
    invariant readings(links) == song_route(@sections, at)
    invariant links.size == song_before(@sections, at).size
    invariant every i, link in links {
      is_read_from(@sections, link, i, song_before(@sections, at)[i])
    }

    proof song_around(@sections, at)
    source = song.source_of(@sections, at)
    links.append(order.steps(@sections[source].blocks).map(step => {
      Link { written: Place { section: source, bar: step.bar }, pass: step.pass, playing: at }
    }))
  }

  links
}

// Returns the position of each played bar that's read from a written one, in order. That
// includes those in its section's recalls.
export fn Chart.plays_of(self, place: Place) -> List<Size> fails Problem {
  claim never panics except [too_large]
  claim succeeds == has_bar(@sections, place)
  claim if succeeds {
    result == positions_at(song_route(@sections, @sections.size), place)
  }

  // **Every written bar gets played.**
  claim if succeeds { result.size >= 1 } by {
    if succeeds { song_reaches(@sections, @sections.size, place) }
  }

  at = @ordinary_section(place.section)
  _ = @sections[at].find_written(place.bar)

  var positions = List<Size>(), played: Size = 0
  for number in 0..@sections.size {
    invariant played == song_route(@sections, number).size
    invariant positions == positions_at(song_route(@sections, number), place)

    source = song.source_of(@sections, number)
    runs = order.runs(@sections[source].blocks)
    spec earlier = song_route(@sections, number)
    for i, run in runs {
      invariant played == earlier.size + order.through(runs[..i]).size
      invariant positions
        == positions_at(earlier + in_section(source, number, order.through(runs[..i])), place)

      spec way = earlier + in_section(source, number, order.through(runs[..i]))
      proof one_more_run(way, source, number, run.first, run.count, run.pass, place)
      if source == at and run.first <= place.bar < run.first + run.count {
        positions.push(tally.sum_bars(played, place.bar - run.first))
      }

      played = tally.sum_bars(played, run.count)
    }
  }

  positions
}

// Returns the bars that are played, in order and in letters, for a song that begins in `key`.
export fn Chart.names(self, key: Key) -> List<NamedBar> {
  claim never panics

  // **Chords are spelled from the key in force.**
  claim performance.names_bars(result, key, song(@sections))

  performance.name_bars(@played(), key)
}

// Returns how long the song lasts at `tempo` beats per minute, rounded down to a microsecond.
export fn Chart.running_time(self, tempo: Int) -> Duration fails Problem {
  claim never panics except [too_large]
  claim never allocates

  // **Every played beat is counted.**
  spec beats = performance.total_beats(song(@sections))

  claim fails == (tempo < 1 or beats * 60_000_000 / tempo > 1 << 60)
  claim if succeeds { result.micros() == beats * 60_000_000 / tempo }

  if tempo < 1 { fail :bad_tempo }

  var total: PlayedBeats = 0
  for at in 0..@sections.size {
    invariant total == performance.total_beats(song_before(@sections, at))

    total = tally.sum_played_beats(total, @source(at).played_beats())
  }

  performance.running_time(total, tempo) else fail :too_long
}

// ---- Helpers ----

fn Chart.checked_section(self, section: Int) -> Size fails Problem {
  if not 0 <= section < @sections.size { fail :no_such_section }
  section
}

// The same, for a call that needs the section's own bars.
fn Chart.ordinary_section(self, section: Int) -> Size fails Problem {
  at = @checked_section(section)
  if @sections[at].recall is not none { fail :is_recall }
  at
}

// The same, for an edit that can't be made to a source either.
fn Chart.lone_section(self, section: Int) -> Size fails Problem {
  at = @ordinary_section(section)
  if song.count_recalls(@sections, at) > 0 { fail :has_recalls }
  at
}

// Returns the section whose written bars are read for this one.
fn Chart.source(self, at: Size) -> read Section {
  proved require at < @sections.size
  claim result.blocks == blocks_read(@sections, at)
  claim block.played_in(result.blocks).size == part(@sections, at).size <= 10_000

  proof song_around(@sections, at)
  @sections[song.source_of(@sections, at)]
}

// Returns how many more played bars the song may have.
fn Chart.room(self) -> Size {
  claim never panics
  claim result == 10_000 - song(@sections).size

  var room: Size = max_played_bars
  for at in 0..@sections.size {
    invariant room == max_played_bars - song_before(@sections, at).size

    room -= @source(at).played_size()
  }

  room
}

// Returns how many more an ordinary section may have, since each is played in its recalls too.
fn Chart.room_in(self, at: Size) -> Size {
  spec times = times_heard(@sections, at)

  claim never panics
  claim times * result <= 10_000 - song(@sections).size < times * (result + 1)

  @room() / (1 + song.count_recalls(@sections, at))
}

// Returns the section that has a played bar, and the bar's position among that section's.
fn Chart.find_played(self, position: Int) -> (Size, Size) fails Problem {
  claim succeeds == (0 <= position < song(@sections).size)
  claim if succeeds {
    result.0 < @sections.size
      and result.1 < part(@sections, result.0).size
      and song_before(@sections, result.0).size + result.1 == position
  }

  if position < 0 { fail :no_such_bar }

  var left = position
  for at in 0..@sections.size {
    invariant left >= 0 and song_before(@sections, at).size + left == position

    proof song_around(@sections, at)
    size = @source(at).played_size()
    if left < size { return (at, left) }
    left -= size
  }

  fail :no_such_bar
}
