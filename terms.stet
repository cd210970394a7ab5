// The terms that numchart.stet's claims are stated in. None of this is built into the library.

part of numchart

// A `Link` for claims, whose numbers have no limit.
pub spec data Reading { section: Int, bar: Int, pass: Int, playing: Int }

pub spec fn readings(links: [Link]) -> [Reading] {
  links.map(link => Reading {
    section: link.written.section,
    bar: link.written.bar,
    pass: link.pass,
    playing: link.playing,
  })
}

pub spec fn in_section(section: Int, playing: Int, visits: [Visit]) -> [Reading] {
  visits.map(visit => Reading { section, bar: visit.bar, pass: visit.pass, playing })
}

// The way that the band goes through the first `count` sections.
pub spec fn song_route(sections: [Section], count: Int) -> [Reading] {
  if count <= 0 { return [] }
  at = count - 1
  song_route(sections, at)
    + in_section(written_by(sections, at), at, order.route(blocks_read(sections, at)))
}

// The way that a player would go through the first `count` sections of a printed chart. At a
// recall, they turn to its source.
pub spec fn read_page(page: [SectionLayout], count: Int) -> [Reading] {
  if not 0 < count <= page.size { return [] }
  at = count - 1
  source = if page[at].recall is some(recall) { recall.source } else { at }
  written = page.get(source) else return []
  read_page(page, at)
    + in_section(source, at, layout.read_signs(written.repeats, written.bars.size))
}

pub spec fn has_bar(sections: [Section], place: Place) -> Bool {
  0 <= place.section < sections.size
    and 0 <= place.bar < block.written_in(sections[place.section].blocks).size
}

// The blocks of the section that `place` is in, if there is one.
pub spec fn blocks_of(sections: [Section], place: Place) -> [Block] {
  if 0 <= place.section < sections.size { sections[place.section].blocks } else { [] }
}

pub spec fn is_at(reading: Reading, place: Place) -> Bool {
  reading.section == place.section and reading.bar == place.bar
}

// Where `way` comes to a written bar.
pub spec fn positions_at(way: [Reading], place: Place) -> [Int] {
  range_list(0, way.size).filter(i => is_at(way[i], place))
}

// Whether `bar` is written at `place`.
pub spec fn is_written_at(sections: [Section], place: Place, bar: Bar) -> Bool {
  0 <= place.section < sections.size
    and block.written_in(sections[place.section].blocks).get(place.bar) == bar
}

// Whether `bar`, which is played at `position`, is the written bar that `link` gives. Only a
// recall's first played bar may differ, by having the recall's key change.
pub spec fn is_read_from(sections: [Section], link: Link, position: Int, bar: Bar) -> Bool {
  written =
    block.written_in(blocks_of(sections, link.written)).get(link.written.bar) else return false
  is_first = link.playing < sections.size and position == song_before(sections, link.playing).size
  change = if is_first { song.own_change(sections, link.playing) } else { none }
  bar.slots == written.slots and bar.key_change == (change else written.key_change)
}

// Whether `joined` is `apart`, but with the bars of the section after `at` moved to the end of that
// one.
pub spec fn is_joined(joined: [Section], apart: [Section], at: Int) -> Bool {
  0 <= at < joined.size
    and apart.size == joined.size + 1
    and joined[at].name == apart[at].name
    and joined[at].blocks == apart[at].blocks + apart[at + 1].blocks
    and joined[at].recall is none
    and every i, was in apart {
      i == at
        or i == at + 1
        or is_carried(
          joined[after_removal(i, at + 1)],
          was,
          after_removal(written_by(apart, i), at + 1),
        )
    }
}

// Whether the sections have the names that they had, and each plays as many bars as it did.
pub spec fn keeps_sections(sections: [Section], before: [Section]) -> Bool {
  sections.size == before.size and every at, section in sections {
    section.name == before[at].name and part(sections, at).size == part(before, at).size
  }
}

// Whether a passage is just its section's blocks `from..to`, and `holds(from, to, played)` is true
// of them and the bars that they play.
spec fn is_whole(
  sections: [Section],
  passage: Passage,
  holds: pure fn(Int, Int, [Bar]) -> Bool,
) -> Bool {
  blocks = blocks_of(sections, passage.first)
  any to in 0..=blocks.size {
    any from in 0..to {
      are_blocks(blocks, passage.first.bar, passage.count, from, to)
        and holds(from, to, block.played_in(blocks[from..to]))
    }
  }
}

// Whether a passage is whole blocks that play as a repeat of its shape could.
pub spec fn is_repeated(sections: [Section], passage: Passage) -> Bool {
  is_whole(sections, passage, (_, _, played) => fold.fits(played, passage.shape))
}

// Whether it does that, and the song would keep its keys if every pass began as the first does.
pub spec fn can_fold(sections: [Section], passage: Passage) -> Bool {
  shape = passage.shape
  is_whole(sections, passage, (from, to, played) => {
    repeated = fold.opened_alike(played, shape, shape.endings.size)
    folded = keys.song_with(sections, passage.first.section, from, to, repeated)
    fold.fits(played, shape) and has_same_keys(folded, song(sections))
  })
}

// Whether a passage is whole blocks that play just as a repeat of its shape would, with the same
// key changes on every pass.
pub spec fn repeats_exactly(sections: [Section], passage: Passage) -> Bool {
  is_whole(sections, passage, (_, _, played) => fold.fits_exactly(played, passage.shape))
}

// Whether `suggestion` is the fold that was found in a section.
pub spec fn suggests(suggestion: Suggestion, section: Int, found: Found) -> Bool {
  suggestion.passage.first.section == section
    and suggestion.passage.first.bar == found.first
    and suggestion.passage.count == found.count
    and suggestion.passage.shape == found.shape
    and suggestion.saved == found.saved
}
