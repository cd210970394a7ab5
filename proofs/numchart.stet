// Lemmas about where a written bar is played, for `plays_of`.

part of numchart

proof fn song_reaches(sections: [Section], count: Int, place: Place) {
  require is_ordinary(sections, place.section)
    and has_bar(sections, place)
    and place.section < count
  claim song_route(sections, count).any(reading => is_at(reading, place))

  last = count - 1
  if place.section < last {
    song_reaches(sections, last, place)
  } else {
    order.route_reaches(sections[last].blocks, place.bar)
  }
}

// Reading straight through some bars comes to `place` once if it's among them, and otherwise never.
proof fn one_more_run(
  way: [Reading],
  section: Int,
  playing: Int,
  first: Int,
  count: Int,
  pass: Int,
  place: Place,
) {
  require count >= 0
  decreases count

  spec is_among = section == place.section and first <= place.bar < first + count
  claim positions_at(way + in_section(section, playing, order.straight(first, count, pass)), place)
    == positions_at(way, place) + if is_among { [way.size + place.bar - first] } else { [] }

  if count > 0 {
    one_more_run(way, section, playing, first, count - 1, pass, place)
    before = way + in_section(section, playing, order.straight(first, count - 1, pass))
    last = Reading { section, bar: first + count - 1, pass, playing }
    one_more_reading(before, last, place)
  }
}

proof fn one_more_reading(way: [Reading], last: Reading, place: Place) {
  claim positions_at(way + [last], place)
    == positions_at(way, place) + if is_at(last, place) { [way.size] } else { [] }

  longer = way + [last]
  filter_same(range_list(0, way.size), i => is_at(way[i], place), i => is_at(longer[i], place))
}
