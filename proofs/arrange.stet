// Lemmas that rearranging sections keeps what they play.

part of arrange

proof fn moving_keeps_parts(now: [Section], before: [Section], from: Int, to: Int) {
  require are_linked(before) and is_moved(now, before, from, to)
  claim are_linked(now)
  claim parts(now)[to] == parts(before)[from]
    and parts(now).without(to) == parts(before).without(from)

  prove every at in 0..now.size {
    is_linked(now[at], now) and part(now, at) == part(before, after_move(at, to, from))
  } by {
    was = after_move(at, to, from)
    source = written_by(before, was)
    prove is_carried(now[at], before[was], after_move(source, from, to))
  }
}

proof fn removing_keeps_parts(now: [Section], before: [Section], removed: Int) {
  require are_linked(before) and is_removed(now, before, removed)
  require every section in before { not is_recall_of(section, removed) }
  claim are_linked(now) and parts(now) == parts(before).without(removed)

  prove every at in 0..now.size {
    is_linked(now[at], now)
      and part(now, at) == part(before, if at < removed { at } else { at + 1 })
  }
}

// `halved` still has the sources that it had in `before`, and `now` has their new positions.
proof fn renumbering_keeps_parts(
  now: [Section],
  halved: [Section],
  positions: [Size],
  before: [Section],
) {
  require positions.size == before.size and are_found_at(halved, positions, before)
  require every half in halved { is_linked(half, before) }
  require now.size == halved.size and every at, half in halved {
    if half.recall is some(was) {
      is_carried(now[at], half, positions[was.source])
    } else {
      now[at] == half
    }
  }

  claim are_linked(now) and parts(now) == halved.map(half => music(half, before))
}

// Splitting an ordinary section, and then its recalls, keeps the song.
pub proof fn splitting_keeps_song(now: [Section], cut: [Section], before: [Section], at: Int) {
  require are_linked(before) and is_edited(cut, before, at)
  require are_linked(now) and is_removed(cut, now, at + 1) and stands_alone(now, at + 1)
  require before[at].blocks == cut[at].blocks + now[at + 1].blocks
  claim in_turn(whole_parts(now, at)) == song(before)

  whole = whole_parts(now, at)
  prove every i in 0..before.size {
    i == at or whole[if i < at { i } else { i + 1 }] == part(before, i)
  } by {
    j = if i <= at { i } else { i + 1 }
    prove is_carried(cut[i], now[j], after_removal(written_by(now, j), at + 1))
  }

  joining_keeps_song(whole, parts(before), at)
}

pub proof fn joining_keeps_song(apart: [[Bar]], joined: [[Bar]], at: Int) {
  require 0 <= at < joined.size and apart.size == joined.size + 1
  require joined[at] == apart[at] + apart[at + 1]
  require every i in 0..joined.size {
    i == at or apart[if i < at { i } else { i + 1 }] == joined[i]
  }

  claim in_turn(apart) == in_turn(joined)

  prove apart == joined[..at] + [apart[at], apart[at + 1]] + joined[at + 1..]
}
