// Why a call was refused. A call that's refused changes nothing. C knows each reason by its
// position, so a new one goes at the end.
pub table Problem | message: Str {
  no_such_section | "the chart has no such section"
  no_such_bar     | "the chart has no such bar"
  inside_repeat   | "that would cut through a repeat"
  no_such_pass    | "the repeat has no such pass"
  no_repeat       | "that bar isn't in a repeat"
  nested_repeat   | "a repeat can't hold another repeat"
  too_few_passes  | "a repeat needs at least two passes"
  ending_in_use   | "that would drop the only passes that play an ending"
  not_repeated    | "those bars don't repeat in that way"
  empty_bar       | "a bar needs a chord or a rest"
  bad_tempo       | "a tempo has to be at least one beat per minute"
  too_long        | "the running time is too long to count"
  too_many_bars   | "a song can't have more than 10,000 played bars"
  is_recall       | "that section is a recall, and has no written bars of its own"
  has_recalls     | "that section is the source of a recall"
  not_recall      | "that section isn't a recall"
  own_source      | "a section can't recall itself"
  not_the_same    | "a recall of that source can't play the same bars"
  drops_back      | "that source goes back to its own key, so write the recall out first"
  changes_key     | "that would change the key of some bars"
}

// Returns a sentence to show for a problem.
export fn Problem.describe(self) -> Text {
  claim never panics

  @message
}
