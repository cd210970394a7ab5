// Makes charts for tests, and shows what they hold, in the notation of notation.tests.

import ./fold { Shape }
import ./notation { bars, one_bar }
import ./numchart { Chart, Passage, Place }
import ./pitch { Key }

pub fn at(section: Int, bar: Int) -> Place { Place { section, bar } }

// Makes a chart with a section for each text, and names them A, B, C and so on. A text such as
// "(2)" is a recall of that section, and "by2:(2)" is one with a key change.
pub fn chart_of(sections: [Str]) -> Chart {
  var chart = Chart.new()
  for number, text in sections {
    name = "ABCDEFGH"[number..number + 1]
    (prefix, rest) = text.cut('(')
    if rest is some(source) {
      added = chart.add_recall(name, source.trim_suffix(")").to_int() else panic("not a position"))
      chart.set_recall_key(added, one_bar("{prefix}1").key_change)
    } else {
      chart.add_bars(at(chart.add_section(name), 0), bars(text))
    }
  }

  chart
}

// Returns the chart "6m |: 1 4 [0,1] 5 [2] 2m 5 :|x3 1".
pub fn with_endings() -> Chart {
  var chart = chart_of(["6m 1 4 1"])
  chart.add_repeat(at(0, 1), 2, 3)
  chart.set_ending(at(0, 1), [2], bars("2m 5"))
  chart.set_ending(at(0, 1), [1, 0], bars("5"))
  chart
}

// Lists the first chord of each played bar, in a song that begins in G.
pub fn in_g(chart: Chart) -> Text {
  chart.names(Key { letter: :g }).map(bar => bar.slots[0].chord?.text else "N.C.").join(" ")
}

// Shows each section as it's written, with " / " between them.
pub fn page(chart: Chart) -> Text {
  chart.layout().map(section => notation.section_text(section)).join(" / ")
}

pub fn titles(chart: Chart) -> Text { chart.layout().map(section => section.name).join(" ") }

// Returns a passage in the first section.
pub fn passage(first: Int, count: Int, body: Int, endings: [Int]) -> Passage {
  Passage { first: at(0, first), count, shape: Shape { body, endings } }
}

// Lists each section that could be a recall, with its source and the bars that it would save.
pub fn listed(chart: Chart) -> List<(Int, Int, Int)> {
  chart.recallable().map(found => (Int(found.section), Int(found.source), Int(found.saved)))
}
