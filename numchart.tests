import ./notation { bars }

fn at(section: Int, bar: Int) -> Place { Place { section, bar } }

// Makes a chart with a section for each text.
fn chart_of(sections: [Str]) -> Chart {
  var chart = Chart.new()
  for text in sections { chart.add_bars(at(chart.add_section(text), 0), bars(text)) }
  chart
}

// Lists the first chord of each played bar, in a song that begins in G.
fn Chart.in_g(self) -> Text {
  @names(Key { letter: :g }).map(bar => bar.slots[0].chord?.text else "N.C.").join(" ")
}

test "an empty chart plays nothing" {
  chart = Chart.new()
  expect chart.played().is_empty() and chart.running_time(120) == 0s
}

test "bars can be added at the start, middle or end of a section" {
  var chart = chart_of(["1 5", "6m"])
  chart.add_bars(at(0, 2), bars("1"))
  chart.add_bars(at(0, 1), bars("2m 4"))
  chart.add_bars(at(1, 0), bars("3m"))
  expect chart.played() == bars("1 2m 4 5 1 3m 6m")
  expect chart.running_time(120) == 14s
}

test "bars can't be added where the chart doesn't reach" {
  var chart = chart_of(["1 5"])
  expect chart.add_bars(at(each(-1, 1), 0), bars("4")) fails :no_such_section
  expect chart.add_bars(at(0, each(Int.min_value(), -1, 3)), bars("4")) fails :no_such_bar
}

test "a key change lasts into later sections" {
  expect chart_of(["1 by2:5", "", "1 4"]).in_g() == "G E A D"
}

test "a running time needs a tempo, and has to fit in a Duration" {
  var chart = chart_of(["1"])
  expect chart.running_time(each(Int.min_value(), -1, 0)) fails :bad_tempo

  longest = Bar { slots: [bar.Slot { chord: none, beats: u32.max_value() }] }
  chart.add_bars(at(0, 0), List.filled(5, longest))
  expect chart.running_time(1) fails :too_long
}
