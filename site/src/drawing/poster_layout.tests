import ../design { Design }
import ../samples

// The first dot, the step to the next and the last dot, for a stop on this many lines.
fn dots_for(line_count: Size) -> (Int, Int, Int) {
  chart = Chart(Design { lines: List.filled(line_count, samples.line("", :red, "Ely")) })
  dots = EntryLayout(chart.stations[0]).dots
  (dots[0], dots[1] - dots[0], dots[line_count - 1])
}

test dots_for {
  2  => (1900, 110, 2010)
  8  => (1240, 110, 2010)
  9  => (1240, 97, 2016)
  20 => (1240, 44, 2076)
}
