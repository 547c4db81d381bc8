import ./samples

fn homes(stops: Str) -> Design { Design { lines: [samples.line("Homes", :red, stops)] } }

test "the latest diagram suits its own design, whatever the years, and no other" {
  var kept = KeptDiagrams()
  design = homes("Leeds, York")
  expect kept.find(design) is none
  kept.keep(design, design.grow(), none)
  expect kept.find(homes("Leeds, York (1998)")) == design.grow()
  expect kept.find(homes("Leeds, Bath")) is none
}

test "the diagram that a run of typing began with is kept until that run ends" {
  var kept = KeptDiagrams()
  start = homes("Leeds, York (1998)")
  kept.keep(start, start.grow(), none)
  [first, second, third] =
    ["(199)", "(19)", "(1)"].map(it => homes("Leeds, York {it}")) else panic("there are three")
  for design in [first, second] { kept.keep(design, design.grow(), start) }

  expect kept.find(start) == start.grow() and kept.find(first) is none

  next_run = each(none, some(second))
  kept.keep(third, third.grow(), next_run)
  expect kept.find(start) is none and (kept.find(second) is none) == (next_run is none)
}
