// The diagrams that the page uses again. Growing one again would move any station that's beyond the
// edge, and a change to a year or to a name's place mustn't.
import ./design { Design }
import ./rules/diagram { Diagram }

// A design as it was when its diagram had grown.
data Grown { design: Design, diagram: Diagram }

pub type KeptDiagrams {
  latest: Grown? = none,
  // The one that the run of typing began with. A year that's being changed inside its brackets is
  // part of a name for a while, and the map has to come back once the year is whole.
  before_typing: Grown? = none,
}

pub fn KeptDiagrams.new() -> KeptDiagrams { KeptDiagrams {} }

pub fn KeptDiagrams.find(self, design: Design) -> Diagram? {
  if suits(@latest, design) { return @latest?.diagram }
  if suits(@before_typing, design) { @before_typing?.diagram } else { none }
}

// `typed_from` is the design that the run of typing began with, if one is going on.
pub fn KeptDiagrams.keep(edit self, design: Design, diagram: Diagram, typed_from: Design?) {
  previous = replace(edit @latest, Grown { design, diagram })
  if typed_from is some(start) {
    if suits(@before_typing, start) { return }
    @before_typing = if suits(previous, start) { previous } else { none }
  } else {
    @before_typing = none
  }
}

fn suits(grown: Grown?, design: Design) -> Bool {
  grown is some(it) and it.design.has_layout_of(design)
}
