test changed_row {
  "A\nB\nC", "A\nBig  Top\nC" => 1
  "A\nB", "A\n"               => 1
  "", "A"                     => 0
  "A\nB", "A\nB"              => none
  "A\nB\nC", "X\nB\nY"        => none
  "A\nB", "A\nX\n"            => none
  "A\nB", "X"                 => none
}

test correction {
  "A\nB\nC", "A\nBig  Top\nC" => Correction { from: "b", to: "big top" }
  "A\nB", "A\nX\n"            => Correction { from: "b", to: "x" }
  "A\nB", "A\nX\nY"           => none
  "A\nB", "A\nX\nB"           => none
  "A\nB", "A\n"               => none
  "", "A"                     => none
  "A\nB", "A\nB"              => none
  "A\nB\nC", "X\nB\nY"        => none
  "A\nB", "X"                 => none
}

test restores_name {
  "A\nHull", "A\nElyHull", "A\nEly\nHull", 1 => true
  "A\nHull", "A\nEly", "A\nE\nly", 1         => false
  "A\nHull", "A\nEly", "A\nEly\nHull", 1     => false
}

test removes_row {
  "A\nL\nLondon", "A\nLondon", 1 => true
  "A\nB\nC", "", 1               => true
  "A\nB\nC", "A\nB", 2           => true
  "A\nA\nB", "A\nB", 0           => true
  "A\nB\nC", "B\nC", 1           => false
  "A\nB\nC", "A\nB", 1           => false
  "A\nB\nC", "A\nBC", 1          => false
  "A\nB\nC", "AB\nC", 1          => false
  "A\nBC", "A\nB\nC", 1          => false
}

test "a selection has a whole name just if it reaches from the start of one to its end" {
  text = "Ely\n\n  St Ives\u{200b} \nA"
  names = [(0, 3), (7, 14), (19, 20)]
  edges = List.filled_by(text.size + 1, at => at).filter(at => at is not 15 | 16)
  for from in edges {
    for to in edges.filter(at => at >= from) {
      expect has_whole_name(text, from, to) == names.any(name => from <= name.0 and name.1 <= to)
    }
  }
}

test has_whole_name {
  "York (1998)", 0, 4  => true
  "York (1998)", 1, 11 => false
  "York (1998)", 4, 11 => false
}
