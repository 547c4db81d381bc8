test correction {
  "A\nB\nC", "A\nBig  Top\nC" => Correction { row: 1, from: "b", to: "big top" }
  "A\nB", "A\n"               => Correction { row: 1, from: "b", to: "" }
  "", "A"                     => Correction { row: 0, from: "", to: "a" }
  "A\nB", "A\nB"              => none
  "A\nB\nC", "X\nB\nY"        => none
  "A\nB", "A\nX\n"            => none
  "A\nB", "X"                 => none
}

test removes_row {
  "A\nL\nLondon", "A\nLondon", 1 => true
  "A\nB\nC", "", 1               => true
  "A\nB\nC", "A\nB", 2           => true
  "A\nA\nB", "A\nB", 0           => true
  "A\nB\nC", "B\nC", 1           => false
  "A\nB\nC", "A\nB", 1           => false
  "A\nB\nC", "A\nBC", 1          => false
  "A\nB\nC", "AB\nC", 1          => false
  "A\nBC", "A\nB\nC", 1          => false
}
