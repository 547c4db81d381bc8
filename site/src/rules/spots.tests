fn pinned(key: Str, x: Int, y: Int) -> Spot { Spot { key, point: Point(x, y), is_pinned: true } }

test "spots are saved as a plain list" {
  saved = `[{"key":"a","point":{"x":2,"y":-4},"is_pinned":true},`
    + `{"key":"b","point":{"x":0,"y":0},"is_pinned":false}]`
  spots = json.decode<Spots>(saved)
  expect spots.list() == [pinned("a", 2, -4), Spot { key: "b", point: Point(0, 0) }]
  expect json.encode(spots) == saved
}

test "a saved pin comes loose if it's between sites, or on an earlier pin" {
  saved = json.encode([pinned("a", 2, 2), pinned("b", 2, 2), pinned("c", 1, 0), pinned("d", 0, 0)])
  spots = json.decode<Spots>(saved)
  expect ["a", "b", "c", "d"].map(key => spots.pin_of(key))
    == [some(Point(2, 2)), none, none, some(Point(0, 0))]
  expect spots.list().size == 4
}
