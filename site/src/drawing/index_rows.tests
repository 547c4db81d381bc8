import ../rules/network { Stop }

// There's room for ten of these letters, or for a span and a space.
fn set_out(name: Str, year: Str?) -> Text {
  wrap_entry(name, year, false, 890)
    .map(row => "{row.name}[{row.year}]".replace("[]", ""))
    .join("/")
}

test set_out {
  "aaaaaaa \u{301}aaaa", none   => "aaaaaaa/\u{301}aaaa"
  "aaaaaaaaaa", none            => "aaaaaaaaaa"
  "aaaaaaaaaa aaaaaaaaaa", none => "aaaaaaaaaa/aaaaaaaaaa"
  "aa aa aaaaaa a", none        => "aa aa/aaaaaa a"
  "a aaaaaaaaaaaa a", none      => "a/aaaaaaaaaa/aa a"
  "aaa-aaa-aaaaaa", none        => "aaa-aaa-/aaaaaa"
  "aaa‐aaaaaaaa", none          => "aaa‐/aaaaaaaa"
  "aaa–aaaaaaaa", none          => "aaa–/aaaaaaaa"
  "aaa—aaaaaaaa", none          => "aaa—/aaaaaaaa"
  "aaaa aaa-aaa", none          => "aaaa/aaa-aaa"
  "aaaaaaaaaaá", none           => "aaaaaaaaaa/á"
  "aaaa", "1985"                => "aaaa[ 1985]"
  "aaaa", "1980–1990"           => "aaaa/[1980–1990]"
  "aaaaaaaaaaaa", "1985"        => "aaaaaaaaaa/aa[ 1985]"
}

test "a row is as wide as its words, and no word that would fit on a row is broken" (
  words: List<Text>,
  is_bold: Bool,
) {
  name = Stop.named("A {words.join(" ")}").name
  room = each(1140, 1910)
  rows = wrap_entry(name, "1980–1990", is_bold, room)
  expect rows.map(row => row.name).join("").replace(" ", "") == name.replace(" ", "")
  expect rows.map(row => row.year).join("").trim() == "1980–1990"
  for row in rows {
    width = drawn_width(row.name + row.year, font_size, is_bold)
    expect (row.width - min(room, width)).abs() <= row.name.size + 2
  }

  for word in name.split(' ') {
    if drawn_width(word, font_size, is_bold) <= room {
      expect rows.any(row => row.name.contains(word))
    }
  }
}
