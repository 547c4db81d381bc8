fn parts(row: Str) -> (Text, Text?) { (Dated(row).name.trim(), Dated(row).year) }

test parts {
  "Leeds (1985)"                    => ("Leeds", "1985")
  "York (1998-2003)"                => ("York", "1998–2003")
  "Hull( 2001 — 2004 )"             => ("Hull", "2001–2004")
  "Rye (1990–1980)"                 => ("Rye", "1990–1980")
  "Rome (0044‐0044) \r"             => ("Rome", "0044–0044")
  "Ely\t(\u{a0}20 10\u{200b})\u{1}" => ("Ely", "2010")
  "Paris (Texas) Diner (2005)"      => ("Paris (Texas) Diner", "2005")
  "Class (1999) (2005)"             => ("Class (1999)", "2005")
  "(1999) (2005)"                   => ("(1999)", "2005")
  "Leeds ("                         => ("Leeds", none)
  "York ( 19 "                      => ("York", none)
  "A (1999"                         => ("A", none)
  "Hull (1998—"                     => ("Hull", none)
  "Hull (1998-2003"                 => ("Hull", none)
  "Class (1999) (2"                 => ("Class (1999)", none)
  "York (19 (2005)"                 => ("York (19", "2005")
}

test "anything else in brackets is part of the name, and so is a year with no name" {
  rows: List<Text> = [
    "Flat (2)",
    "Paris (Texas)",
    "(1999)",
    " \u{200b} (1999)",
    "Summer (1999) Tour",
    "Oslo (19999)",
    "Class of 1999",
    "A (199)",
    "A ()",
    "A 1999)",
    "A [1999]",
    "A ((1999))",
    "A (1999).",
    "A (1999-)",
    "A (-1999)",
    "A (1999-03)",
    "A (1999--2003)",
    "A (1999/2003)",
    "A (1999 2003)",
    "A (199912003)",
    "A (199-92003)",
    "A (1999-2003-2005)",
    "A (+199)",
    "",
    "(",
    "(20",
    " (1999",
    "Paris (Tex",
    "Oslo (19999",
    "A (-",
    "A (199-",
    "A (1999--",
    "A (1999-20031",
    "A (1999-2003-",
  ]
  for row in rows { expect Dated(row) == Dated { name: row, year: none } }
}

type Digits = Int where 0 <= it <= 9999

test "any name can be given any year, or any span, with any dash" (
  name: Text,
  from: Digits,
  to: Digits,
) {
  if looks_blank(name) { return }
  (first, last, gap) = (from.zero_pad(4), to.zero_pad(4), each("", "  "))
  expect Dated("{name}({gap}{first}{gap}){gap}") == Dated { name, year: first }
  for dash in "-‐–—".chars {
    expect Dated("{name}({first}{gap}{dash}{gap}{last})") == Dated { name, year: "{first}–{last}" }
  }
}
