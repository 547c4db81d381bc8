// Years, as they're typed and shown.
import test_tabs { BrowserTab, css, wait }
import ../testing/acting { stops_field, type_stops }
import ../testing/opening { open_homes, open_studio }
import ../testing/reading { expect_drawn, expect_name_at, name_middle, number_of, years_under }

with test_tabs

// Each entry's name, and then its years if it has any.
fn indexed(tab: BrowserTab) -> List<Text> { tab.texts(css(".index .stop, .index .stop + .years")) }

test "a year is under its name on the map, after it in the index, and not in the key" {
  tab = open_homes("Leeds (1985), York (1998-2003), Bath")
  expect tab.has_text(css(".editor"), "To add a year, put it in brackets after the name")
  expect_drawn(tab, ["Leeds, York, Bath"])
  expect years_under(tab, "Leeds") == ["1985"] and years_under(tab, "York") == ["1998–2003"]
  expect years_under(tab, "Bath") == []
  expect indexed(tab) == ["Bath", "Leeds", "1985", "York", "1998–2003"]
  tab.click("Poster")
  expect tab.texts(css(".index-row text:first-child")) == ["Bath", "Leeds 1985", "York 1998–2003"]
  expect tab.texts(css(".key-row text")) == ["Homes", "Leeds to Bath"]
}

test "spaces and dashes make no difference to a year, and nothing warns of their order" {
  tab = open_homes("Hull( 2001 — 2004 ), Ely (2010), Rye (1990–1980)")
  expect ["Hull", "Ely", "Rye"].flat_map(name => years_under(tab, name))
    == ["2001–2004", "2010", "1990–1980"]
  expect indexed(tab) == ["Ely", "2010", "Hull", "2001–2004", "Rye", "1990–1980"]
  expect tab.count(css("[role=status], [role=alert], .unclear")) == 0
}

test "anything else in brackets is part of the name" {
  stops = "Flat (2), Paris (Texas), (1999), Summer (1999) Tour, Oslo (19999), Class of 1999"
  tab = open_homes(stops)
  expect_drawn(tab, [stops])
  expect tab.count(css(".years")) == 0
  type_stops(tab, "{stops}, Paris (Texas) Diner (2005)")
  expect_drawn(tab, ["{stops}, Paris (Texas) Diner"])
  expect years_under(tab, "Paris (Texas) Diner") == ["2005"]
  expect tab.texts(css(".index li:has(.years) :is(.stop, .years)"))
    == ["Paris (Texas) Diner", "2005"]
}

test "a row that ends in the start of a year is the stop of its name, with no year yet" {
  tab = open_homes("Leeds (, York (19, Hull (1998-20, Flat (2), Paris (Tex, Oslo (19999, (20")
  expect_drawn(tab, ["Leeds, York, Hull, Flat (2), Paris (Tex, Oslo (19999, (20"])
  expect tab.count(css(".years")) == 0
}

test "a name with several years is one station that has them all, in its name's place in the index" {
  tab = open_homes("Ely (2010), Ely (1990), Ely & Soham, Rye")
  tab.click("Add a line")
  type_stops(tab, "Rye (1970), ELY (2010), Hull, Ely (1980-1981)")
  expect_drawn(tab, ["Ely, Ely & Soham, Rye", "Rye, Ely, Hull, Ely"])
  expect indexed(tab) == ["Ely", "2010, 1990, 1980–1981", "Ely & Soham", "Hull", "Rye", "1970"]
  expect years_under(tab, "Ely") == ["2010", "1990", "1980–1981"]

  // It's an interchange, so its name is bold.
  (name, years) = ("[aria-label=Ely] .name", "[aria-label=Ely] .years")
  expect [name, years].map(it => number_of(tab, it, "font-weight")) == [700.0, 400.0]
  expect number_of(tab, years, "font-size") < number_of(tab, name, "font-size")
}

test "a stop that's picked from another line is that very station, and gains no year" {
  tab = open_homes("Leeds (1985), Class (1999) (2005)")
  tab.click("Add a line")
  for query in ["lee", "cla"] {
    tab.type("Add a stop from another line", query)
    tab.press("enter")
  }

  wait(1s)
  expect tab.value(stops_field) == "Leeds\nClass (1999) (2005)"
  expect indexed(tab) == ["Class (1999)", "2005", "Leeds", "1985"]
}

test "the search for another line's stop says when there's none, and drops a year" {
  tab = open_studio()
  tab.click("Edit Music")
  tab.type("Add a stop from another line", "Narnia")
  expect tab.is_visible("No other line stops there.")
  tab.type("Add a stop from another line", "Leeds (1999)")
  tab.press("enter")
  wait(1s)
  expect tab.value(stops_field).ends_with("\nLullabies\nLeeds") and tab.is_visible("30 stations")
  expect years_under(tab, "Leeds") == [] and tab.count(css(".years")) == 0
}

test "a stop whose name looks like it has a year, or an open one, can be picked too" {
  tab = open_homes("Flat (1), Flat (2), Class (1999) (20, York (19 (2005), Ely ((")
  tab.click("Add a line")
  for query in ["Flat (2", "cla", "yor", "ely"] {
    tab.type("Add a stop from another line", query)
    tab.press("enter")
  }

  wait(1s)
  expect tab.value(stops_field) == "Flat (2)\nClass (1999) (\nYork (19 (2005)\nEly ( ("
  expect tab.texts(css(".index .interchange")) == ["Class (1999)", "Ely (", "Flat (2)", "York (19"]
}

test "dragging a year moves its name too and pins nothing, and Delete puts both back" {
  set_time_limit(120s)
  tab = open_homes("Leeds (1985), York (1998-2003), Bath")
  home = name_middle(tab, "Leeds")
  (x, y) = (800.0 * home.0, number_of(tab, "[aria-label=Leeds] .years tspan", "y") - 40.0)
  tab.point_at(css("#map"), x, y)
  tab.pointer_down()
  tab.point_at(css("#map"), x, y + 800.0)
  tab.pointer_up()
  wait(1s)
  expect_name_at(tab, "Leeds", (home.0, home.1 + 1.0))
  expect years_under(tab, "Leeds") == ["1985"] and tab.count(css(".pin")) == 0
  tab.press_in("Leeds", "delete")
  wait(1s)
  expect name_middle(tab, "Leeds") == home and years_under(tab, "Leeds") == ["1985"]
}

test "in the poster's index, several years go under their name, and no entry runs into another" {
  set_time_limit(120s)
  stays = List.filled_by(7, i => "Hull ({1990 + i}-2000)").join(", ")
  tab = open_homes("Ash, Bath (1985), Ely (1970), Ely (1971), {stays}, Rye, Tring, Wells, York")
  tab.click("Poster")
  expect tab.texts(css(".index-row .years")) == [
    "1985",
    "1970, 1971",
    "1990–2000, 1991–2000, 1992–2000",
    "1993–2000, 1994–2000, 1995–2000",
    "1996–2000",
  ]
  (sheet, entries) =
    (tab.bounding_box(css("#poster > rect:first-child")), tab.bounding_boxes(css(".index-row")))
  for entry in entries {
    expect entries.count(other => other.overlaps(entry)) == 1
    expect entry.x + entry.width < sheet.x + sheet.width
      and entry.y + entry.height < sheet.y + sheet.height
  }
}
