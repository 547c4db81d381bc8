// Made-up lives to start from.
import ./design { Design, Ink, Line }
import ./rules/spots { Spots }

pub fn line(name: Str, ink: Ink, stops: Str) -> Line {
  Line { name, ink, stops: stops.replace(", ", "\n") }
}

pub fn blank() -> Design { Design { lines: [line("Homes", :red, "")] } }

pub fn all() -> List<Design> { [maya(), joe(), biscuit()] }

// Whether it's a sample or the blank map, with nothing typed, turned, pinned or moved.
pub fn is_untouched(design: Design) -> Bool {
  ungrown = Design { ..design, spots: Spots(), is_settled: false }
  (ungrown == blank() or all().has(ungrown)) and not design.spots.list().any(spot => spot.is_pinned)
}

pub fn maya() -> Design {
  Design {
    title: "The Maya Underground",
    subtitle: "Forty years of good service on all lines",
    lines: [
      line(
        "Homes",
        :red,
        "Day One, Elm Road, Nan’s Attic, Leeds, The Damp Flat, London, Lisbon, Hackney, Number 42",
      ),
      line(
        "Work",
        :blue,
        "Paper Round, Chip Shop, Leeds, The Damp Flat, London, The Startup, Burnout, Freelance, Own Studio",
      ),
      line(
        "Music",
        :green,
        "Recorder, Elm Road, Choir, The Band, Glastonbury, Met Sam, Karaoke, Lullabies",
      ),
      line(
        "Love",
        :pink,
        "First Crush, The Band, The Damp Flat, London, Met Sam, Lisbon, Hackney, I Do, Baby Ida, Lullabies",
      ),
      line(
        "Adventures",
        :yellow,
        "Brownie Camp, Interrail, Glastonbury, Lost in Peru, Lisbon, Surf School, Marathon",
      ),
    ],
  }
}

pub fn joe() -> Design {
  Design {
    title: "Grandpa Joe Rapid Transit",
    subtitle: "Eighty years, and never once late",
    river: "Memory Creek",
    lines: [
      line(
        "Family",
        :orange,
        "Brooklyn, Coney Island, Met Rosa, City Hall, Queens, The Twins, Grandkids, Florida",
      ),
      line(
        "Work",
        :blue,
        "Shoeshine, Brooklyn, The Navy, Night School, Queens, The Twins, Joe’s Hardware, Gold Watch, Florida",
      ),
      line(
        "Dancing",
        :purple,
        "Two Left Feet, Roseland, Met Rosa, City Hall, Tango Class, New Hip",
      ),
      line(
        "Sunday Circle",
        :green,
        "Queens, Bagels, Crossword, Ball Game, Long Nap, Grandkids, The Twins, Queens",
      ),
    ],
  }
}

pub fn biscuit() -> Design {
  Design {
    title: "Biscuit’s Metro",
    subtitle: "Ten years a very good dog",
    river: "The Big Puddle",
    lines: [
      line("Walkies", :lime, "Front Door, Lamp Post, The Park, Squirrel!, Mud, Bath, Front Door"),
      line("Snacks", :orange, "The Bin, Kitchen, Sofa, Front Door, Lamp Post, Butcher’s"),
      line("Naps", :sky, "Sunbeam, Kitchen, Sofa, Laundry, Your Bed"),
    ],
  }
}
