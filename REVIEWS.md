# Reviews

## 2027-01-08, of f12641e

I drove the built page in Chromium with real keys, mouse and touch. Places are in blocks, across and then down.

- 83 generated maps each got 14 random steps: years, new and retyped stops, pins, moved names, dials, Undo, reloads and links. No year that was typed in one go moved anything, every year was at its stop, and links and reloads drew the same map. At the end, each drawn line met just its own stops, in order.
- I tried odd names and brackets, right-to-left text, both downloads, a print, two tabs, a link cut short, a zoomed map, a phone's screen, and replacing a map and getting it back.
- Older maps were made in a build of 0ee9a41, the last before years.
- The slowest of the large maps took 16 seconds (30 lines over 80 stations). 261 stations took 12. Nothing panicked.

### Bugs, worst first

**1. A slip while typing an interchange's year rearranges the map.**

- Input: open The Maya Underground. On Music, type a space and `(2007` after Glastonbury. Press Enter by mistake, then Backspace, then `)`. Only a year has been added.
- Right answer: nothing has moved. The ticket says that once a year is added, "the stations, track and pins are where they were". They are if it's typed without the slip.
- What it did: 13 of the 30 stations moved, with their track and without a warning. Brownie Camp went from 0, -4 to 5, 2, and Number 42 from 5, 1 to 7, 0.
- 13 also move after a reload before the `)`, or after giving Recorder a year before it. So they do if you pause after `(20`, type `07)`, click Undo and type `08)`. With another row's year typed before the `)`, stations moved for 7 of the sample's 23 rows that are interchanges.
- README.md admits that "stations near that interchange may move". But the ticket makes no exception, and these are much of the map.

**2. An older saved map can open with an unrelated station thrown to the far side.**

- Input: in the older build, open The Maya Underground. Pin Burnout, select its whole row on Work and delete it, and type `Burnout (2025)` as Work's last stop. Work now ends in a straight line: Freelance at 0, 2, Own Studio at 0, 3, and Burnout (2025), unpinned, at 0, 4. Reload in today's build.
- Right answer: the map opens as it was saved, as its link does. If Burnout is meant to take the pin that was waiting, Freelance should step aside, as it does when the same keys are typed today (to 1, 4).
- What it did: Burnout is pinned at 0, 2, and Freelance is at 6, 2, beyond every other station. Work makes a long loop out to it and back, and 17 bends become 25. Nothing is said, and Undo is disabled.
- A smaller input: put this in local storage under `design`, where a block is 2. The older build draws the five stops in a row, in order. Today's swaps Bath and York, so the line doubles back.

      {"lines":[{"name":"Homes","ink":"red","stops":"Leeds\nBath\nHull\nEly\nYork (1998)"}],"is_settled":true,"spots":[{"key":"york","point":{"x":2,"y":0},"is_pinned":true},{"key":"leeds","point":{"x":0,"y":0}},{"key":"bath","point":{"x":2,"y":0}},{"key":"hull","point":{"x":4,"y":0}},{"key":"ely","point":{"x":6,"y":0}},{"key":"york (1998)","point":{"x":8,"y":0}}]}

### For the owner to decide

These look deliberate, but each could cost someone their work or mislead them.

- **Should a name that's cut without its year keep its pin?** Homes is Leeds, York (1998), Bath, with York pinned and its name moved. Cut the word York, paste it as the last row, and then cut and paste the year after it. York has lost its pin and its name's place, which passed to a stop called (1998). Without a year, both wait for York.
- **Should a year that's typed in "Add a stop from another line" be kept?** Type Leeds (1999) there on Music, and press Enter. Leeds is added, and the year is dropped without a word.
- **Should a new year be allowed to hide its own marker?** A moved name stays put, so if it's just above its marker, a year lands on the marker. The name is listed as not clear, but dragging the marker by its middle now drags the name.
- **Should the poster's index wrap a long entry?** It shrinks the entry to fit, and a year counts toward its length. Moscow Commonwealth Museum (1980-1990) is about half the size of its neighbors, and a name of 58 letters with a span is too small to read.
- **Should other brackets and dashes count?** Full-width brackets, as in 東京（2002）, are part of the name. So is a span with a non-breaking hyphen or a minus sign, though it looks just like one that works.
