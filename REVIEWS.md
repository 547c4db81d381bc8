# Reviews

## 2027-01-08, of f12641e

I drove the built page in Chromium with real keys, mouse and touch. Places are in blocks, across and then down.

- 83 generated maps each got 14 random steps: years, new and retyped stops, pins, moved names, dials, Undo, reloads and links. No year that was typed in one go moved anything, every year was at its stop, and links and reloads drew the same map. At the end, each drawn line met just its own stops, in order.
- I tried odd names and brackets, right-to-left text, both downloads, a print, two tabs, a link cut short, a zoomed map, a phone's screen, and replacing a map and getting it back.
- Older maps were made in a build of 0ee9a41, the last before years.
- The slowest of the large maps took 16 seconds (30 lines over 80 stations). 261 stations took 12. Nothing panicked.

### Bugs, worst first

**1. A slip while typing an interchange's year rearranges the map.**

- Input: open The Maya Underground. On Music, type a space and `(2007` after Glastonbury. Press Enter by mistake, then Backspace, then `)`. Only a year has been added.
- Right answer: nothing has moved. The ticket says that once a year is added, "the stations, track and pins are where they were". They are if it's typed without the slip.
- What it did: 13 of the 30 stations moved, with their track and without a warning. Brownie Camp went from 0, -4 to 5, 2, and Number 42 from 5, 1 to 7, 0.
- 13 also move after a reload before the `)`, or after giving Recorder a year before it. So they do if you pause after `(20`, type `07)`, click Undo and type `08)`. With another row's year typed before the `)`, stations moved for 7 of the sample's 23 rows that are interchanges.
- README.md admits that "stations near that interchange may move". But the ticket makes no exception, and these are much of the map.

**2. An older saved map can open with an unrelated station thrown to the far side.**

- Input: in the older build, open The Maya Underground. Pin Burnout, select its whole row on Work and delete it, and type `Burnout (2025)` as Work's last stop. Work now ends in a straight line: Freelance at 0, 2, Own Studio at 0, 3, and Burnout (2025), unpinned, at 0, 4. Reload in today's build.
- Right answer: the map opens as it was saved, as its link does. If Burnout is meant to take the pin that was waiting, Freelance should step aside, as it does when the same keys are typed today (to 1, 4).
- What it did: Burnout is pinned at 0, 2, and Freelance is at 6, 2, beyond every other station. Work makes a long loop out to it and back, and 17 bends become 25. Nothing is said, and Undo is disabled.
- A smaller input: put this in local storage under `design`, where a block is 2. The older build draws the five stops in a row, in order. Today's swaps Bath and York, so the line doubles back.

      {"lines":[{"name":"Homes","ink":"red","stops":"Leeds\nBath\nHull\nEly\nYork (1998)"}],"is_settled":true,"spots":[{"key":"york","point":{"x":2,"y":0},"is_pinned":true},{"key":"leeds","point":{"x":0,"y":0}},{"key":"bath","point":{"x":2,"y":0}},{"key":"hull","point":{"x":4,"y":0}},{"key":"ely","point":{"x":6,"y":0}},{"key":"york (1998)","point":{"x":8,"y":0}}]}

### For the owner to decide

These look deliberate, but each could cost someone their work or mislead them.

- **Should a name that's cut without its year keep its pin?** Homes is Leeds, York (1998), Bath, with York pinned and its name moved. Cut the word York, paste it as the last row, and then cut and paste the year after it. York has lost its pin and its name's place, which passed to a stop called (1998). Without a year, both wait for York.
- **Should a year that's typed in "Add a stop from another line" be kept?** Type Leeds (1999) there on Music, and press Enter. Leeds is added, and the year is dropped without a word.
- **Should a new year be allowed to hide its own marker?** A moved name stays put, so if it's just above its marker, a year lands on the marker. The name is listed as not clear, but dragging the marker by its middle now drags the name.
- **Should the poster's index wrap a long entry?** It shrinks the entry to fit, and a year counts toward its length. Moscow Commonwealth Museum (1980-1990) is about half the size of its neighbors, and a name of 58 letters with a span is too small to read.
- **Should other brackets and dashes count?** Full-width brackets, as in 東京（2002）, are part of the name. So is a span with a non-breaking hyphen or a minus sign, though it looks just like one that works.

## 2027-01-08, a second review, of 88e756e

The code is as it was for the review above, so its two bugs are still open. I drove the built page in Chromium, and looked where it hadn't.

- I printed posters to PDF on Letter, A4 and A3, both ways round, and looked at several in Chromium's viewer. I had no printer and no other viewer.
- On 60 generated maps, each index entry gave the zone and square that its station was drawn in, no station was in the river, and no name ran off the sheet. Dropping one station on another, then Undo and Redo, worked.
- I tried every notch of each dial on the three samples, typing a whole map from blank, pinching, dark mode and high contrast, a Japanese input method, Ctrl+Z in and out of the boxes, and stops called `__proto__` and `42`.
- No work was lost by Back to a cached page, a frozen tab, or a reload while the map grew. Full storage gives a warning. Nothing panicked.

### Bugs, worst first

**1. The printed poster has no marker for most of its stations.**

- Input: open The Maya Underground and its poster, print it to a PDF, and open that in Chromium.
- Right answer: 30 markers, as in the preview and the PNG. The print is the present, and its markers are what show where each line stops.
- What it did: 22 of the 30 are missing, at any zoom, with or without backgrounds. Every round marker is gone, and only the eight oblong ones are left. Burnout and Freelance are words beside bare track, and the interchange Elm Road looks like two lines that merely cross. Nothing warns of it.
- A smaller input: Homes is Leeds, York, Bath, with York's name dragged below the line. It prints as one red stroke with no stations, and York's leader runs on into the track, against the ticket's case 8.
- The PDF does have a path for each marker, so another viewer may show them.

**2. A pinch to zoom moves and pins a station.**

- Input: open The Maya Underground on a touch screen of 390 by 844 (mine was emulated). Put one finger on bare paper below Leeds, then another on London, and spread them.
- Right answer: the map zooms and nothing in it changes, as happens when both fingers land on bare paper. The names are too small to read there without zooming.
- What it did: it didn't zoom. London went from 0, 0 to 2, -1 and was pinned, five other stations moved, and 17 bends became 25. With that finger on London's name, the name was moved over two blocks. The change is saved, though Undo is offered. Stations and names take up 12% of the area that the stations span, so about one pinch in five would land on one.

**3. A sample that's been rearranged is replaced without asking.**

- Input: open The Maya Underground. Drag Choir, Marathon and Own Studio each a block right and a block down, and click Unpin 3 stations. Six stations are now in new places, and stay there after a reload. Choose New map and Start from scratch, or open a link to another map.
- Right answer: it asks first. README.md says that both "ask before they replace one that you've changed".
- What it did: the map was replaced with no question. After a reload, Undo is disabled and the arrangement is gone.

**4. The print can have a blank second sheet.**

- Input: print any of the three samples' posters in landscape, on Letter or A4.
- Right answer: one sheet, as in portrait.
- What it did: the whole poster is on the first sheet, and a blank one follows. A tall poster of 103 stations also took two sheets of Letter in portrait.

### For the owner to decide

- **Should Alt and an arrow move a station?** Picking a stop in the index puts the focus on its station. Alt+Left, the browser's key for Back, then moves it a block and pins it. For Day One, two other stations moved too.
- **Should Ctrl+Z in a list of stops bring the layout back?** Select all of Maya's Homes, delete it, wait, and press Ctrl+Z. The text comes back, but four stations are in new places.
- **Should a title or name that's read from the right be set that way?** On the poster, the ! of הרכבת של סבתא! and the ? of מה קרה? are at the right, where those words begin.
- **Should the colors show in high contrast?** Only the chosen color's button can be seen, and the other eleven are black on black.
