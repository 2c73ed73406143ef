# Reviews

## 2027-01-09, at 6a71d41

Four bugs, none of them in the Jitter or in a proved rule. Each was seen in the built site, in
Chromium at 1280 by 800.

### What I tried

- 120 random tables, with random outlines and settings, and 620 cuts, swaps and answers. The times,
  the visits and the red marks matched a model written from README.md. No animal was in two places,
  and no proposal passed the top speed or went against a ruling. Twelve went out to a study file and
  through a reload, and came back the same.
- The Jitter's edges and odd entries, Zoom out, the map's height on a phone, keys pressed in menus and
  dialogs, and dragging with real mouse events.
- About 30 odd tables: headings, units, quotes, number styles, and one cut short or pasted twice.
- Two tabs, a refused save and full storage. She's told when a save fails, and the earlier work stays.
- About 200,000 points, with 20 to 80 animals, at 0.1 to 25 frames a second.

### Bugs, worst first

**1. A time-lapse of a close herd freezes the page for minutes, at every edit and every visit.**

- Input: this table, at 0.1 frames a second. It's 20 animals on 20 by 20 m, seen every 10 s.

      import random
      random.seed(1)
      print("frame,id,x,y")
      for f in range(10000):
          for a in range(20): print(f"{f},{a},{random.uniform(0,20):.2f},{random.uniform(0,20):.2f}")

- Right: it's within the limits, and README.md says that at this size, with 20 animals, "an edit takes
  about a second".
- Seen: Open froze the page for 95 to 126 s, and listed 383,431 crossings. One cut took 140 s, and its
  notice was gone by then. The study is saved, so opening the page again took 119 s. With 80 animals
  in 2,500 frames, Open took 498 s.
- Herds that walk and stand do it too. With 196,000 points, within about 10 m of the water and at 1 m/s,
  a cut took 7 s for 20 animals seen every 5 s, 18 s for 40, and 149 s for 80 seen every 10 s. For 20
  at 25 frames a second, or 50 at 1, it took 1 to 2 s.

**2. A fragment that's let go over the map is joined to an animal whose lane is out of sight.**

- Input: at 1 frame a second, fragments a0 to a29 are in frames 0 to 19, with x = frame / 2 and y = 10
  times their number. Fragment p is in frames 25 to 34, with x = frame / 2 and y = 290. Scroll the
  lanes down to the pile. Drag p straight up, and let go over the map, 300 px from the window's top.
- Right: nothing changes, since it wasn't dropped on a lane. README.md and the help say "onto a lane".
- Seen: "Joined #p to Hodari. The new step is faster than the top speed." Hodari is 220 m from p, and
  her lane was scrolled out of sight. Nothing showed that it would happen. Letting go over the side
  panel joined p to Animal 26, whose lane was level with the pointer. Undo takes either back.

**3. Beside frames, times headed `time_ms` or `Time [ms]` aren't held to the frame rate.**

- Input: `frame,time_ms,id,x,y`, and the rows `i,1000×i,a,0,0` for i from 0 to 60. Leave the rate at 25.
- Right: it's refused, as it is under `time (ms)`. README.md says that beside frames, milliseconds "are
  held to the rate as seconds are", and an earlier ticket says "No table opens at a rate that changes
  its times by more than the allowance".
- Seen: it opens with no warning, as "over 0:02.4". The times file gives Asha 2.4 s at the water, where
  the table has 60. Seconds headed `Time [s]` or `timestamp` are passed over too.

**4. Ditto marks in a column of notes make rows vanish.**

- Input: this, at 1 frame a second. The same happens with tabs for commas.

      frame,id,x,y,note
      0,a,0,0,drinking
      1,a,1,0,"
      2,a,2,0,"
      3,a,3,0,

- Right: 4 points, or a refusal that names the line. README.md says "No row is dropped silently". Strict
  CSV does read the two marks as one quoted cell, but here that cell holds a whole sighting.
- Seen: "3 points in 1 fragment", with no warning. The paths file has frame 2 as `filled`. A note that
  begins `"big one`, with `horn 12"` three rows later, lost those three rows.

### For the owner to decide

README.md names the first two as deliberate.

- **Should a step far over the Longest gap count, if the table's usual step is long?** A table of two
  sightings an hour apart gives 3,600 s at the water. Mixed rates do it too. Beside an animal that's seen
  every 60 s, one that's seen at 6000, 6001, 6002, 6082 and 6083 s gets 83 s at a Longest gap of 10,
  with nothing unseen or left out.
- **Should proposals allow for the Jitter?** They keep to the top speed alone, so on wobbly video a true
  join or swap over a frame or two may not be listed. On my herd with 8 cm of wobble at 25 frames a
  second, 593 of 600 breaks got a proposal, and none of the 553 clear ones was wrong.
- **Should a heading's unit of length be heeded?** `x (cm)` is read as meters. And `x_m`, as in the page's
  own paths file, is divided by "Units in a meter", which keeps the last table's number. Only the size
  of the ground, in the dialog, shows either.
- **Should an id of -1, N/A or None mean no id?** Some trackers write those for a sighting that they
  couldn't match. Such points are strung into one track, which can become an animal.

A column written wholly like 1,002 is still read as decimals, as the owner has already accepted.

## 2027-01-09, a second review, at 5b85fee

Three more bugs, none of them in a proved rule. Each was seen in the built site, in Chromium at 1280
by 800. The code is as the first review found it, and I didn't try its four bugs again.

### What I tried

- Recordings of other shapes: a herd that mostly stands, sightings in bursts, and a month of them.
- The page's own paths file, pasted back at several stages of the work, and 14 more odd tables.
- 20,000 random clicks, keys, drags and touches, on a desktop and a phone, with keys pressed in the
  middle of a drag. Nothing panicked. At 79 reloads, the study and the times came back the same, and
  no animal was in two places.
- 909 sightings at or near the edges of rings and outlines, from meters to thousands of kilometers
  across. Each was at the water just when exact arithmetic says so.
- Keeping the work: closing the tab straight after opening the largest table, going Back to the page,
  a frozen tab, and the site's data cleared while the page is open. No work was lost.
- Space and a held Enter after an answer, decimal commas in the fields, and a field left half typed.

### Bugs, worst first

**1. If the herd goes on to stand for half an hour, plain joins and muddles in its walk aren't proposed,
and the page says that there are none.**

- Input: this table, at 1 frame a second, with the top speed set to 3. Six animals walk straight, 5 m
  apart, for 30 s, and each is lost twice for one frame. Then they stand, with 2 cm of wobble.

      import random
      random.seed(1); stand = 1800
      print("frame,id,x,y")
      for a in range(6):
          x = 0
          for f in range(30 + stand):
              if f < 30: x += random.uniform(1.0, 1.4)
              if f not in (9, 19):
                  print(f"{f},{a}-{min(f // 10, 2)},{x + random.gauss(0, .02):.2f},{5 * a + random.gauss(0, .02):.2f}")

- Right: 12 joins. Each is a gap of 2 s at 1.1 to 1.4 m/s, on the same heading, with no other animal
  near. SPEC.md says that "the page proposes joins from speed and heading", and with `stand = 600` it
  lists all 12 as Clear.
- Seen: 4 joins, all Long shots. With those taken, 8 fragments are left, and the page says "Nothing in
  the pile fits within the limits below. It may be birds or shadows". All 8 are within her limits. A top
  speed of 1,000 and a Longest gap of 600 list only 5 of the 12.
- Crossings go the same way. Add u and v in frames 0 to 19, with x = 1.2 × frame. Let u's y be
  50.2 - 0.6 × |frame - 10|, and v's be 100 less that, so that they seem to bounce off each other. With
  `stand = 600` that's listed as Muddled. With 1800 the page says "No crossings in doubt".

**2. Downloading the paths crashes the tab, if the sightings come in bursts.**

- Input: this table, at 1 frame a second. It's 10 animals, seen for 5 s in every 15 minutes for two
  weeks, as by a collar or a camera on a timer. Open it, and press Paths under Results.

      import math
      print("time,id,x,y")
      for burst in range(14 * 96):
          for t in range(900 * burst, 900 * burst + 5):
              for a in range(10): print(f"{t},{a},{100 * a + 30 * math.sin(t / 500):.2f},{30 * math.cos(t / 500):.2f}")

- Right: the file, or a message that says why not. It has 67,200 points, a third of the limit, and
  opens in about a second. The paths are the result that SPEC.md asks for.
- Seen: the page froze for 54 s, and then the tab crashed, with no file. Video does it too: 10 animals
  in 5 frames of every 750, at 25 frames a second for a day, crashed it after 61 s. One week of the
  table above is 0.7 MB, and gave a file of 303 MB in 17 s.

**3. A paths file that's pasted back can be refused, or give one animal another's name.**

- Input: on the untouched sample, download the paths, and drop that file in at 5 frames a second.
- Right: it opens, with its 225 fragments. README.md speaks of pasting the file back, an earlier ticket
  says that it "still pastes back", and the file names each pile point's fragment.
- Seen: "There are 5,251 fragments, and the page can take 5,000." After accepting the clear joins it
  opens, but the pile's 34 fragments come back as 3,865 lone points. README.md does say that a point with
  a blank id becomes a fragment of its own, but here it's the page that left them blank.
- Input: open this at 1 frame a second, send Asha to the pile, download the paths, and paste them back.

      frame,id,x,y
      0,a,0,0
      0,b,0,10
      0,c,0,20
      1,a,1,0
      1,b,1,10
      1,c,1,20

- Right: the file's Bahati, at y = 10, is still Bahati, or at least no other animal is.
- Seen: the file's Bahati is now Asha, its Chiku is now Bahati, and Chiku is one point from the pile.
  Nothing says so, and the next files that she downloads have those names.

### For the owner to decide

- **Should Ctrl+Z take back a corner while she's clicking out an outline?** On the sample, I accepted
  the 183 clear joins, clicked four corners and pressed it. The corners stayed, and the joins were
  undone with no notice. Saving the outline then emptied Redo. Answers given by hand would be lost so.
- **Should the paths file fill gaps that are over the Longest gap?** README.md says that it fills up to
  1,000 sightings. In bug 2's table the Longest gap is 10 s, and over 99% of the file's rows are filled.
- **Is 6 s an edit acceptable with a long Longest gap?** On the largest table, forbidding a join took
  0.4 s with a Longest gap of 10, and 5.9 s with 600. A cut took as long. README.md says about a second.
- **Should a ring's numbers be refused with a reason, as the others are?** A radius of 0 or -2 is put
  back with no message, and a center of 99,999,999 becomes 10,000,000.
