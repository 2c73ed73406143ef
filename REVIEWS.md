# Reviews

## 2027-01-09, at 6a71d41

Four bugs, none of them in the Jitter or in a proved rule. Each was seen in the built site, in
Chromium at 1280 by 800.

### What I tried

- 120 random tables, with random outlines and settings, and 620 cuts, swaps and answers. The times,
  the visits and the red marks matched a model written from README.md. No animal was in two places,
  and no proposal passed the top speed or went against a ruling. Twelve went out to a study file and
  through a reload, and came back the same.
- The Jitter's edges and odd entries, Zoom out, the map's height on a phone, keys pressed in menus and
  dialogs, and dragging with real mouse events.
- About 30 odd tables: headings, units, quotes, number styles, and one cut short or pasted twice.
- Two tabs, a refused save and full storage. She's told when a save fails, and the earlier work stays.
- About 200,000 points, with 20 to 80 animals, at 0.1 to 25 frames a second.

### Bugs, worst first

**1. A time-lapse of a close herd freezes the page for minutes, at every edit and every visit.**

- Input: this table, at 0.1 frames a second. It's 20 animals on 20 by 20 m, seen every 10 s.

      import random
      random.seed(1)
      print("frame,id,x,y")
      for f in range(10000):
          for a in range(20): print(f"{f},{a},{random.uniform(0,20):.2f},{random.uniform(0,20):.2f}")

- Right: it's within the limits, and README.md says that at this size, with 20 animals, "an edit takes
  about a second".
- Seen: Open froze the page for 95 to 126 s, and listed 383,431 crossings. One cut took 140 s, and its
  notice was gone by then. The study is saved, so opening the page again took 119 s. With 80 animals
  in 2,500 frames, Open took 498 s.
- Herds that walk and stand do it too. With 196,000 points, within about 10 m of the water and at 1 m/s,
  a cut took 7 s for 20 animals seen every 5 s, 18 s for 40, and 149 s for 80 seen every 10 s. For 20
  at 25 frames a second, or 50 at 1, it took 1 to 2 s.

**2. A fragment that's let go over the map is joined to an animal whose lane is out of sight.**

- Input: at 1 frame a second, fragments a0 to a29 are in frames 0 to 19, with x = frame / 2 and y = 10
  times their number. Fragment p is in frames 25 to 34, with x = frame / 2 and y = 290. Scroll the
  lanes down to the pile. Drag p straight up, and let go over the map, 300 px from the window's top.
- Right: nothing changes, since it wasn't dropped on a lane. README.md and the help say "onto a lane".
- Seen: "Joined #p to Hodari. The new step is faster than the top speed." Hodari is 220 m from p, and
  her lane was scrolled out of sight. Nothing showed that it would happen. Letting go over the side
  panel joined p to Animal 26, whose lane was level with the pointer. Undo takes either back.

**3. Beside frames, times headed `time_ms` or `Time [ms]` aren't held to the frame rate.**

- Input: `frame,time_ms,id,x,y`, and the rows `i,1000×i,a,0,0` for i from 0 to 60. Leave the rate at 25.
- Right: it's refused, as it is under `time (ms)`. README.md says that beside frames, milliseconds "are
  held to the rate as seconds are", and an earlier ticket says "No table opens at a rate that changes
  its times by more than the allowance".
- Seen: it opens with no warning, as "over 0:02.4". The times file gives Asha 2.4 s at the water, where
  the table has 60. Seconds headed `Time [s]` or `timestamp` are passed over too.

**4. Ditto marks in a column of notes make rows vanish.**

- Input: this, at 1 frame a second. The same happens with tabs for commas.

      frame,id,x,y,note
      0,a,0,0,drinking
      1,a,1,0,"
      2,a,2,0,"
      3,a,3,0,

- Right: 4 points, or a refusal that names the line. README.md says "No row is dropped silently". Strict
  CSV does read the two marks as one quoted cell, but here that cell holds a whole sighting.
- Seen: "3 points in 1 fragment", with no warning. The paths file has frame 2 as `filled`. A note that
  begins `"big one`, with `horn 12"` three rows later, lost those three rows.

### For the owner to decide

README.md names the first two as deliberate.

- **Should a step far over the Longest gap count, if the table's usual step is long?** A table of two
  sightings an hour apart gives 3,600 s at the water. Mixed rates do it too. Beside an animal that's seen
  every 60 s, one that's seen at 6000, 6001, 6002, 6082 and 6083 s gets 83 s at a Longest gap of 10,
  with nothing unseen or left out.
- **Should proposals allow for the Jitter?** They keep to the top speed alone, so on wobbly video a true
  join or swap over a frame or two may not be listed. On my herd with 8 cm of wobble at 25 frames a
  second, 593 of 600 breaks got a proposal, and none of the 553 clear ones was wrong.
- **Should a heading's unit of length be heeded?** `x (cm)` is read as meters. And `x_m`, as in the page's
  own paths file, is divided by "Units in a meter", which keeps the last table's number. Only the size
  of the ground, in the dialog, shows either.
- **Should an id of -1, N/A or None mean no id?** Some trackers write those for a sighting that they
  couldn't match. Such points are strung into one track, which can become an animal.

A column written wholly like 1,002 is still read as decimals, as the owner has already accepted.
