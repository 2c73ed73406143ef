# Mending Animal Tracks

This page is an editor for broken motion tracks. Automatic tracking of a herd at a water hole gives
hundreds of short fragments, which are muddled wherever animals pass close together. The page helps you
turn them into one continuous path for each animal, and gives each animal's time at the water. It runs
in your browser with no server, and saves your work there as you go.

## Starting it

The page is written in Stet, whose pages are experimental, and it has only been tried in Chromium. Run
this in the project's folder, and open http://127.0.0.1:8080.

    stet run --watch

It opens on a simulated herd of zebra, in 225 fragments. Press `?` for help and the keys.

## A first study

In this table, two animals walk past a pool. The tracker loses `a` in frame 4, and calls it `c` from then on.

```csv
frame,id,x,y
0,a,0,0
1,a,1,0
2,a,2,0
3,a,3,0
5,c,5,0
6,c,6,0
7,c,7,0
0,b,0,3
1,b,1,3
2,b,2,3
3,b,3,3
4,b,4,3
5,b,5,3
6,b,6,3
7,b,7,3
```

1. Press **Paste positions**, paste the table, set **Frames a second** to 1, and press **Open**. The
   fragments `a` and `b` become the animals Asha and Bahati, each with a lane under the map. The
   fragment `c` waits in the unassigned pile.
2. Press **Accept 1 clear join**. That joins `c` to Asha, since it carries on at her speed and heading.
3. Open **Waters**, and set **Center x (m)** to 4, **Center y (m)** to 1 and **Radius (m)** to 2.5.
4. Open **Results**, and press **Times** to download this file.

```csv
animal,seconds_at_water,of_which_unseen,seconds_tracked,seconds_left_out,visits,seconds_passing
Asha,4,1,7,0,1,0
Bahati,2,0,7,0,1,0
```

Asha is at the water from frame 2 to frame 6, and the tracker missed one of those four seconds. Bahati
is there from frame 3 to frame 5. A test takes these steps with this table, and checks this file.

## Mending a whole herd

1. Under **Joins**, set the top speed for your animals, since the page can only guess it. Accept the
   clear joins together, and then watch and answer the doubtful ones.
2. Under **Crossings**, check the places where two tracks would run more smoothly with their tails swapped.
3. Mend the rest by hand. Scrub the lanes, pick a track, and cut it, swap its tail or join it to another.
   You can also drag a fragment from the pile onto a lane. A red mark is a step that's too fast, which
   is a sign that the tracker changed animals. If its wobble gives too many, raise the Jitter until only
   the real jumps are left.
4. Under **Waters**, drag the ring onto the water. To make it an outline, click along the shore, or type
   or paste x,y lines. You can add more waters, and drag them into order.
5. Under **Results**, set the Longest break and the Shortest visit, and read the times for all waters or
   for one. Press an animal's count to list its visits, and press a visit to take the replay there.
6. Download the paths, the times and the visits as CSV files. To keep all of your work, download the
   study, which is one file. To go back to it, drop or choose that file in the paste dialog.

## What is proved

These statements are proved for every input, of the code in site/src/rules. "Rules and limits" explains
their terms. A proof says nothing about a call that panics, which on this page ends that one edit.

- **No animal is in two places in one frame,** and nor is a fragment in the pile. That holds after every
  edit, and for work that's read back. A join by hand is checked on every call, and is refused only if
  the two tracks share a frame. No two animals have exactly the same name.
- **Every point belongs to exactly one animal, or to the pile.** No edit adds, drops or moves a point. A
  cut, swap or join changes only the tracks that it's given.
- **A proposed join keeps to the top speed and the Longest gap.** Both joins of a proposed swap keep to
  the top speed. Speed is measured on a straight line, with no rounding.
- **A proposal never overrides a join that you have confirmed or forbidden.** A confirmed join's ends are
  always on one track. A forbidden one's never are, even by way of a third fragment. A proposed join runs
  from the end of one track to the start of another, and never makes one animal of two.
- **Taking a proposal confirms its joins, and changes no other ruling.** It's checked again as it's
  taken, for all but the Longest gap, and is refused only if it no longer passes.
- **Your own edit withdraws only the rulings that it goes against.** A cut forbids the step that it cuts,
  and a swap or a join confirms the steps that it makes. Naming an animal, or sending it to the pile,
  changes no track, no ruling and no other animal.
- **A track lists just the steps that are too fast,** and the warning after your edit goes by the same
  rule. A step no longer than the Jitter is never too fast, and raising the Jitter never adds one. A new
  table's Jitter is 0.
- **A frame rate is found to fit the times that were read** just if it keeps within their allowance.
- **Saved work that's whole comes back as it was,** with the same points, tracks, animals, rulings,
  waters and five numbers. So does a study file, if it's no larger than a table may be. Each is checked as
  it's read, so none can put an animal in two places, leave a point without a track, or go against a ruling.
- **A study has 1 to 8 waters, and no name is blank or shared.** Each outline has 3 to 50 corners, not all
  on one line, and each edge meets only its two neighbors. That's checked at each change and each reading,
  and waters that keep these rules are never refused.
- **A sighting is at the first water that it's inside or on the edge of,** to the millimeter.
- **No moment of an animal's is in two visits, and its visits add up to its time at the water.** That,
  its passing time and its left-out time add up to all of its steps with both ends at one water. No
  animal gets more time than it was tracked for. This holds for all waters and for any one. The sums are
  in frames, before any rounding.
- **A gap over the Longest gap is never part of a visit,** though not every long step is a gap. Runs are
  joined, left out as passing and called cut short just as "Time at the water" says.
- **Each animal has one row of results, with its own times and number of visits.** Each time is a number
  of frames divided by the frame rate, and so is the pile's.

The compiler also checks that the page cuts, swaps and joins only through your edits by hand, or through
the two functions that check a proposal, and that answering a proposal uses only those two. It checks
that Undo and Redo each have one way in.

## What is only tested

- **Reading a table is only tested,** since the proofs start from the points, the frames and the rate.
  They don't show that every row became a point, that the right columns or the right usual step were
  found, that a table whose times don't fit is refused, or that you're told when they weren't checked.
- **It's only tested that each rule is given what you chose,** such as your tracks, waters and numbers.
  The same goes for refusing a number that's out of range, or an animal's name that differs from another
  only in case.
- **All that the page shows or writes to a CSV file is only tested.** That includes the red marks, the
  notices, the blue line, the list of visits, the rounding of times and the rows of the paths file. So
  are the gestures, the keys and what Undo does.
- **It's only tested that the page proposes anything, and that what it proposes is right.** On simulated
  herds, with or without hours of rest, over three quarters of the joins are called clear, and at most
  one in a hundred of those is wrong. It hasn't been tried on a real tracker's output.
- **Keeping your work is only tested.** That covers saving each change in the browser, downloading and
  opening the right study, catching damage, judging a file's size, and opening earlier versions' work.
- **Changing the waters is only tested.** That covers reading x,y lines, and adding, renaming, moving or
  removing a water. A slow model checks that every outline that touches itself is refused.
- **It's only tested that the waters, the Jitter, the Longest break and the Shortest visit leave the
  rest alone.** None changes a track, a ruling or a proposal, and the Jitter changes no point or time.

## Rules and limits

### Tables

- A table needs the columns `frame` or `time`, `id`, `x` and `y`. It may have 200,000 points in 5,000
  fragments. If it has both an `id` and a `track_id`, the track is what's followed.
- No row is dropped silently. A bad row stops the paste, and you're told its line. So does a quoted cell
  that runs past the end of the line where it starts. Rows with no position are counted.
- A point becomes a fragment of its own if its id is blank, NA, NaN or null, or if that id already has a
  point in that frame. The ids -1, N/A and None are ordinary ones.
- Positions are rounded to a millimeter, and y points down, as in a video. A heading's unit of length
  isn't heeded, so `x (cm)` goes by "Units in a meter" as `x` does. `x [cm]` and `x_cm` aren't found.
- A number such as 1,002 is refused if the table leaves it in doubt whether that's a decimal. A column
  that's written wholly like that is read as decimals.
- The frame rate and the units in a meter keep three decimals, and are refused if that would change them
  by over 0.1%.

### A table's times

- Times are found under `time`, `seconds` or `t`. A unit may follow, as in `Time (ms)`, `Time [ms]`,
  `time_ms` or `Time ms`, and without one they're seconds. No other heading's unit is guessed.
- Speeds and times go by frames. A table with no frames needs times in seconds, which go to their
  nearest frames.
- A table is refused if the rate changes the time between any two rows by more than the allowance, which
  is 0.011 s plus 0.1% of that time. Times are compared to the microsecond, in the rows that have a
  position. A saved study has no times, so it isn't checked.
- Beside frames, one column of times checks the rate, and `time` comes first. It has to be in seconds,
  milliseconds, minutes or hours, and have numbers in at least two frames. A cell that isn't a number is
  ignored.
- If no column can check the rate, the table still opens. The dialog then warns of each column that's
  headed as a time, or whose heading contains "time", such as `timestamp`.

### The five numbers

| Number | Where it's set | Range | A new table starts with |
|-|-|-|-|
| Top speed | Joins | 0.001 to 1,000 m/s | a guess |
| Jitter | Joins | 0 to 100 m | 0 |
| Longest gap | Joins | 0.001 to 86,400 s | a guess |
| Longest break | Results | 0 to 86,400 s | 0 |
| Shortest visit | Results | 0 to 86,400 s | 0 |

Each is rounded to three decimals, and is refused if it's then out of range. The Jitter also has to be in
range as you typed it.

### Joins, rulings and steps that are too fast

- The tracks in one crowded frame become the first animals, and the rest go to the pile.
- A **ruling** is a join that you have confirmed or forbidden. Forbidding a join says that its ends are
  different animals. So does a cut, and so does giving two tracks a lane each. You can allow a forbidden
  join again.
- Your own edit wins. It may pass the top speed, or withdraw an earlier ruling, and the page then says so.
- A step is **too fast** if its straight length is more than the top speed times its time, plus the
  Jitter. The Jitter is added once, however long the step takes. Proposed joins and swaps keep to the top
  speed itself, whatever the Jitter.
- Only a track's first 200 red marks are drawn. Its count, and the button that goes to the next, cover
  them all.
- A join within your limits isn't proposed if it's too unlikely. So with none to propose, the page says
  only that no join looks likely.
- Joins and crossings are judged by the herd's own pace, which the top speed is first guessed from. Once
  the herd rests for all but about a fiftieth of the time, that pace comes from its walking alone. That
  takes 10 s of walking in all, in fairly straight and steady stretches of at least a second and four
  sightings.
- A rest can still hide a walk that's shorter or more winding. So can long, steady grazing at over a
  thirtieth of the walking speed. If the herd never walks, 10 s of birds in flight can be taken for its walk.

### Waters

- A study has 1 to 8 waters, in your order. A sighting is at the first that it's inside or on the edge of.
- A water's name, like an animal's, can't be blank or the same as another's, whatever its case.
- A water is a ring or an outline. An outline has 3 to 50 corners that aren't all on one line, and never
  crosses or touches itself, as it would with two corners in one place. While a drag would be refused,
  the outline is red.
- Corners are rounded to a millimeter, and may have a tab in place of the comma. A last corner that
  repeats the first is dropped.
- A ring's number that's out of range is put back or brought into range, with no message.
- While an unsaved outline is showing, Undo takes back its last corner, and Redo is off. Undo is off too
  if it has no corners, or a line that can't be read. The box of corners keeps its own undo for typing.
- Results stays on its water when that's renamed, or the renaming is undone. While that water is removed,
  Results shows all waters.

### Time at the water

- The page works out the table's **usual step** from one sighting to the next. A step is a **gap** only if
  it's over one and a half times that. So where sightings are usually a minute apart, a step of 80 s is
  no gap, whatever the Longest gap.
- A step counts if both of its ends are at the same water. If it's a gap, all but one usual step of it is
  also reported as **unseen**. But a gap over the Longest gap doesn't count, and is reported whole as
  **left out**.
- A **run** is an unbroken series of counted steps at one water. A **break** is the time from one run's
  last sighting to the next one's first, and isn't time at the water.
- Successive runs at one water are one **visit** if their break is no longer than the Longest break,
  unless in it the animal was sighted at another water, or had a gap over the Longest gap.
- A visit with less time than the Shortest visit is only **passing**. It's left off the visits, the time
  at the water and its unseen part.
- A visit is **cut short** if its first or last sighting is an end of the track, or of a gap over the
  Longest gap.
- The blue line under a lane shows the runs of its visits, for all waters. The time that's still in the
  pile is for the water that Results shows, and includes passing time.

### The CSV files

- The files cover all waters, whichever one Results shows.
- Each time is rounded to a thousandth by itself, so at a rate such as 30, an animal's visits may not add
  up to its total in the last digit.
- A file begins with a byte-order mark only if it has a character outside ASCII.
- The paths file has every observed point once, and the pile's points have no animal's name. An animal's
  gaps are filled along a straight line, even those over the Longest gap, unless they're over 1,000
  sightings long. Those rows are marked `filled`, and are never read back as sightings.
- If filling the gaps would take the paths file over 1,000,000 rows below its heading, no gap is filled,
  and a notice says so.

### Keeping your work

- Each change to the tracks, the waters or the five numbers is saved, and is one step to undo. The last 100
  steps can be undone.
- One recording is kept at a time. Pasting another, or opening a study file, can be undone until you
  reload. The dialog first offers you the open study, unless that's the untouched sample.
- A study file has the points, the rate, the tracks, the names, the rulings, the waters and the five
  numbers, but no Undo. It's JSON with a checksum, so one that has been edited or reformatted is refused as
  damaged. It's also refused if its waters break a rule.
- Earlier versions' saved work and study files still open, even if two animals' names differ only in case.
  Work from before the Jitter opens with 0, and the one ring of still earlier work opens as "Water 1".
- If saved work is damaged, you're warned, and your next edit replaces it. If the browser won't open it,
  you're warned, and nothing is saved until it does.
- Tabs share the work, and Undo doesn't go back past another tab's change. If two tabs save at the same
  moment, the later one wins, and the earlier edit is lost. But a paste wins over an edit to the old recording.
- Reload any tab that still has an earlier version of the page. One from before the Jitter sets it back to
  0 at its next edit, and one from before the waters can't read work that this one saves.

### The screen

- In a crowd, a name with no room is left off the map, and shows on hover. The waters' names get room
  first, and then those of the picked track, the open proposal, the other animals and the pile.
- Zoom out goes to half the opening size, as the wheel does. It and Show all are always on.
- Notices go over the foot of the map, or at the foot of the window on a phone.
- In a window up to 760 px wide or 500 high, the map is at least 240 high. In one that low, it scrolls away
  with the page. In a window narrower than 1280, Results may scroll sideways.

### How long things take

These times are for the largest table, with 20 animals that mostly keep apart, unless a row says otherwise.
Its study file is about 12 MB.

| Job | Time |
|-|-|
| An edit | about 1 s, or 6 s with a Longest gap of 600 |
| Accepting every join at once | 8 to 15 s |
| Changing the Jitter | 0.3 s |
| Changing the waters, or each move of a drag, with 8 outlines of 50 corners | up to 0.6 s |
| Saving an outline, when all 8 are thousands of kilometers across | 2.5 s |
| Opening a table that has 5,000 tracks in one frame, and an edit to it | 4 s and 2 s |
| Cutting an animal that has 66,000 runs | 5 s |
| Downloading 1,000,000 rows of paths | 3 s |

## Known faults

**A time-lapse of a close herd freezes the page,** on opening, at every edit and whenever the page is
loaded again. This Python writes a table of 20 animals on 20 by 20 m, seen every 10 s. At 0.1 frames a
second it takes about two minutes each time, and more animals take longer.

```python
import random
random.seed(1)
print("frame,id,x,y")
for f in range(10000):
    for a in range(20): print(f"{f},{a},{random.uniform(0,20):.2f},{random.uniform(0,20):.2f}")
```

**A fragment that's let go outside the lanes may still be joined,** to the animal whose lane is level with
the pointer, even one that's scrolled out of sight. A notice names the join, and Undo takes it back. To see
it, open this table at 1 frame a second, in a window of 1280 by 800. Scroll the lanes down to the pile, drag
`p` straight up, and let go over the map, 300 px from the window's top.

```python
print("frame,id,x,y")
for a in range(30):
    for f in range(20): print(f"{f},a{a},{f / 2},{10 * a}")
for f in range(25, 35): print(f"{f},p,{f / 2},290")
```

**The paths file doesn't paste back properly,** so use the study file to go back to earlier work. Each of
the pile's points becomes a fragment of its own, and the untouched sample's paths, at 5 frames a second,
are refused as having 5,251 fragments. Animals are also named afresh, with no warning. Open this table at 1
frame a second, send Asha to the pile, download the paths and paste them back. The file's Bahati, at y = 10,
is now Asha.

```csv
frame,id,x,y
0,a,0,0
0,b,0,10
0,c,0,20
1,a,1,0
1,b,1,10
1,c,1,20
```

## Working on the code

    stet prove              # proves the claims
    stet test --scripts     # runs the tests
    stet release            # writes the site to site/dist

In site/src, rules/ has the pure code and its claims, state/ has what the page knows, and views/ draws it.
Start with rules/herd.stet. The code calls the usual step the `stride`, the red marks `leaps`, and the five
numbers `dials`.

The tests share their steps through page_helpers.tests and rules/helpers.tests. After every event in a page
test, each listed proposal is held to the top speed, each join to the Longest gap, and the lanes and the pile
have to hold every point once. The scripts in test/ run the built site, and need node and Chromium. They try
the largest table, a browser that refuses its storage, the columns of Results and the longest paths files.

The page uses Stet's look, panes, data table, sortable list, tabs, menus, dialogs, toasts, tooltips,
shortcuts, drop zone, undo and gestures. It leaves out extra/zoomable, which is for a picture that has
edges. The ground has none, so the map takes only its buttons. extra/sortable orders the waters, but isn't
used for the lanes, since a fragment that's dragged to one keeps its place in time.
