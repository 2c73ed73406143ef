# Mending Animal Tracks

An editor for broken motion tracks. Automatic tracking of a herd at a water hole gives hundreds of
short fragments, muddled wherever animals pass close together. This page turns them into one
continuous path for each animal, and each animal's time at the water. It runs in the browser, with
no server, and saves the work there as you go.

It's written in Stet, whose pages are experimental. It has only been tried in Chromium.

    stet run --watch        # serves it at http://127.0.0.1:8080
    stet prove              # proves the claims
    stet test --scripts     # runs the tests
    stet release            # writes the site to site/dist

## Using it

The page opens on a simulated herd of zebra, in 225 fragments. Press `?` for help and the keys.

1. **Paste positions**, or drop in a file, with the columns `frame` (or `time`, in seconds), `id`,
   `x` and `y`. The tracks in one crowded frame become the first animals, with a lane each. The
   rest go to the unassigned pile.
2. **Joins.** Accept the clear ones together, and then watch and answer the doubtful ones. Set the
   top speed for your animals first, since the page can only guess it.
3. **Crossings.** The page lists the places where two tracks would run more smoothly with their
   tails swapped.
4. **By hand.** Scrub the lanes, pick a track, and cut it, swap its tail or join it to another. A
   fragment can also be dragged from the pile onto a lane, but see "Known faults". The last 100 steps
   can be undone. A red mark is a step that's too fast. If the tracker's wobble gives too many, set the
   Jitter, under Joins.
5. **Waters.** Drag the ring onto the water, or make it an outline: click along the shore, or type or
   paste x,y lines. Add more waters, and drag them into order.
6. **Results.** Set the Longest break and the Shortest visit, and read the times for all waters or
   one. Press an animal's count to list its visits, and a visit to take the replay there. Download
   the paths, the times and the visits as CSV.
7. **Keep a copy.** Download the whole study as one file, from Results, or from the paste dialog before
   it replaces your work. To go back to it, drop or choose that file in the same dialog.

## Steps that are too fast

A step that's too fast is a sign that the tracker has changed animals. But a tracker's positions also
wobble, and between video frames that looks like speed. **Jitter (m)**, beside the top speed, allows
for the wobble: raise it until only the real jumps are left.

- **A step is too fast** only if its straight length is more than the top speed times its time, plus
  the Jitter. The Jitter is added once, however long the step takes, and a step of exactly that length
  isn't too fast. The red marks, a track's count of them, the button that goes to the next, and the
  notice after an edit by hand all go by this.
- **The Jitter** starts at 0 for each new table, and takes 0 to 100 m, to three decimals. A number
  outside that is refused. Earlier saved work and study files open with 0.
- **A change** is one step to undo, is saved, and goes in the study file. It never moves a point, or
  changes a track, a ruling or a time at the water.
- **Proposed joins and swaps get no allowance.** They keep to the top speed itself, whatever the Jitter.

## Waters and visits

- **A study has 1 to 8 waters,** in her order. Each is a ring, or an outline of 3 to 50 corners that
  has some area and never crosses or touches itself. A last corner that repeats the first is dropped.
  Their names follow the rules for animals' names. The ring of earlier work opens as "Water 1".
- **While an unsaved outline is showing,** Undo takes back its last corner, by key or by button, or does
  nothing if it has none. Redo is off. Typing in the box of corners keeps its own undo.
- **A sighting is at the first water** that it's inside or on the edge of, to the millimeter. A step
  counts, or is left out, only if both of its ends are at the same water.
- **A run** is an unbroken series of counted steps at one water. Successive runs at one water are one
  **visit** if they're no further apart than the Longest break, unless between them the animal was
  sighted at another water, or had a gap over the Longest gap. The break isn't time at the water.
- **A visit with less time than the Shortest visit is only passing.** It's left off the visits, the time
  at the water, its unseen part and the blue line, but not off the pile's figure. Both settings start
  at 0, and take 0 to 86,400 s, to three decimals.
- **A visit is cut short** if its first or last sighting is an end of the track, or of a gap over the
  Longest gap.
- **Results stays on its water** when that's renamed, or the renaming is undone. The files always cover
  all waters, whichever one it shows.
- **Each change to the waters or the settings** is one step to undo, is saved, and goes in the study
  file. None changes a track, a ruling or a proposal. A file whose waters break a rule is refused.

## The rules

### Proved

These are proved for every input, of the code in site/src/rules. A proof says nothing about a call
that panics, which on this page ends that one edit. The next section says where the proofs stop.

- **No animal is in two places in one frame,** and nor is a fragment in the pile. That holds after
  every edit, and for work that's read back. A join by hand is checked on every call, and is refused
  only if the two tracks share a frame. No two animals have exactly the same name.
- **Every point in a study belongs to exactly one animal, or to the pile.** No edit adds, drops or moves
  a point. A cut, swap or join changes only the tracks that it's given.
- **A proposed join keeps to the top speed and the Longest gap.** Both joins of a proposed swap keep to
  the top speed. Speed is measured on a straight line, with no rounding.
- **A track lists just the steps that are too fast:** those longer than the top speed times their time,
  plus the Jitter. The warning after her edit goes by the same rule. A step no longer than the Jitter
  is never too fast, and raising the Jitter never adds one. A new table's Jitter is 0, and then the top
  speed alone decides.
- **A proposal never overrides a ruling,** which is a join that she has confirmed or forbidden. A
  confirmed join's ends are always on one track. A forbidden one's never are, even by way of a third
  fragment. A proposed join runs from the end of one track to the start of another, and never makes
  one animal of two.
- **Taking a proposal confirms its joins, and changes no other ruling.** It's checked again as it's
  taken, for all but the Longest gap, and is refused only if it no longer passes.
- **Her own edit withdraws only the rulings that it goes against.** A cut forbids the step that it
  cuts, and a swap or a join confirms the steps that it makes. Naming an animal, or sending it to the
  pile, changes no track, no ruling and no other animal.
- **A frame rate fits the times that were read** just if it changes the time between no two rows by
  more than the allowance, which is 0.011 s plus 0.1% of that time.
- **Saved work that's whole comes back as it was,** with the same points, tracks, animals, rulings,
  waters, limits, Jitter and settings. So does a study file, if it has no more points and fragments
  than a table may. Each is checked as it's read, so none can put an animal in two places, leave a
  point without a track, or go against a ruling.
- **A study has 1 to 8 waters, and no name is blank or shared.** Each outline has 3 to 50 corners, not
  all on one line, and each edge meets only its two neighbors. That's checked at each change and each
  reading, and waters that keep these rules are never refused.
- **A sighting is at the first water that it's inside or on the edge of,** to the millimeter.
- **No moment of an animal's is in two visits, and its visits add up to its time at the water.** That,
  its passing time and its left-out time add up to all of its steps with both ends at one water. No
  animal gets more time than it was tracked for. This holds for all waters and for any one. The sums
  are in frames, before any rounding.
- **A gap over the Longest gap is never part of a visit.** But a step is a gap only if it's over one and
  a half times the table's usual step. Where sightings are usually a minute apart, a step of 80 s
  counts, whatever the Longest gap.
- **Runs are joined, left out as passing, and called cut short just as "Waters and visits" says.**
- **Each animal has one row of results, with its own times and number of visits.** Each time is a
  number of frames divided by the frame rate. So is the pile's, which includes passing time.

The compiler also checks that the page cuts, swaps and joins only through her edits by hand, or through
the two functions that check a proposal. Answering a proposal joins or swaps only through those two. Undo
and Redo each have one way in, though that it leaves her work alone while an outline shows is only tested.

### Only tested

- **Reading a table.** The proofs start from the points, the frames and the rate. They don't show that
  every row became a point, that the right columns were found, or that a table whose times don't fit
  is refused. Nor do they show that she's told when a table's times couldn't check its rate.
- **Finding the table's usual step,** which decides what's a gap.
- **That the page gives each rule what she chose:** her tracks, limits, Jitter, waters and settings.
- **All that the page shows or writes to a CSV file,** such as the red marks, the notices, the blue line,
  the list of visits and the rounding of times. So are its gestures, keys and Undo, and that the paths
  file has each point once and keeps to its limit.
- **That the page proposes anything, or that what it proposes is right.** That's tested on hand-made
  cases and on simulated herds, where over three quarters of the joins are called clear, and at most
  one in a hundred of those is wrong, with or without hours of rest. It hasn't been tried on a real
  tracker's output.
- **Keeping the work:** that each change is saved, that the browser keeps it, and that the page downloads
  the open study and opens the one in the file. So are catching damage, judging that a file is small
  enough, and that earlier work opens with the same times and a Jitter of 0.
- **Changing the waters:** reading x,y lines, and that adding, renaming, moving or removing does just
  what she asked. That the rule for edges refuses every outline that touches itself is tested against
  a slow model.
- **That the waters, the settings and the Jitter change no track, ruling or proposal,** and that the
  Jitter changes no point or time at the water.
- **Refusing a number that's out of range,** or an animal's name that differs from another only in case.

After every event in a page test, each listed proposal is held to her top speed, each join to her
Longest gap, and the lanes and the pile have to hold every point once. The scripts in test/ run the
built site, and need node and Chromium. One takes the largest table through it, with 8 outlines, and
out to a study file and back. Another has the browser refuse its storage. The third checks that no
column of Results is cut off at 1280 by 800, and that each sort arrow is nearest its own heading. The
fourth downloads paths files at and past their limit.

## Limits

- **A table** may have 200,000 points in 5,000 fragments. At that size, with 20 animals that mostly keep
  apart, an edit takes about a second, and accepting every join at once 8 to 15. With a Longest gap of
  600 an edit may take 6 s, and a close herd can take far longer, as "Known faults" says. With 5,000
  tracks in a frame, opening takes about 4 s and an edit about 2. Cutting one animal that has 66,000
  runs takes 5. The study file is about 12 MB. Changing the Jitter takes about 0.3 s.
- **The paths file** has at most 1,000,000 rows below its heading, which take about 3 s. If filling the
  gaps would take it over, no gap is filled, and a notice says so. It always has every observed point.
- **Joins and crossings are judged by the herd's own pace,** which the top speed is first guessed from.
  Once the herd rests for all but about a fiftieth of the time, that pace comes from its walking alone,
  so a longer rest changes nothing. That takes 10 s of walking in all, in fairly straight and steady
  stretches of at least a second and four sightings. A rest can still hide a walk that's shorter or more
  winding. So can long, steady grazing at over a thirtieth of the walking speed. And if the herd never
  walks, 10 s of birds in flight can be taken for its walk.
- **Only a track's first 200 red marks are drawn.** Its count and its button cover them all.
- **With 8 outlines of 50 corners** on that table, a change to the waters, or each move of a drag, takes
  up to 0.6 s. Saving an outline has taken 2.5 s when they were all thousands of kilometers across.
- **In a window narrower than 1280,** Results may scroll sideways.
- **A tab that still has the earlier page** should be reloaded. One from before the Jitter sets it back
  to 0 at its next edit, and one from before the waters can't read work that this one saves.
- **If two tabs save at the same moment,** the later one wins, and the earlier edit is lost.
- **If saved work is damaged,** she's warned, and her next edit replaces it.
- **A column that's written wholly like 1,002** is read as decimals.

## Known faults

The owner has chosen to leave these for now. REVIEWS.md has their inputs.

- **A time-lapse of a close herd freezes the page,** on opening, at every edit and at every visit. With
  200,000 points of 20 animals on 20 by 20 m, seen every 10 s, that's about two minutes each time. More
  animals take longer.
- **A fragment that's let go outside the lanes may still be joined,** to the animal whose lane is level
  with the pointer, even one that's scrolled out of sight. A notice names the join, and Undo takes it back.
- **The paths file doesn't paste back properly.** Each of the pile's points becomes a fragment of its own,
  so the file may be refused as having too many. Animals are named afresh, and may get each other's names
  with no warning. To go back to earlier work, use the study file.

## Left as they are

The reviews asked about these, and the owner has kept them.

- **A step within one and a half times the usual one counts,** however long it is.
- **The decisions on the Jitter stand,** so proposals get no allowance.
- **A heading's unit of length isn't heeded,** so `x (cm)` goes by "Units in a meter" as `x` does. And
  -1, N/A and None are ordinary ids.
- **The paths file fills gaps over the Longest gap** too.
- **An edit may take 6 s with a Longest gap of 600.**
- **A ring's number that's out of range** is put back or brought into range, with no message.

## What the brief left open

- **Forbidding a join says that its ends are different animals.** So does a cut, and so does giving
  two tracks a lane each. A forbidden join can be allowed again.
- **A join within her limits isn't proposed if it's too unlikely.** So with none to propose, the page
  says only that no join looks likely.
- **Her own edit wins.** A cut, swap or join by hand may pass the top speed, or go against an earlier
  ruling, which it withdraws. The page says so, and marks a step that's too fast in red.
- **Time at the water** runs from one sighting to the next when both are at one water. A gap between
  two such sightings counts if it's no longer than the Longest gap, and is also reported as unseen. A
  longer one is left out whole, and reported as that. A step of up to one and a half times the usual
  one missed no sighting, and always counts. The blue line and the pile's figure go by the same rule.
  Such a step never parts two runs or cuts a visit short, either.
- **A break** is measured from one run's last sighting to the next one's first. The blue line shows a
  visit's runs, and not its breaks, for all waters. The pile's figure is for the water that's chosen.
- **Each time in a file** is rounded to a thousandth by itself, so at a rate such as 30 an animal's
  visits may not add up to its total in the last digit.
- **Corners** are rounded to a millimeter, and may have a tab in place of the comma. Two in one place
  count as the outline touching itself. While a drag would be refused, the outline is red.
- **A Jitter** with more than three decimals is rounded, if it's within 0 to 100 as typed.
- **Notices** go over the foot of the map, or at the foot of the window on a phone.
- **On a phone the map is at least 240 px high.** That's any window up to 760 wide or 500 high. In one
  that low, the map scrolls away with the page, so that it doesn't cover the panels.
- **Zoom out** goes to half the opening size, as the wheel does. It and Show all are always on, since
  Stet's zoom buttons have one switch for the two.
- **In a crowd, a name with no room is left off the map,** and shows on hover. The waters' names go first,
  and then those of the picked track, the open proposal, the other animals and the pile.
- **Gaps in an exported path** are filled along a straight line, and those rows are marked `filled`.
  A gap of over 1,000 sightings is left empty, and so is every gap if the file would be too long. The
  pile's points are in the file too, with no name. The file isn't for pasting back (see "Known faults"),
  though its filled rows are never read as sightings.
- **A CSV file** begins with a byte-order mark only if it has a character outside ASCII.
- **No row is dropped silently.** A bad row stops the paste, with its line. A row is one line, so a
  quoted cell that runs past the end of its line stops it too, with the line where that cell starts.
  Rows with no position are counted. If an id has two points in one frame, the second becomes a
  fragment of its own. So does a point whose id is blank, NA, NaN or null.
- **Headings.** Times are found under `time`, `seconds` or `t`. A unit may follow, as in `Time (ms)`,
  `Time [ms]`, `time_ms` or `Time ms`, and without one they're seconds. No other heading's unit is
  guessed. A table with no frames is refused unless it has times in seconds. If there's both an `id`
  and a `track_id`, the track is what's followed.
- **Beside frames, one column of times checks the rate.** It has to be in seconds, milliseconds, minutes
  or hours, and have numbers in at least two frames. Of several, `time` comes first. If there's none,
  the dialog names each column that's headed as a time or whose heading contains "time", such as
  `timestamp`, and says that the rate wasn't checked against it. The table still opens.
- **A number such as 1,002** is refused if the table leaves it in doubt whether that's a decimal.
- **Speeds and times go by frames.** A table's times go to their nearest frames, unless it has frames
  too. Either way, it's refused if the rate changes them by more than the allowance. They're compared
  to the microsecond, in the rows that have a position. Beside frames, a time that isn't a number is
  ignored. A saved study isn't checked, since it has no times. A rate or a scale keeps three decimals,
  and is refused if that would change it by over 0.1%.
- **Positions** are rounded to a millimeter, and y points down, as in a video.
- **One recording is kept at a time.** Pasting another, or opening a study file, can be undone until
  the page is reloaded. The dialog offers the study first, unless it's the sample and is untouched.
- **A study file** is JSON with a checksum, so one that's been edited or reformatted is refused as
  damaged. It has the points, rate, tracks, names, rulings, waters, limits, Jitter and settings, but
  no Undo. Animals' names that differ only in case still open, as in saved work, since an earlier
  version let her give them. Waters' names that do are refused.
- **Saved work that can't be read** is reported. If the browser won't open it, nothing is saved until
  it does.
- **Tabs share the work.** If one pastes just as another edits the old recording, the paste wins. Undo
  doesn't go back past another tab's change.

## The code

site/src/rules has the pure code and its claims, and herd.stet is the place to start. state/ has
what the page knows, and views/ draws it.

The page uses Stet's look, panes, data table, sortable list, tabs, menus, dialogs, toasts, tooltips,
shortcuts, drop zone, undo and gestures. It leaves out extra/zoomable, which is for a picture that has
edges. The ground has none, so the map takes only its buttons. extra/sortable orders the waters, but
isn't used for the lanes, since a fragment that's dragged to one keeps its place in time.
