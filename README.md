# Mending Animal Tracks

An editor for broken motion tracks. Automatic tracking of a herd at a water hole gives hundreds of
short fragments, muddled wherever animals pass close together. This page turns them into one
continuous path for each animal, and each animal's time at the water. It runs in the browser, with
no server, and saves the work there as you go.

It's written in Stet, whose pages are experimental. It has only been tried in Chromium.

    stet run --watch        # serves it at http://127.0.0.1:8080
    stet prove              # proves the claims
    stet test --scripts     # runs the tests
    stet release            # writes the site to site/dist

## Using it

The page opens on a simulated herd of zebra, in 225 fragments. Press `?` for help and the keys.

1. **Paste positions**, or drop in a file, with the columns `frame` (or `time`, in seconds), `id`,
   `x` and `y`. The tracks in one crowded frame become the first animals, with a lane each. The
   rest go to the unassigned pile.
2. **Joins.** Accept the clear ones together, and then watch and answer the doubtful ones. Set the
   top speed for your animals first, since the page can only guess it.
3. **Crossings.** The page lists the places where two tracks would run more smoothly with their
   tails swapped.
4. **By hand.** Scrub the lanes, pick a track, and cut it, swap its tail or join it to another. A
   fragment can also be dragged from the pile onto a lane. The last 100 steps can be undone.
5. **Results.** Drag the ring onto the water, and download the paths and the times as CSV.

## The rules

These are proved for every input, in site/src/rules.

- **No animal is in two places in one frame.** That holds for every edit, for the pile's fragments
  too, and for work that's read back from storage. A join by hand is checked against it on every
  call, and two tracks are refused only if they share a frame.
- **Every observed point belongs to exactly one animal, or to the pile.** No edit adds, drops or
  moves a point, and each is in exactly one of the paths that the page draws from. Reading the
  points from a table, drawing them and writing them to a file are only tested.
- **A proposed join keeps to the top speed,** on a straight line, in exact whole numbers. So do both
  joins of a proposed swap.
- **A proposal never overrides a ruling.** The ends of a confirmed join are always on one track, and
  those of a forbidden join never are, even by way of a third fragment. Taking a proposal loses no
  ruling, and a proposed join runs only from the end of one track to the start of another. Each
  proposal is checked again as it's taken.
- **A track's time at the water is never more than the time that it was tracked.** The figure itself
  is only tested.

It isn't proved that the page proposes anything, or that what it proposes is right. That's tested on
hand-made cases and on simulated herds, where over three quarters of the joins are called clear, and
at most one in a hundred of those is wrong. It hasn't been tried on a real tracker's output.

Everything that the page shows, and its gestures, keys, Undo and saving, are only tested.
test/largest.mjs takes the largest table through the built site, and needs node and Chromium.

## What the brief left open

- **Forbidding a join says that its ends are different animals.** So does a cut, and so does giving
  two tracks a lane each. A forbidden join can be allowed again.
- **Her own edit wins.** A cut, swap or join by hand may pass the top speed, or go against an earlier
  ruling, which it withdraws. The page says so, and marks a step that's too fast in red.
- **Time at the water** runs from one sighting to the next when both are in the ring. A gap between
  two such sightings counts, and is also reported as unseen.
- **Gaps in an exported path** are filled along a straight line, and those rows are marked `filled`.
  A gap of over 1,000 sightings is left empty. The pile's points are in the file too, with no name.
- **No row is dropped silently.** A bad row stops the paste, with its line. Rows with no position are
  counted. If an id has two points in one frame, the second becomes a fragment of its own.
- **Positions** are rounded to a millimeter, and y points down, as in a video.
- **A table** may have 200,000 points in 5,000 fragments. At that size, an edit takes up to a second,
  and accepting every join at once about 15.
- **One recording is kept at a time.** Pasting another can be undone until the page is reloaded.

## The code

site/src/rules has the pure code and its claims, and herd.stet is the place to start. state/ has
what the page knows, and views/ draws it.

The page uses Stet's look, panes, data table, tabs, menus, dialogs, toasts, tooltips, shortcuts, drop
zone, undo and gestures. It leaves out two parts that might seem to fit. extra/zoomable is for a
picture that has edges, and the ground has none, so the map takes only its buttons. extra/sortable
puts a list in order, while a fragment that's dragged to a lane keeps its place in time.
