import ./helpers { complaint, points_in }

test "a time in milliseconds isn't taken for seconds" {
  expect complaint("Time (ms),id,x,y\n0,a,0,0\n100,a,0,0")
    == "Times have to be in seconds, and the column “Time (ms)” has another unit."
}

test "a table that numbers both its spots and its tracks is read by track" {
  expect points_in("ID,TRACK_ID,POSITION_X,POSITION_Y,FRAME\n100,7,0,0,0\n101,7,1,0,1")
    == ["0 7 0 0", "1 7 1000 0"]
}

test "under any headings, in any order, a point has its true time and track, or is refused" {
  units = [("", 1), (" (s)", 1), ("(Sec)", 1), (" (seconds)", 1), (" (min)", 60), (" (h)", 3600)]
  for (unit, seconds) in units {
    for track in ["Track", "Track ID", "tracklet"] {
      columns = [("Time{unit}", "2"), (Text(track), "7"), ("ID", "100"), ("x", "1"), ("y", "3")]
      for first in 0..columns.size {
        turned = columns[first..].list() + columns[..first].list()
        text = "{turned.map(it => it.0).join(",")}\n{turned.map(it => it.1).join(",")}"
        if seconds != 1 and complaint(text) != "none" { continue }
        expect points_in(text) == ["{20 * seconds} 7 1000 3000"]
      }
    }
  }
}

test "with no frames, a time is read only if it's in seconds, however its unit is written" {
  expect points_in("Time [s],id,x,y\n2,a,0,0") == ["20 a 0 0"]
  expect complaint("time_ms,id,x,y\n2000,a,0,0")
    == "Times have to be in seconds, and the column “time_ms” has another unit."
  for other in ["time_ms", "Time [s]"] {
    expect points_in("{other},time,id,x,y\n7000,2,a,0,0") == ["20 a 0 0"]
  }
}
