// What earlier versions of the page wrote. These are their own bytes, so leave them as they are.
import test_tabs { BrowserTab }
import ./page_helpers { paste_study }

// `checksum` is the one in the study file that has these points and this work.
pub type EarlierWork { points: Text, work: Text, checksum: u32 }

// From when a study had one ring, and no settings for visits. Asha stands in a ring of 5 m.
pub const before_waters = EarlierWork {
  points: `"points":[{"frame":0,"x":0,"y":0,"fragment":"a"},{"frame":1,"x":0,"y":0,"fragment":"a"},{"frame":2,"x":0,"y":0,"fragment":"a"},{"frame":12,"x":0,"y":0,"fragment":"a"},{"frame":13,"x":0,"y":0,"fragment":"a"},{"frame":24,"x":0,"y":0,"fragment":"a"},{"frame":25,"x":0,"y":0,"fragment":"a"},{"frame":3625,"x":0,"y":0,"fragment":"a"},{"frame":3626,"x":0,"y":0,"fragment":"a"}],"rate":1.000`,
  work: `"work":{"tracks":[0,0,0,0,0,0,0,0,0],"animals":[[0,{"number":0,"name":"Asha"}]],"confirmed":[],"forbidden":[],"water":{"x":0,"y":0,"radius":5000},"limits":{"top_speed":0.003,"longest_gap":10.000},"is_sample":false}`,
  checksum: 1393717398,
}

// From before the Jitter. Asha's steps into frames 1, 3 and 5 are over the top speed of 1.
pub const before_jitter = EarlierWork {
  points: `"points":[{"frame":0,"x":0,"y":0,"fragment":"a"},{"frame":1,"x":1200,"y":0,"fragment":"a"},{"frame":2,"x":1200,"y":0,"fragment":"a"},{"frame":3,"x":2700,"y":0,"fragment":"a"},{"frame":4,"x":2700,"y":0,"fragment":"a"},{"frame":5,"x":4201,"y":0,"fragment":"a"}],"rate":1.000`,
  work: `"work":{"tracks":[0,0,0,0,0,0],"animals":[[0,{"number":0,"name":"Asha"}]],"confirmed":[],"forbidden":[],"waters":[{"name":"Water 1","shape":{"ring":{"x":1200,"y":0,"radius":525}}}],"limits":{"top_speed":1.000,"longest_gap":10.000},"settings":{"longest_break":0.000,"shortest_visit":0.000},"is_sample":false}`,
  checksum: 2193027761,
}

pub fn EarlierWork.open_as_file(self, tab: BrowserTab) {
  body = `{"footage":{` + @points + `,"id":""},` + @work + "\}"
  paste_study(tab, `{"mending_animal_tracks_study":` + body + `,"crc32":` + "{@checksum}\}")
}

pub fn EarlierWork.open_as_saved(self, tab: BrowserTab) {
  tab.store_file("study/work-a", "\{{@work}\}".bytes)
  tab.store_file("study/footage", (`{"footage":{` + @points + `,"id":"-a"}}`).bytes)
  tab.reload()
}
