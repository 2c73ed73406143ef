import test_tabs { css, open_tab, wait }

with test_tabs

test "the replay runs at the chosen speed, pauses, and steps by a frame" {
  tab = open_tab("/")
  tab.type("Frame", "0")
  expect tab.texts(css(".marker")).size == 8
  tab.type("Speed of the replay", "4")
  tab.click("Play")
  wait(2040ms)
  tab.click("Pause")
  wait(1s)
  expect tab.texts(css(".clock > *")) == ["0:08.0", "frame 40"]
  tab.click("Step back")
  expect tab.texts(css(".clock > *")) == ["0:07.8", "frame 39"]
}

test "the replay stops at the end, and then plays from the start" {
  tab = open_tab("/")
  tab.type("Frame", "898")
  tab.click("Play")
  wait(1s)
  expect tab.value("Frame") == "900"
  tab.click("Play")
  expect tab.value("Frame") == "0"
}
