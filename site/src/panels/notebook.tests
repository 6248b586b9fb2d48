import test_tabs { BrowserTab, css, wait }
import ../helpers { open_game }

with test_tabs

fn pip_remembers(tab: BrowserTab, site: Site) -> Text {
  tab.attribute(css("#notes-pip .plant-{site.name}"), "aria-label") else ""
}

test "the notes give every shrew's delay, and know of no plant at first" {
  set_time_limit(120s)
  tab = open_game()
  expect tab.texts(css(".notebook li p")) == [
    "Pip takes 7s", "Bunga takes 12s", "Kopi takes 9s", "Tupai takes 15s",
    "Lada takes 6s", "Embun takes 11s", "Nenek takes 19s", "Kilat takes 8s",
  ]
  expect tab.texts(css(".notebook li .memory span")) == List.filled(40, "?")
}

test "the notes follow a shrew around" {
  set_time_limit(120s)
  tab = open_game()
  for (pause, words) in [
    (0.5s, "Off to eat"),
    (1s, "Eating a berry"),
    (1s, "Heading for you"),
    (1.5s, "Sitting on you"),
  ] {
    wait(pause)
    expect tab.texts(css("#notes-pip small, #notes-nenek small")) == [words, "Still asleep"]
  }
}

test "a shrew remembers a snub, once it has left" {
  set_time_limit(120s)
  tab = open_game()
  wait(4.5s)
  expect pip_remembers(tab, :yours) == "You: never visited"
  wait(0.5s)

  // Its hope of 25 licks falls by a quarter, to 18.
  expect pip_remembers(tab, :yours) == "You: 0.9 drops"
  expect tab.attribute(css("#notes-pip .plant-yours i"), "style") == "height: 18%;"
  expect pip_remembers(tab, :rajah) == "Rajah: never visited"
}

test "a shrew remembers a feast" {
  set_time_limit(120s)
  tab = open_game()
  tab.set_frame_rate(20)
  tab.key_down("1")
  wait(9s)
  tab.key_up("1")
  wait(2.5s)

  // Its hope of 25 licks rises halfway to the limit of 100.
  expect pip_remembers(tab, :yours) == "You: 3.1 drops"
}
