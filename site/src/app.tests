import test_tabs { css, open_tab, wait }
import ./helpers { are_all_inside, open_game, open_season, use_fewest_frames, window_of }
import ./rules/season { Season }

with test_tabs

test "the day begins with one pitcher, three buds and four rivals" {
  set_time_limit(120s)
  tab = open_game()
  expect tab.count(css(".plant-yours .pitcher")) == 1 and tab.count(css(".bud")) == 3
  expect tab.texts(css(".sign")) == ["Lowii 0", "Rajah 0", "Macro 0", "Ephi 0"]
}

test "a shrew's dial counts the seconds since its meal, and fills as the dropping nears" {
  set_time_limit(120s)
  tab = open_game()
  wait(1s)
  expect tab.texts(css("[data-shrew=pip] .dial-empty text")) == ["–"]
  wait(2.2s)
  expect tab.texts(css("[data-shrew=pip] .dial:not(.dial-ready, .dial-empty) text")) == ["1s"]
  wait(2.3s)
  expect tab.texts(css("[data-shrew=pip] .dial-ready text")) == ["3s"]
  expect tab.attribute(css("[data-shrew=pip] .dial-ring"), "stroke-dasharray") == "51 100"
  expect tab.count(css(".wasted, .catch")) == 0
  wait(3.7s)
  expect tab.texts(css("[data-shrew=pip] .dial-empty text")) == ["7s"]
  expect tab.count(css(".wasted, .catch")) == 1
}

test "a shrew that's coming is joined to the plant, and wears a path once it arrives" {
  set_time_limit(120s)
  tab = open_game()
  path_from_bush = css(`.worn[d="M500 440L640 268"]`)
  wait(2.5s)
  expect tab.attribute(css(".approach"), "stroke") == "#ffd166" and tab.count(path_from_bush) == 0
  wait(1s)
  expect tab.count(css(".approach")) == 0 and tab.attribute(path_from_bush, "stroke-width") == "6"
}

test "the coach talks the player through the first guest" {
  set_time_limit(120s)
  tab = open_game()
  expect tab.texts(css(".coach")) == ["Wait for a shrew with a gold dial to sit on your pitcher."]
  wait(3.6s)
  expect tab.texts(css(".coach")) == ["Pip isn't about to pay. Save your nectar."]
  wait(0.5s)
  expect tab.texts(css(".coach")) == ["Hold Space or the pitcher until Pip's ring closes!"]
}

test "the picture and every pitcher's button fit on the screen together" {
  set_time_limit(120s)
  (width, height) = each((360, 640), (844, 390), (1280, 720), (640, 360), (640, 700), (844, 290))
  tab = open_tab("/")
  use_fewest_frames(tab)
  tab.resize(width, height)
  expect not tab.overflows_horizontally(css("html"))
  tab.click("Open for the day")
  expect not tab.overflows_horizontally(css("html"))
  expect are_all_inside(tab, ".stage, .ooze, .top-bar button", window_of(width, height))
}

test "all that's needed to play is in view, in a window of any shape" {
  set_time_limit(400s)
  tab = if each("day", "season") == "day" { open_game() } else { open_season(Season(5, true)) }

  // A button is at its fullest when it has a guest.
  use_fewest_frames(tab)
  wait(4.5s)
  expect tab.count(css(".ooze .dial")) == 1

  // These go from the smallest phones up, and have both sides of each change of layout.
  for width in [320, 360, 380, 381, 480, 568, 640, 641, 760, 980, 981, 1200, 1201] {
    for height in [280, 360, 479, 520, 521, 600, 700, 900] {
      tab.resize(width, height)
      expect are_all_inside(tab, ".top-bar, .stage, .gauge, .ooze", window_of(width, height))
      expect are_all_inside(tab, ".top-bar p, .top-bar button", tab.bounding_box(css(".top-bar")))
      expect are_all_inside(tab, "#pitcher-0 > :not(.patience)", tab.bounding_box("Ooze pitcher 1"))
      expect are_all_inside(tab, "#pitcher-3 > *", tab.bounding_box("Ooze pitcher 4"))
      expect tab.bounding_box(css(".stage")).height >= 100.0
    }
  }
}

test "the picture and the bars show a guest on the pitcher, its puddle and its payment" {
  set_time_limit(120s)
  tab = open_game()
  tab.set_frame_rate(20)
  puddle = css(".plant-yours .puddle")
  expect tab.attribute(puddle, "transform") == "translate(-2 2) scale(0)"
  tab.key_down("1")
  wait(1s)
  expect tab.attribute(puddle, "transform") == "translate(-2 2) scale(1)"
  wait(8.15s)
  expect tab.count(css(`.shrew.licking[transform="translate(300 528) scale(1 1)"]`)) == 1

  // The reserve of 3000 has lost 6 at each of about 114 ticks, and 1 of 24 droppings is caught.
  expect tab.attribute(css(".gauge .bar > div"), "style") == "width: 77%;"
  expect tab.attribute(css(".progress .bar > div"), "style") == "width: 4%;"
}
