import test_tabs { css, wait }
import ./helpers { open_game }

with test_tabs

test "the day begins with one pitcher, three buds and four rivals" {
  tab = open_game()
  expect tab.count(css(".plant-yours .pitcher")) == 1 and tab.count(css(".bud")) == 3
  expect tab.texts(css(".sign")) == ["Lowii 0", "Rajah 0", "Macro 0", "Ephi 0"]
}

test "a shrew's dial counts the seconds since its meal, and fills as the dropping nears" {
  tab = open_game()
  wait(1s)
  expect tab.texts(css("[data-shrew=pip] .dial-empty text")) == ["–"]
  wait(2.2s)
  expect tab.texts(css("[data-shrew=pip] .dial:not(.dial-ready, .dial-empty) text")) == ["1s"]
  wait(2.3s)
  expect tab.texts(css("[data-shrew=pip] .dial-ready text")) == ["3s"]
  expect tab.attribute(css("[data-shrew=pip] .dial-ring"), "stroke-dasharray") == "51 100"
  expect tab.count(css(".wasted, .catch")) == 0
  wait(3.7s)
  expect tab.texts(css("[data-shrew=pip] .dial-empty text")) == ["7s"]
  expect tab.count(css(".wasted, .catch")) == 1
}

test "a shrew that's coming is joined to the plant, and wears a path once it arrives" {
  tab = open_game()
  path_from_bush = css(`.worn[d="M500 440L640 268"]`)
  wait(2.5s)
  expect tab.attribute(css(".approach"), "stroke") == "#ffd166" and tab.count(path_from_bush) == 0
  wait(1s)
  expect tab.count(css(".approach")) == 0 and tab.attribute(path_from_bush, "stroke-width") == "6"
}

test "the coach talks the player through the first guest" {
  tab = open_game()
  expect tab.texts(css(".coach")) == ["Wait for a shrew with a gold dial to sit on your pitcher."]
  wait(3.6s)
  expect tab.texts(css(".coach")) == ["Pip isn't about to pay. Save your nectar."]
  wait(0.5s)
  expect tab.texts(css(".coach")) == ["Hold Space or the pitcher until Pip's ring closes!"]
}
