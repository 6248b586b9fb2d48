import random
import test_tabs { BrowserTab, css, open_blank_tab, wait }
import ./helpers { is_oozing, open_game, open_season, play_by_the_dials, use_fewest_frames }
import ./rules/places { Pitcher }
import ./rules/players { season_of }

with test_tabs

const first_button = "Ooze pitcher 1"

fn guest(tab: BrowserTab) -> List<Text> { tab.texts(css("#pitcher-0 strong, #pitcher-0 small")) }

test "holding Space keeps a shrew until it pays" {
  set_time_limit(120s)
  tab = open_game()
  wait(3.6s)
  expect guest(tab) == ["Pip", "Too soon"]
  tab.key_down("space")
  wait(1s)
  expect guest(tab) == ["Pip", "Nearly ready!"] and tab.count(css(".shrew.licking")) >= 1
  wait(4.5s)
  expect guest(tab) == ["Pip", "Paid. Let go!"] and tab.texts(css(".catch.yours text")) == ["+1"]

  // That's 110 ticks of licking at 10 and a puddle of 90, less 4 brewed at all but the first.
  expect tab.texts(css(".gauge strong")) == ["11 drops"]
  tab.key_up("space")
  wait(2s)
  expect guest(tab) != ["Pip", "Paid. Let go!"]
}

test "a shrew that's offered nothing leaves, and costs nothing" {
  set_time_limit(120s)
  tab = open_game()
  wait(4.1s)
  expect tab.attribute(css(".patience"), "style") == "width: 50%;"
  wait(0.8s)
  expect guest(tab) == ["Vacant", "Hold to ooze"]
  expect tab.texts(css(".gauge strong")) == ["15 drops"]
}

test "the mouse oozes on the button or on the pitcher, and can let go anywhere" {
  set_time_limit(120s)
  tab = open_game()
  tab.hover(each(first_button, css(".handle")))
  tab.pointer_down()
  expect is_oozing(tab)
  tab.hover(css(".gauge"))
  expect is_oozing(tab)
  tab.pointer_up()
  expect not is_oozing(tab)
}

test "a pitcher oozes until the last thing that holds it lets go" {
  set_time_limit(120s)
  tab = open_blank_tab()
  tab.add_touch_screen()
  tab.visit("/")
  tab.click("Open for the day")
  tab.key_down("1")
  tab.finger_down(first_button, 5.0, 5.0)
  tab.key_up("1")
  expect is_oozing(tab)
  tab.cancel_touch()
  expect not is_oozing(tab)
}

test "Enter holds the button that has the focus" {
  set_time_limit(120s)
  tab = open_game()
  tab.focus(first_button)
  tab.key_down("enter")
  expect is_oozing(tab)
  tab.key_up("enter")
  expect not is_oozing(tab)
}

test "a bud can't ooze, and nor can a browser's shortcut" {
  set_time_limit(120s)
  tab = open_game()
  expect tab.is_disabled("Ooze pitcher 2")
  expect tab.texts(css(".ooze:disabled small")) == ["Opens at 2", "Opens at 6", "Opens at 12"]
  for key in ["2", "5", "0", "Control", "1"] { tab.key_down(key) }
  expect not is_oozing(tab)
}

test "a number key feeds one pitcher, and Space feeds those that have guests" {
  set_time_limit(180s)
  tab = open_game()
  oozing = css(".ooze[aria-pressed=true] kbd")
  play_by_the_dials(
    tab,
    () => tab.count(css(".ooze:not(:disabled)")) == 3 and tab.count(css(".ooze .dial")) == 2,
  )
  tab.key_down("2")
  expect tab.texts(oozing) == ["2"]
  tab.key_up("2")
  tab.key_down("space")
  expect tab.texts(oozing) == tab.texts(css(".ooze:has(.dial) kbd")) and tab.count(oozing) == 2
}

// Returns the width of the puddle on each of the player's lids, from 0.0 to 1.0.
fn puddles(tab: BrowserTab) -> List<F64> {
  List.filled_by(4, pitcher => {
    puddle = css(".plant-yours > g:nth-last-child({4 - pitcher}) .puddle")
    transform = tab.attribute(puddle, "transform") else panic("a puddle has a transform")
    scale = transform.strip_prefix("translate(-2 2) scale(")?.strip_suffix(")")?.to_float()
    scale else panic("a puddle has a scale")
  })
}

test "on a grown plant, each key, button and pitcher oozes on its own lid and no other" {
  set_time_limit(400s)
  tab = open_game()
  oozing = css(".ooze[aria-pressed=true] kbd")
  play_by_the_dials(tab, () => tab.count(css(".ooze:not(:disabled)")) == 4)
  wait(5s)

  for pitcher in 0..4 {
    number = "{pitcher + 1}"
    before = puddles(tab)
    tab.key_down(number)
    wait(1.5s)
    after = puddles(tab)
    expect tab.texts(oozing) == [number] and before[pitcher] < 0.9 < after[pitcher]
    for other in 0..4 { expect other == pitcher or after[other] <= before[other] }
    tab.key_up(number)

    tab.focus("Ooze pitcher {number}")
    tab.key_down("enter")
    expect tab.texts(oozing) == [number]
    tab.key_up("enter")

    for target in ["Ooze pitcher {number}", handle(pitcher)] {
      tab.hover(target)
      tab.pointer_down()
      expect tab.texts(oozing) == [number]
      tab.pointer_up()
    }
  }
}

fn handle(pitcher: Int) -> Text { css(`.handle[x="` + "{238 + 132 * pitcher}" + `"]`) }

fn oozing_pitchers(tab: BrowserTab) -> List<Int> {
  [0, 1, 2, 3].filter(
    pitcher => tab.attribute("Ooze pitcher {pitcher + 1}", "aria-pressed") == "true"
  )
}

fn has_scrolled(tab: BrowserTab) -> Bool { tab.bounding_box(css(".game")).y != 0.0 }

fn hold(tab: BrowserTab, target: Str, finger: Int = 1) {
  box = tab.bounding_box(target)
  tab.finger_down(target, box.width / 2.0, box.height / 2.0, finger: finger)
}

// Slides a finger to a point that's this far from the target's middle.
fn slide(tab: BrowserTab, target: Str, right: F64, down: F64, finger: Int = 1) {
  box = tab.bounding_box(target)
  tab.finger_move(target, box.width / 2.0 + right, box.height / 2.0 + down, finger: finger)
}

// All four pitchers are open on this day.
fn open_second_day() -> BrowserTab {
  tab = open_season(season_of([35]), has_touch_screen: true)
  tab.click("Start day 2")
  tab.resize(390, 700)
  tab
}

test "a finger that slides on a pitcher in the picture keeps its guest until it pays" {
  set_time_limit(120s)
  (width, height) = each((390, 700), (844, 390))
  (right, down) = each((0.0, -20.0), (20.0, 0.0))
  tab = open_game(has_touch_screen: true)
  tab.resize(width, height)
  tab.set_frame_rate(10)
  wait(3.6s)
  expect guest(tab)[0] == "Pip"
  hold(tab, handle(0))
  wait(1s)
  slide(tab, handle(0), right, down)
  wait(4.7s)
  expect tab.texts(css("[role=timer], .progress strong")) == ["1", "Dusk in 2:36"]
  expect is_oozing(tab) and not has_scrolled(tab)
  tab.finger_up()
  expect not is_oozing(tab)
}

test "of two fingers in the picture, one slides and lifts, and only its own pitcher stops" {
  set_time_limit(120s)
  tab = open_second_day()
  hold(tab, handle(0), finger: 1)
  hold(tab, handle(2), finger: 2)
  slide(tab, handle(2), 0.0, -30.0, finger: 2)
  expect oozing_pitchers(tab) == [0, 2]
  tab.finger_up(finger: 2)
  expect oozing_pitchers(tab) == [0]
}

test "a swipe that starts elsewhere in the picture scrolls the page" {
  set_time_limit(120s)
  tab = open_second_day()
  (x, y) = each((10.0, 300.0), (195.0, 180.0), (380.0, 300.0))
  tab.finger_down(css(".stage"), x, y)
  tab.finger_move(css(".stage"), x, y - 150.0)
  expect has_scrolled(tab) and not is_oozing(tab)
}

// `elsewhere` is in the picture, away from the player's pitchers.
type Spot = picture(Pitcher) | button(Pitcher) | elsewhere

fn Spot.target(self) -> Text {
  match self {
    :picture(pitcher) => handle(pitcher)
    :button(pitcher) => "Ooze pitcher {pitcher + 1}"
    :elsewhere => css(".stage")
  }
}

test "just the pitchers that fingers landed on ooze, wherever any finger slides" {
  set_time_limit(240s)
  tab = open_second_day()
  var dice = random.new(each(1, 2)), fingers = Map<Int, Spot>()
  for _ in 0..80 {
    finger = 1 + dice.below(3)
    if not fingers.has(finger) {
      spot: Spot = match dice.below(3) {
        0 => :picture(dice.below(4))
        1 => :button(dice.below(4))
        else => :elsewhere
      }

      hold(tab, spot.target(), finger: finger)
      fingers[finger] = spot
    } else if dice.below(2) == 0 {
      tab.finger_up(finger: finger)
      _ = fingers.swap_remove(finger)
    } else {
      // It goes to any point of the screen.
      stage = tab.bounding_box(css(".stage"))
      (x, y) = (F64(dice.below(390)) - stage.x, F64(dice.below(700)) - stage.y)
      tab.finger_move(css(".stage"), x, y, finger: finger)
    }

    expect oozing_pitchers(tab) == [0, 1, 2, 3].filter(pitcher => {
      fingers.any((_, spot) => spot is :picture(held) | :button(held) and held == pitcher)
    })
  }
}

test "a finger holds a pitcher even if it lands while another is scrolling the page" {
  set_time_limit(120s)
  tab = open_second_day()
  tab.finger_down(css(".stage"), 10.0, 300.0)
  tab.finger_move(css(".stage"), 10.0, 250.0)
  hold(tab, each(handle(1), "Ooze pitcher 2"), finger: 2)
  expect has_scrolled(tab) and oozing_pitchers(tab) == [1]
  tab.finger_up(finger: 1)
  expect oozing_pitchers(tab) == [1]
  tab.finger_up(finger: 2)
  expect not is_oozing(tab)
}

test "a finger lets go of a button whose guest has changed under it" {
  set_time_limit(120s)
  tab = open_game(has_touch_screen: true)
  use_fewest_frames(tab)
  (words, button) = (tab.bounding_box(css("#pitcher-0 strong")), tab.bounding_box(first_button))
  tab.finger_down(first_button, words.x - button.x + 5.0, words.y - button.y + 5.0)
  wait(4s)
  expect guest(tab)[0] == "Pip" and is_oozing(tab)
  tab.finger_up()
  expect not is_oozing(tab)
}

test "Ctrl+P doesn't pause, and a P that's held down pauses once" {
  set_time_limit(120s)
  tab = open_game()
  tab.press("ctrl+p")
  expect not tab.is_visible("Paused")
  tab.key_down("p")
  for _ in 0..3 {
    expect tab.is_visible("Paused")
    tab.key_repeat("p")
  }

  tab.key_up("p")
  expect tab.is_visible("Paused")
}

test "a finger that stays down through a pause oozes again only once it has lifted" {
  set_time_limit(120s)
  target = each(handle(0), first_button)
  tab = open_game(has_touch_screen: true)
  hold(tab, target)
  expect is_oozing(tab)
  tab.press("p")
  expect tab.is_visible("Paused") and not is_oozing(tab)
  tab.press("p")
  slide(tab, target, 5.0, 5.0)
  expect not tab.is_visible("Paused") and not is_oozing(tab)
  tab.finger_up()
  hold(tab, target)
  expect is_oozing(tab)
}
