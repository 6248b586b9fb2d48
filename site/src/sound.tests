import test_tabs { css, wait }
import ./helpers { open_game, use_fewest_frames }

test "sound can be switched on partway, and a catch plays without an error" with test_tabs {
  set_time_limit(120s)
  tab = open_game()
  use_fewest_frames(tab)
  tab.click("Mute")
  tab.key_down("space")
  wait(10s)
  expect tab.texts(css(".progress strong")) == ["1"] and tab.browser_messages().is_empty()
}
