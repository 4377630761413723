import test_tabs { css, role }
import ../helpers/steps { ice, open_game }

with test_tabs

test "keys don't reach the ice from behind the help" {
  tab = open_game()
  tab.click("How to play")
  expect tab.is_visible(role(:dialog))
  tab.press("t")
  tab.click("Back to the ice")
  expect not tab.is_visible(role(:dialog)) and tab.name_of(ice()).starts_with("The ice at dawn.")
}

test "the help's list of keys has a heading of its own" {
  tab = open_game()
  tab.click("How to play")
  expect tab.texts(css(".help h3:has(+ .shortcuts)")) == ["Keys"]
}

test "the help explains what choosing a sign does, and what a dimmed one means" {
  tab = open_game()
  tab.click("How to play")
  for words in [
    "a sign that needs as many more skaters as it has open spots seats them all, unless two would meet.",
    "With the pencil in hand, it marks nothing.",
    "a dimmed sign is met and has no open spot left",
  ] {
    expect tab.has_text(css(".help"), words)
  }
}

test "the help explains Suppose and each ending" {
  tab = open_game()
  tab.click("How to play")
  for words in [
    "Press Suppose, and put a skater or a cross on an open spot.",
    "Keep makes the trial marks firm.",
    "Go back restores every mark and note",
    "Rule it out goes back, and puts the opposite mark",
  ] {
    expect tab.has_text(css(".help"), words)
  }
}
