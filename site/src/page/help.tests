import test_tabs
import test_tabs { css, open_tab, role }

with test_tabs

test "keys choose the tool, the pace and the zoom" {
  tab = open_tab("/")
  for (key, button) in [
    ("w", "Warm"), ("s", "Stir"), ("c", "Cool"), ("p", "Pause"), ("f", "Faster"),
  ] {
    expect tab.attribute(button, "aria-pressed") == "false"
    tab.press(key)
    expect tab.attribute(button, "aria-pressed") == "true"
  }

  tab.press("z")
  expect tab.is_visible("Whole planet")
}

test "the dialog says that the planet is made up, and lists the keys" {
  tab = open_tab("/")
  tab.click("About")
  expect tab.has_text(role(:dialog), "This planet is made up")
  expect tab.count(css("dl.shortcuts dt")) == 9
  tab.click("Close")
  expect not tab.is_visible(role(:dialog))
}

test "the dialog suggests the experiment with Sealed, and promises no eruption" {
  tab = open_tab("/")
  tab.click("About")
  for words in ["0:10", "Start from here", "Sealed", "1:00", "Before"] {
    expect tab.has_text(role(:dialog), words)
  }

  expect not tab.has_text(role(:dialog), "erupt")
}

test "the dialog mentions Cold snap" {
  tab = open_tab("/")
  tab.click("About")
  expect tab.has_text(role(:dialog), "press Cold snap")
}

test "holding P leaves the planet paused" {
  tab = open_tab("/")
  tab.key_down("p")
  tab.key_repeat("p")
  expect tab.attribute("Pause", "aria-pressed") == "true"
}

test "a shortcut that's held does no more than it did when it went down" {
  keys = commands[each(0..commands.size)].keys.replace("mod", "ctrl").split('+').list()
  key = keys[keys.size - 1]
  tab = open_tab("/")

  // This leaves two changes to undo, and two to redo.
  for button in ["Sealed", "Thaw", "Blizzard", "Sealed", "Undo", "Undo"] { tab.click(button) }
  for held in keys { tab.key_down(held) }
  once = tab.screen()
  for _ in 0..3 {
    tab.key_repeat(key)
    expect tab.screen() == once
  }
}
