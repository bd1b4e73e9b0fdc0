import test_tabs
import test_tabs { BrowserTab, css, open_tab, role }
import ../helpers { Device, desktop, is_on_screen, open_page, phone, sideways_phone }

with test_tabs

test "keys choose the tool, the pace and the zoom" {
  tab = open_tab("/")
  for (key, button) in [
    ("w", "Warm"), ("s", "Stir"), ("c", "Cool"), ("p", "Pause"), ("f", "Faster"),
  ] {
    expect tab.attribute(button, "aria-pressed") == "false"
    tab.press(key)
    expect tab.attribute(button, "aria-pressed") == "true"
  }

  tab.press("z")
  expect tab.is_visible("Whole planet")
}

test "the dialog says that the planet is made up, and lists the keys" {
  tab = open_tab("/")
  tab.click("About")
  expect tab.has_text(role(:dialog), "This planet is made up")
  expect tab.count(css("dl.shortcuts dt")) == 9
  tab.click("Close")
  expect not tab.is_visible(role(:dialog))
}

// Whether all of an element is in the part of the dialog that shows.
fn is_in_sight(tab: BrowserTab, target: Str) -> Bool {
  (box, frame) = (tab.bounding_box(target), tab.bounding_box(role(:dialog)))
  frame.y <= box.y <= frame.y + frame.height - box.height and is_on_screen(tab, target)
}

fn shows_beginning(tab: BrowserTab) -> Bool {
  [css("dialog h2"), css("dialog p", showing: "This planet is made up")].all(
    part => is_in_sight(tab, part)
  )
}

test "the dialog opens at its title, and does so again after it was read to its end" {
  set_time_limit(3m)
  tab = open_page(each(Device { ..desktop, width: 1280 }, phone, sideways_phone))
  tab.click("About")
  expect shows_beginning(tab)
  tab.scroll_by(role(:dialog), 0.0, 3000.0)
  expect is_in_sight(tab, "Close") and not shows_beginning(tab)
  tab.click("Close")
  tab.press("?")
  expect shows_beginning(tab)
}

test "at any size, the dialog opens at its title, however it's opened and was last closed" {
  set_time_limit(5m)
  tab = open_page(Device { width: 320, height: 568 })
  for (width, height) in [
    (320, 568), (568, 320), (390, 380), (768, 1024), (1280, 400), (1920, 950),
  ] {
    tab.resize(width, height)
    for way in 0..3 {
      match way {
        0 => tab.tap("About")
        1 => tab.press_in("About", "enter")
        else => tab.press_in(css(".stage canvas"), "?")
      }

      expect shows_beginning(tab)

      // The keyboard still reaches Close.
      tab.press("tab")
      expect tab.is_focused("Close") and is_in_sight(tab, "Close")
      tab.press(if way == 0 { "escape" } else { "enter" })
      expect not tab.is_visible(role(:dialog))
    }
  }
}

test "the dialog suggests the experiment with Sealed, and promises no eruption" {
  tab = open_tab("/")
  tab.click("About")
  for words in ["0:10", "Start from here", "Sealed", "1:00", "Before"] {
    expect tab.has_text(role(:dialog), words)
  }

  expect not tab.has_text(role(:dialog), "erupt")
}

test "the dialog mentions Cold snap" {
  tab = open_tab("/")
  tab.click("About")
  expect tab.has_text(role(:dialog), "press Cold snap")
}

test "holding P leaves the planet paused" {
  tab = open_tab("/")
  tab.key_down("p")
  tab.key_repeat("p")
  expect tab.attribute("Pause", "aria-pressed") == "true"
}

test "a shortcut that's held does no more than it did when it went down" {
  keys = commands[each(0..commands.size)].keys.replace("mod", "ctrl").split('+').list()
  key = keys[keys.size - 1]
  tab = open_tab("/")

  // This leaves two changes to undo, and two to redo.
  for button in ["Sealed", "Thaw", "Blizzard", "Sealed", "Undo", "Undo"] { tab.click(button) }
  for held in keys { tab.key_down(held) }
  once = tab.screen()
  for _ in 0..3 {
    tab.key_repeat(key)
    expect tab.screen() == once
  }
}
