import test_tabs { BrowserTab, css, wait }
import ./helpers { aim_at, fast_forward, figures, open_game, pixel_of, put_save_text, tap_sand }
import ./rules/keepers { Keeper }

with test_tabs

test "a lesson's figures can be read at the side of a narrow window" {
  tab = open_game()
  tab.resize(360, 740)
  aim_at(tab, -70.0, 300.0)
  expect tab.bounding_box(css(".lesson-figures")).x >= 0.0
}

test "the belly can be seen during a trial on a small phone" {
  tab = open_game(saved: Keeper.doting.game_at_dusk(2, 2))
  tab.resize(320, 640)
  tab.click("Hold the trial")
  mark = tab.bounding_box(css(".belly i:last-of-type"))
  expect mark.x + mark.width <= 320.0
}

// These include the narrowest window for each of the page's layouts.
const widths = [320, 360, 601, 961, 1280]

// The picture's frame hides whatever spills out of it, so the page wouldn't scroll.
fn is_all_in_frame(tab: BrowserTab) -> Bool {
  frame = tab.bounding_box(css(".theater"))
  tab.bounding_boxes(css(".theater *")).all(part => {
    frame.x <= part.x and part.x + part.width <= frame.x + frame.width
  })
}

test "nothing is cut off while aiming, at any width" {
  set_time_limit(120s)
  tab = open_game()
  tab.resize(each(widths), 740)
  tab.click("Deep")
  for bearing in [-70.0, -35.0, 0.0, 35.0, 70.0] {
    aim_at(tab, bearing, 300.0)
    expect tab.count(css(".lesson-figures")) == 1 and is_all_in_frame(tab)
  }
}

test "on a phone the pit, a lesson's figures and Bury here all show, and none covers another" {
  set_time_limit(120s)
  tab = open_game()
  tab.resize(390, 800)
  picture = tab.bounding_box(css("canvas"))
  for (bearing, cm) in [(0.0, 80.0), (-70.0, 300.0), (0.0, 300.0)] {
    tap_sand(tab, bearing, cm)
    (box, button) = (tab.bounding_box(css(".lesson-figures")), tab.bounding_box("Bury here"))
    expect tab.bounding_box(css("canvas")) == picture and picture.y >= 0.0
    expect picture.y + picture.height <= box.y and box.y + box.height <= button.y
    expect button.y + button.height <= 800.0 and is_all_in_frame(tab)
  }
}

test "at any width, Bury here fits, and its coming doesn't move the pit" {
  set_time_limit(120s)
  tab = open_game()
  for width in widths {
    tab.resize(width, 740)
    picture = tab.bounding_box(css("canvas"))
    tap_sand(tab, 70.0, 300.0)
    expect tab.is_visible("Bury here") and is_all_in_frame(tab)
    expect tab.bounding_box(css("canvas")) == picture
    tap_sand(tab, 150.0, 200.0)
  }
}

// A grown kit's ears reach this far up the picture's 620 units when it's level with its lookout.
// It never goes farther back than that, and all of the pit is lower still.
const highest_ear = 135.0

test "above 600 pixels a lesson's figures cover neither the pit, the kit nor any other words" {
  set_time_limit(120s)
  (width, height) = each((1280, 800), (820, 1180), (601, 740), (961, 740), (1280, 600))
  tab = open_game()
  put_save_text(tab, "nonsense")
  tab.resize(width, height)
  picture = tab.bounding_box(css("canvas"))
  expect picture.y >= 0.0 and picture.y + picture.height <= F64(height)
  words = tab.bounding_boxes(css(".scoreboard > *, .refused-save"))
  expect words.size == 3

  for (bearing, cm) in [(0.0, 150.0), (-70.0, 80.0), (70.0, 80.0), (-70.0, 300.0), (70.0, 300.0)] {
    aim_at(tab, bearing, cm)
    box = tab.bounding_box(css(".lesson-figures"))
    expect figures(tab).size == 4 and tab.bounding_box(css("canvas")) == picture
    expect picture.y <= box.y
    expect box.y + box.height <= picture.y + picture.height * highest_ear / 620.0
    expect not words.any(part => part.overlaps(box))
  }

  // A deep beetle's figures are the widest.
  tab.press("3")
  expect not words.any(part => part.overlaps(tab.bounding_box(css(".lesson-figures"))))
}

test "on a phone held sideways, a lesson's figures are next to the pit, and both fit the window" {
  tab = open_game()
  tab.resize(844, 390)
  tab.press_in(css("canvas"), "enter")
  (picture, box) = (tab.bounding_box(css("canvas")), tab.bounding_box(css(".lesson-figures")))
  (_, top_of_pit) = pixel_of(tab, 70.0, 75.0)
  expect picture.y + picture.height <= box.y
  expect box.y + box.height - (picture.y + top_of_pit) <= 390.0
}

test "the whole notebook fits a laptop's window" {
  tab = open_game()
  for height in [700, 720, 746] {
    tab.resize(1280, height)
    notebook = tab.bounding_box(css(".notebook"))
    expect notebook.y + notebook.height <= F64(height)
  }
}

test "the message about a refused save is in the frame, and clear of the scoreboard" {
  set_time_limit(120s)
  tab = open_game()
  put_save_text(tab, "nonsense")
  for width in widths {
    tab.resize(width, 740)
    message = tab.bounding_box(css(".refused-save"))
    expect is_all_in_frame(tab)
    expect not tab.bounding_boxes(css(".scoreboard > *")).any(part => part.overlaps(message))
  }
}

test "nothing is cut off at dusk, in a trial or after it, at any width" {
  set_time_limit(120s)
  (keeper, night) = each((Keeper.doting, 2), (Keeper.careful, 7))
  tab = open_game(saved: keeper.game_at_dusk(2, night))
  for label in ["Fast", "Hold the trial"] {
    tab.click(label)
    fast_forward(tab, 40s)
    for width in widths {
      tab.resize(width, 740)
      expect is_all_in_frame(tab)
    }
  }

  expect tab.is_visible(if keeper == :doting { "Famished" } else { "Rescue another kit" })
}

// How many rows of pixels have lettering in this part of the canvas. The sand is much darker.
fn lettered_rows(tab: BrowserTab, left: Int, top: Int, right: Int, bottom: Int) -> Int {
  List.filled_by(bottom - top, row => F64(top + row)).count(y => {
    List
      .filled_by(right - left, column => F64(left + column))
      .any(x => tab.color_at(css("canvas"), x, y).g > 130)
  })
}

test "the pit's labels are at least 10 pixels high on a phone" {
  set_time_limit(120s)
  tab = open_game()
  tab.resize(390, 800)
  wait(400ms)

  // These are the first characters of "3 m" and "60° W", and the middle of "ahead".
  expect lettered_rows(tab, 356, 130, 370, 149) >= 10
  expect lettered_rows(tab, 2, 188, 16, 212) >= 10
  expect lettered_rows(tab, 180, 239, 194, 251) >= 10
}
