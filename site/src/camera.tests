import test_tabs { css, wait }
import ./helpers/browsing { open_page, stall, zoom_in_on }
import ./helpers/looking { look, resembles }
import ./helpers/pointers { Device, on_screen }
import ./scene/gates

with test_tabs

test "the picture and its buttons zoom and pan together" {
  set_time_limit(8m)
  tab = open_page(gpu: :drawing)
  before = tab.bounding_box("Plum stall, 0 cakes")

  tab.scroll_by(css(".map"), 0.0, -300.0)

  // That takes the stalls off the top of the window, and a drag brings them back.
  Device.mouse.trace(tab, [on_screen(shading.vec2(0, 40)), on_screen(shading.vec2(0, 70))])
  look(tab)

  stall = tab.bounding_box("Plum stall, 0 cakes")
  expect stall.width > before.width * 1.2

  // The awning's middle stripe is a fifth of the way down the button.
  awning = tab.color_at(css("canvas"), stall.x + stall.width / 2.0, stall.y + stall.height * 0.22)
  expect resembles(awning, gates.colors[2])
}

test "the buttons fit the window even while there's no GPU" {
  tab = open_page()
  for (width, height) in [(1120, 700), (1920, 1080)] {
    tab.resize(width, height)
    wait(200ms)
    (first, last) =
      (tab.bounding_box("Cherry stall, 0 cakes"), tab.bounding_box("Poppy stall, 100 cakes"))
    expect (first.x + last.x + last.width - F64(width)).abs() < 1.0
    expect last.x - first.x > F64(width) / 2.0
  }
}

test "a keyboard can zoom in, look around and zoom out again" {
  tab = open_page()
  whole = tab.bounding_box("Plum stall, 0 cakes")
  tab.focus(css("canvas"))
  expect tab.is_focused(css("canvas"))

  tab.press("+")
  closer = tab.bounding_box("Plum stall, 0 cakes")
  expect closer.width > whole.width * 1.1

  tab.press("left")
  tab.press("up")
  moved = tab.bounding_box("Plum stall, 0 cakes")
  expect moved.x > closer.x and moved.y > closer.y

  tab.press("0")
  expect tab.bounding_box("Plum stall, 0 cakes") == whole
}

test "a zoomed view doesn't follow the keyboard's focus, and 0 shows it all again" {
  tab = open_page(width: 1280, height: 800)
  whole = tab.bounding_boxes(css(".spot"))
  zoom_in_on(tab, stall("Violet"))
  closest = tab.bounding_boxes(css(".spot"))
  expect tab.bounding_box(stall("Cherry")).x < -1000.0

  tab.focus(stall("Cherry"))
  expect tab.is_focused(stall("Cherry")) and tab.bounding_boxes(css(".spot")) == closest
  tab.press_in(css("canvas"), "0")
  expect tab.bounding_boxes(css(".spot")) == whole
}
