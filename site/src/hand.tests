import shading { vec2 }
import test_tabs { css }
import ./helpers/browsing { as_baked, open_page, stall, stocked, zoom_in_on }
import ./helpers/looking { color_at, look, resembles, shows_cakes }
import ./helpers/pointers { Device, Point, middle, on_screen }

with test_tabs

test "one press picks up a stall's cakes, and the next puts them down" {
  tab = open_page()
  expect stocked(tab) == as_baked
  tab.click("Cherry stall, 0 cakes")
  tab.click("Violet stall, 100 cakes")
  tab.click("Plum stall, 0 cakes")
  expect stocked(tab) == ["Plum100", "Poppy100"]

  tab.click("Poppy stall, 100 cakes")
  tab.click("Plum stall, 100 cakes")
  expect stocked(tab) == ["Plum200"]
}

test "dragged cakes follow the pointer, and land on a stall but not in the meadow" {
  set_time_limit(8m)
  tab = open_page(gpu: :drawing)
  Device.mouse.land(tab, middle(tab, stall("Poppy")))
  Device.mouse.slide(tab, on_screen(vec2(38, 40)))
  look(tab)
  expect resembles(color_at(tab, vec2(34, 39.75)), gates.icing(0))
  Device.mouse.lift(tab)
  expect stocked(tab) == as_baked

  Device.mouse.trace(tab, [middle(tab, stall("Poppy")), middle(tab, stall("Lime"))])
  look(tab)
  expect [1, 6, 7].map(gate => shows_cakes(tab, gate)) == [true, true, false]
}

test "a finger can drag cakes too" {
  set_time_limit(8m)
  tab = open_page(gpu: :idle, has_touch_screen: true)
  tab.press("p")
  test_tabs.wait(100ms)

  Device.finger.trace(tab, [middle(tab, stall("Poppy")), middle(tab, stall("Peach"))])
  expect stocked(tab) == ["Peach100", "Violet100"]
  expect tab.count(css(".carrying")) == 0
}

test "cakes that are let go over a panel go back to their stall" {
  set_time_limit(8m)
  tab = open_page(gpu: :drawing)
  Device.mouse.land(tab, middle(tab, stall("Poppy")))
  expect tab.count(css(".carrying")) == 1
  Device.mouse.slide(tab, middle(tab, css(".news")))
  Device.mouse.lift(tab)
  expect tab.count(css(".carrying")) == 0
  expect stocked(tab) == as_baked
}

test "cakes that were picked up on one evening don't move the next one's" {
  tab = open_page()
  tab.click("Poppy stall, 100 cakes")
  tab.click("Next evening")
  expect stocked(tab) == ["Lime100", "Poppy100"]
  tab.click("Cherry stall, 0 cakes")
  expect stocked(tab) == ["Lime100", "Poppy100"]
}

type Gesture = press | drag

// All that can take cakes out of the viewer's hand before they're put down.
type Parting = escape | other_tool | run_again | next_evening | evening_ends | stall_runs_out

test "once the cakes in hand are gone, the hand is empty and moves nothing" {
  set_time_limit(8m)
  (gesture, parting) = (each(Gesture.all), each(Parting.all))
  tab = open_page()
  tab.click("Hurry")

  // On the first evening Violet runs out, and Poppy doesn't.
  Device.mouse.land(
    tab,
    middle(tab, stall(if parting == :stall_runs_out { "Violet" } else { "Poppy" })),
  )
  if gesture == :press { Device.mouse.lift(tab) }
  Device.mouse.slide(tab, middle(tab, stall("Cherry")))
  expect tab.count(css(".carrying")) == 1

  match parting {
    :escape => tab.press("escape")
    :other_tool => tab.press("2")
    :run_again => tab.press("r")
    :next_evening => tab.press("n")
    :evening_ends => play_by_keys(tab, 25s)
    :stall_runs_out => play_by_keys(tab, 22s)
  }

  expect tab.count(css(".carrying")) == 0 and tab.count(css(".stall[aria-pressed=true]")) == 0
  left = stocked(tab)
  if gesture == :press { Device.mouse.land(tab, middle(tab, stall("Cherry"))) }
  Device.mouse.lift(tab)
  expect stocked(tab) == left
}

// The pointer is left as it is.
fn play_by_keys(tab: test_tabs.BrowserTab, time: Duration) {
  tab.press("p")
  test_tabs.wait(time)
  tab.press("p")
}

// The page hears no release if it's outside the window, or if the press opened a menu.
fn press_without_release(tab: test_tabs.BrowserTab, stall: Str) {
  tab.fire_event(stall, "pointerdown")
}

test "a press on a bare stall doesn't finish a drag whose release was never heard" {
  tab = open_page()
  press_without_release(tab, "Poppy stall, 100 cakes")
  tab.click("Lime stall, 0 cakes")
  expect stocked(tab) == as_baked
}

test "cakes that have been picked up can still be dragged" {
  tab = open_page()
  tab.click("Poppy stall, 100 cakes")
  tab.drag("Poppy stall, 100 cakes", "Lime stall, 0 cakes")
  expect stocked(tab) == ["Lime100", "Violet100"]
}

test "cakes that a finger lets go over a panel don't land on a lawn that's behind it" {
  tab = open_page()
  zoom_in_on(tab, "Violet stall, 100 cakes")
  Device.finger.trace(tab, [middle(tab, stall("Violet")), middle(tab, css(".news"))])
  expect stocked(tab) == as_baked
}

type Earlier = nothing | picked_these | picked_others | unheard_release
type Ending = stall | lawn | meadow | panel

test "a drag takes its own stall's cakes to the gate in sight where it ends, or else nowhere" {
  set_time_limit(8m)
  (device, earlier, ending) = (each(Device.all), each(Earlier.all), each(Ending.all))
  (violet, poppy) = ("Violet stall, 100 cakes", "Poppy stall, 100 cakes")
  tab = open_page()
  match earlier {
    :nothing => {}
    :picked_these => tab.click(violet)
    :picked_others => tab.click(poppy)
    :unheard_release => press_without_release(tab, poppy)
  }

  // This brings Rose's lawn behind the panel.
  if ending == :panel { zoom_in_on(tab, violet) }
  end = match ending {
    :stall => on_screen(gates.stall_position(5))
    :lawn => on_screen(gates.stall_position(5) + vec2(0, 10))
    :meadow => on_screen(vec2(28, 50))
    :panel => Point { x: 100.0, y: 600.0 }
  }

  device.trace(tab, [middle(tab, violet), end])
  expect stocked(tab)
    == [if ending is :stall | :lawn { "Rose100" } else { "Violet100" }, "Poppy100"]
  expect tab.count(css(".carrying")) == 0
}

test "a drag ends when it's let go outside the window" {
  tab = open_page()
  press_without_release(tab, "Poppy stall, 100 cakes")
  expect tab.count(css(".carrying")) == 1
  tab.fire_event(css("html"), "pointerup")
  expect tab.count(css(".carrying")) == 0
}
