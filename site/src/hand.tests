// The cakes in hand: where they land, what empties the hand, and what doesn't.
import shading { vec2 }
import test_tabs { BrowserTab, css, wait }
import ./helpers/browsing {
  as_baked, expect_nothing_to_undo, is_hand_empty, move_cakes, open_page, picked, read_logbook,
  run_for, sign, stall, stocked, zoom_in_on,
}
import ./helpers/looking { color_at, look, resembles, shows_cakes }
import ./helpers/pointers { Device, Point, middle, on_screen }

with test_tabs

// Where the cakes land

test "one press picks up a stall's cakes, and the next puts them down" {
  tab = open_page()
  expect stocked(tab) == as_baked
  tab.click("Cherry stall, 0 cakes")
  tab.click("Violet stall, 100 cakes")
  tab.click("Plum stall, 0 cakes")
  expect stocked(tab) == ["Plum100", "Poppy100"]

  tab.click("Poppy stall, 100 cakes")
  tab.click("Plum stall, 100 cakes")
  expect stocked(tab) == ["Plum200"]
}

test "joined piles move as one, and another run parts them" {
  tab = open_page()
  move_cakes(tab, "Poppy", "Violet")
  expect stocked(tab) == ["Violet200"]
  move_cakes(tab, "Violet", "Mint")
  expect stocked(tab) == ["Mint200"]

  tab.press(each("n", "r"))
  expect tab.texts(css(".stocked b")) == ["100", "100"]
}

test "dragged cakes follow the pointer, and land on a stall but not in the meadow" {
  set_time_limit(8m)
  tab = open_page(gpu: :drawing)
  Device.mouse.land(tab, middle(tab, stall("Poppy")))
  Device.mouse.slide(tab, on_screen(vec2(38, 40)))
  look(tab)
  expect resembles(color_at(tab, vec2(34, 39.75)), gates.icing(0))
  Device.mouse.lift(tab)
  expect stocked(tab) == as_baked

  Device.mouse.trace(tab, [middle(tab, stall("Poppy")), middle(tab, stall("Lime"))])
  look(tab)
  expect [1, 6, 7].map(gate => shows_cakes(tab, gate)) == [true, true, false]
}

test "a finger drags cakes on a touch screen, while the festival goes on" {
  set_time_limit(8m)
  tab = open_page(gpu: :idle, has_touch_screen: true)
  tab.press("p")
  wait(100ms)

  Device.finger.trace(tab, [middle(tab, stall("Poppy")), middle(tab, stall("Peach"))])
  expect stocked(tab) == ["Peach100", "Violet100"]
  expect tab.count(css(".carrying")) == 0
}

// The page hears no release if it's outside the window, or if the press opened a menu.
fn press_without_release(tab: BrowserTab, stall: Str) { tab.fire_event(stall, "pointerdown") }

type Earlier = nothing | picked_these | picked_others | unheard_release
type Ending = stall | lawn | meadow | panel

test "a drag takes its own stall's cakes to the gate in sight where it ends, or else nowhere" {
  set_time_limit(8m)
  (device, earlier, ending) = (each(Device.all), each(Earlier.all), each(Ending.all))
  (violet, poppy) = ("Violet stall, 100 cakes", "Poppy stall, 100 cakes")
  tab = open_page()
  match earlier {
    :nothing => {}
    :picked_these => tab.click(violet)
    :picked_others => tab.click(poppy)
    :unheard_release => press_without_release(tab, poppy)
  }

  // This brings Rose's lawn behind the panel.
  if ending == :panel { zoom_in_on(tab, violet) }
  end = match ending {
    :stall => on_screen(gates.stall_position(5))
    :lawn => on_screen(gates.stall_position(5) + vec2(0, 10))
    :meadow => on_screen(vec2(28, 50))
    :panel => Point { x: 100.0, y: 600.0 }
  }

  device.trace(tab, [middle(tab, violet), end])
  expect stocked(tab)
    == [if ending is :stall | :lawn { "Rose100" } else { "Violet100" }, "Poppy100"]
  expect tab.count(css(".carrying")) == 0
}

// What empties the hand

test "a drag ends with an empty hand, whatever was in it and wherever the pointer has been" {
  set_time_limit(8m)
  (device, held) = (each(Device.all), each("", "Violet", "Poppy"))
  tab = open_page()
  for name in ["Violet", "Mint"] {
    start = middle(tab, stall(name))
    (near, panel) = (start.plus(20.0, 0.0), middle(tab, css(".news")))
    for path in [
      [start, start, near],
      [start, near, start],
      [start, panel, start],
      [start, near, panel],
      [start, panel, panel],
    ] {
      if held != "" { tab.click(stall(held)) }
      device.trace(tab, path)
      expect is_hand_empty(tab) and stocked(tab) == as_baked and tab.is_disabled("Undo")
    }
  }
}

test "cakes that are dragged back to where they began leave the hand" {
  tab = open_page(width: 1280, height: 800)
  (violet, poppy) = (middle(tab, stall("Violet")), middle(tab, stall("Poppy")))
  Device.mouse.trace(tab, [violet, middle(tab, stall("Peach")), violet])
  expect is_hand_empty(tab) and tab.is_disabled("Undo")
  Device.mouse.trace(tab, [poppy, poppy.plus(3.0, 0.0)])
  tab.click(stall("Lime"))
  expect stocked(tab) == ["Lime100", "Violet100"]
}

test "a drag ends when it's let go outside the window" {
  tab = open_page()
  press_without_release(tab, "Poppy stall, 100 cakes")
  expect tab.count(css(".carrying")) == 1
  tab.fire_event(css("html"), "pointerup")
  expect tab.count(css(".carrying")) == 0
}

test "a touch that's canceled in the middle of a drag puts the cakes back" {
  tab = open_page(width: 390, height: 844, has_touch_screen: true)
  Device.finger.land(tab, middle(tab, stall("Violet")))
  Device.finger.slide(tab, middle(tab, stall("Mint")))
  expect not is_hand_empty(tab)
  tab.cancel_touch()
  expect is_hand_empty(tab) and stocked(tab) == as_baked and tab.is_disabled("Undo")

  tab.tap(stall("Mint"))
  expect stocked(tab) == as_baked
  for name in ["Violet", "Mint"] { tab.tap(stall(name)) }
  expect stocked(tab) == ["Mint100", "Poppy100"]
}

test "a press on a bare stall doesn't finish a drag whose release was never heard" {
  tab = open_page()
  press_without_release(tab, "Poppy stall, 100 cakes")
  tab.click("Lime stall, 0 cakes")
  expect stocked(tab) == as_baked
}

// Cakes are only in hand because the latest press picked them up.
test "a press on anything else on the map puts the cakes back" {
  set_time_limit(8m)
  tab = open_page()
  for (tool, target) in [
    ("Cakes", "Chart the turns at Mill Fork"),
    ("Hedges", "Hedge the left corner of Market Cross"),
    ("Decoys", "Send decoys left at Market Cross"),
  ] {
    tab.click(tool)
    for way in 0..3 {
      tab.click(stall("Violet"))
      expect picked(tab) == ["Violet100"]
      match way {
        0 => tab.click(target)
        1 => tab.tap(target)
        else => tab.press_in(target, "enter")
      }

      expect is_hand_empty(tab) and stocked(tab) == as_baked
    }

    expect tab.attribute(target, "aria-pressed") == "true"
  }

  for device in Device.all {
    tab.click(stall("Violet"))
    device.trace(tab, [middle(tab, sign("Mint")).plus(0.0, 30.0)])
    expect is_hand_empty(tab) and stocked(tab) == as_baked
  }
}

// How far the viewer has got with a stall's cakes.
type Stage = pressing | picked_up | dragging

// Unless it's still pressing, this leaves the mouse over Mint, where the cakes would land.
fn Stage.reach(self, tab: BrowserTab, name: Str) {
  Device.mouse.land(tab, middle(tab, stall(name)))
  if self == :picked_up { Device.mouse.lift(tab) }
  if self != :pressing { Device.mouse.slide(tab, middle(tab, stall("Mint"))) }
  expect tab.count(css(".carrying")) == 1
}

// Nothing that was begun can be finished, but a new move works.
fn expect_emptied(tab: BrowserTab, stage: Stage) {
  expect is_hand_empty(tab)
  left = stocked(tab)
  if stage != :picked_up { Device.mouse.lift(tab) }
  expect is_hand_empty(tab)
  tab.click(stall("Mint"))
  expect is_hand_empty(tab) and stocked(tab) == left

  move_cakes(tab, "Poppy", "Mint")
  expect stocked(tab).sorted() == left.map(pile => pile.replace("Poppy", "Mint")).sorted()
  expect stocked(tab) != left
}

test "Escape, a tool, an undo and another run each empty the hand, however far it had got" {
  set_time_limit(8m)
  stage = each(Stage.all)
  (key, other_pile) = each(
    ("escape", "Cherry100"),
    ("1", "Cherry100"),
    ("u", "Violet100"),
    ("r", "Violet100"),
    ("n", "Lime100"),
  )
  tab = open_page()
  move_cakes(tab, "Violet", "Cherry")
  tab.click("Hedges")
  stage.reach(tab, "Poppy")
  tab.press(key)
  expect stocked(tab) == [other_pile, "Poppy100"]
  expect_emptied(tab, stage)
}

test "cakes that were picked up on one evening don't move the next one's" {
  tab = open_page()
  tab.click("Poppy stall, 100 cakes")
  tab.click("Next evening")
  expect stocked(tab) == ["Lime100", "Poppy100"]
  tab.click("Cherry stall, 0 cakes")
  expect stocked(tab) == ["Lime100", "Poppy100"]
}

type Pressing = mouse | finger | space_bar

test "whatever key empties the hand, no press that had already begun can fill it or move cakes" {
  set_time_limit(8m)
  (key, pressing) = (each("escape", "2", "u", "r", "n"), each(Pressing.all))
  device = if pressing == :finger { Device.finger } else { Device.mouse }
  tab = open_page()
  for (is_holding, drags) in [(false, false), (true, false), (false, true), (true, true)] {
    if drags and pressing == :space_bar { continue }

    // This leaves a move to undo. Each evening has its cakes at other stalls.
    tab.press("r")
    names = stocked(tab).map(text => text.replace("100", ""))
    bare = tab.texts(css(".stall:not(.stocked)"))
    move_cakes(tab, names[0], bare[0])
    if is_holding { tab.click(stall(bare[0])) }

    if pressing == :space_bar {
      tab.focus(stall(names[1]))
      tab.key_down("space")
    } else {
      device.land(tab, middle(tab, stall(names[1])))
    }

    tab.press(key)
    (emptied, can_undo) = (stocked(tab), tab.is_enabled("Undo"))
    expect is_hand_empty(tab)
    if drags { device.slide(tab, middle(tab, stall(bare[1]))) }
    expect is_hand_empty(tab)
    if pressing == :space_bar { tab.key_up("space") } else { device.lift(tab) }
    expect is_hand_empty(tab) and stocked(tab) == emptied and tab.is_enabled("Undo") == can_undo
  }
}

// The pointer is left as it is.
fn play_by_keys(tab: BrowserTab, time: Duration) {
  tab.press("p")
  wait(time)
  tab.press("p")
}

test "the hand empties when its stall runs out, and when the next evening comes" {
  set_time_limit(8m)
  stage = each(Stage.all)

  // On the first evening Violet runs out, and Poppy doesn't.
  (name, time) = each(("Violet", 22s), ("Poppy", 25s))
  tab = open_page()
  tab.click("Hurry")
  stage.reach(tab, name)
  play_by_keys(tab, time)
  expect_emptied(tab, stage)
}

test "if the cakes in hand run out during a press, it doesn't pick up others" {
  set_time_limit(8m)
  drags = each(false, true)
  tab = open_page()
  tab.click("Hurry")
  tab.click(stall("Violet"))
  Device.mouse.land(tab, middle(tab, stall("Poppy")))
  play_by_keys(tab, 22s)
  left = stocked(tab)
  expect left.size == 1 and left[0].starts_with("Poppy")
  if drags { Device.mouse.slide(tab, middle(tab, stall("Mint"))) }
  Device.mouse.lift(tab)
  expect is_hand_empty(tab) and stocked(tab) == left
}

// What leaves cakes in hand

test "Pause, Hurry, the slider and the logbook leave the cakes in hand" {
  tab = open_page(width: 1280, height: 800)
  tab.click(stall("Violet"))
  tab.press("h")
  expect tab.attribute("Hurry", "aria-pressed") == "true"
  tab.click("Hurry")
  tab.type("Turns in sight", "2")
  expect read_logbook(tab) == [] and picked(tab) == ["Violet100"]

  run_for(tab, 100ms)
  tab.click(stall("Mint"))
  expect stocked(tab) == ["Mint100", "Poppy100"]
}

test "Escape that closes a dialog leaves the cakes in hand" {
  tab = open_page(width: 1280, height: 800)
  tab.click(stall("Poppy"))
  tab.click("Logbook")
  tab.press("escape")
  expect tab.count(css("dialog")) == 0 and picked(tab) == ["Poppy100"]
}

test "with nothing to undo, U leaves the cakes in hand, even in the middle of a press" {
  stage = each(Stage.all)
  tab = open_page()
  stage.reach(tab, "Poppy")
  expect_nothing_to_undo(tab)
  if stage != :picked_up { Device.mouse.lift(tab) }
  if stage != :dragging { tab.click(stall("Mint")) }
  expect stocked(tab) == ["Mint100", "Violet100"]
}
