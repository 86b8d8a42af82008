// Presses and drags on the stalls, and what each leaves in the hand.
import test_tabs { BrowserTab, css }
import ./helpers/browsing {
  as_baked, is_hand_empty, move_cakes, open_page, picked, run_for, sign, stall, stocked,
}
import ./helpers/pointers { Device, Point, ends, middle }

with test_tabs

test "a tap that rolls off the edge of a stall picks up its cakes" {
  (width, height) = each((360, 740), (390, 844))
  tab = open_page(width: width, height: height)
  edge = ends(tab, stall("Violet"))[1].plus(-1.0, 0.0)
  Device.finger.trace(tab, [edge, edge.plus(6.0, 0.0)])
  expect stocked(tab) == as_baked and picked(tab) == ["Violet100"] and tab.is_disabled("Undo")
  tab.tap(stall("Mint"))
  expect stocked(tab) == ["Mint100", "Poppy100"]
}

test "a press on the end of a sign picks up that stall's cakes" {
  device = each(Device.all)
  tab = open_page(width: 568, height: 320)
  device.trace(tab, [ends(tab, sign("Poppy"))[0]])
  device.trace(tab, [middle(tab, stall("Mint"))])
  expect stocked(tab) == ["Mint100", "Violet100"]
}

test "on the smallest screen, a drag to the next stall is one move" {
  tab = open_page(width: 568, height: 320)
  Device.finger.trace(tab, [middle(tab, stall("Violet")), middle(tab, stall("Poppy"))])
  expect stocked(tab) == ["Poppy200"] and is_hand_empty(tab)
  tab.click("Undo")
  expect stocked(tab) == as_baked and tab.is_disabled("Undo")
}

test "what strays 10 pixels at most is a press where it began, and what strays further is a drag" {
  set_time_limit(8m)
  (device, is_holding) = (each(Device.all), each(false, true))
  tab = open_page(width: 568, height: 320)
  violet = middle(tab, stall("Violet"))
  for start in ends(tab, stall("Poppy")) + ends(tab, sign("Poppy")) {
    for (x, y) in [(0.0, 0.0), (-10.0, 0.0), (6.0, 8.0), (0.0, -11.0)] {
      if is_holding { device.trace(tab, [violet]) }
      from = Point { x: start.x.floor(), y: start.y.floor() }
      device.trace(tab, [from, from.plus(x, y)])
      if y == -11.0 {
        expect is_hand_empty(tab)
      } else if is_holding {
        expect stocked(tab) == ["Poppy200"] and is_hand_empty(tab)
      } else {
        expect stocked(tab) == as_baked and picked(tab) == ["Poppy100"]
      }

      // It made one move at most.
      tab.press("u")
      expect stocked(tab) == as_baked and tab.is_disabled("Undo")
      tab.press("escape")
    }
  }
}

test "cakes that are dragged back to where they began leave the hand" {
  tab = open_page(width: 1280, height: 800)
  (violet, poppy) = (middle(tab, stall("Violet")), middle(tab, stall("Poppy")))
  Device.mouse.trace(tab, [violet, middle(tab, stall("Peach")), violet])
  expect is_hand_empty(tab) and tab.is_disabled("Undo")
  Device.mouse.trace(tab, [poppy, poppy.plus(3.0, 0.0)])
  tab.click(stall("Lime"))
  expect stocked(tab) == ["Lime100", "Violet100"]
}

test "a drag ends with an empty hand, whatever was in it and wherever the pointer has been" {
  set_time_limit(8m)
  (device, held) = (each(Device.all), each("", "Violet", "Poppy"))
  tab = open_page()
  for name in ["Violet", "Mint"] {
    start = middle(tab, stall(name))
    (near, panel) = (start.plus(20.0, 0.0), middle(tab, css(".news")))
    for path in [
      [start, start, near],
      [start, near, start],
      [start, panel, start],
      [start, near, panel],
    ] {
      if held != "" { tab.click(stall(held)) }
      device.trace(tab, path)
      expect is_hand_empty(tab) and stocked(tab) == as_baked and tab.is_disabled("Undo")
    }
  }
}

// Cakes are only in hand because the latest press picked them up.
test "a press on anything else on the map puts the cakes back" {
  set_time_limit(8m)
  tab = open_page()
  for (tool, target) in [
    ("Cakes", "Chart the turns at Mill Fork"),
    ("Hedges", "Hedge the left corner of Market Cross"),
    ("Decoys", "Send decoys left at Market Cross"),
  ] {
    tab.click(tool)
    for way in 0..3 {
      tab.click(stall("Violet"))
      expect picked(tab) == ["Violet100"]
      match way {
        0 => tab.click(target)
        1 => tab.tap(target)
        else => tab.press_in(target, "enter")
      }

      expect is_hand_empty(tab) and stocked(tab) == as_baked
    }

    expect tab.attribute(target, "aria-pressed") == "true"
  }

  for device in Device.all {
    tab.click(stall("Violet"))
    device.trace(tab, [middle(tab, sign("Mint")).plus(0.0, 30.0)])
    expect is_hand_empty(tab) and stocked(tab) == as_baked
  }
}

test "the panels can be used with cakes in hand" {
  tab = open_page()
  tab.click(stall("Violet"))
  run_for(tab, 100ms)
  tab.click(stall("Mint"))
  expect stocked(tab) == ["Mint100", "Poppy100"]
}

test "a hand that's emptied during a press stays empty" {
  (key, other) = each(("u", "Violet100"), ("r", "Violet100"), ("escape", "Cherry100"))
  tab = open_page()
  move_cakes(tab, "Violet", "Cherry")
  Device.mouse.land(tab, middle(tab, stall("Poppy")))
  tab.press(key)
  Device.mouse.lift(tab)
  expect is_hand_empty(tab)
  tab.click(stall("Mint"))
  expect is_hand_empty(tab) and stocked(tab) == [other, "Poppy100"]
  move_cakes(tab, "Poppy", "Mint")
  expect stocked(tab).has(other) and stocked(tab).has("Mint100")
}

test "with nothing to undo, U doesn't interrupt a press" {
  tab = open_page()
  Device.mouse.land(tab, middle(tab, stall("Poppy")))
  tab.press("u")
  Device.mouse.lift(tab)
  tab.click(stall("Mint"))
  expect stocked(tab) == ["Mint100", "Violet100"]
}

type Pressing = mouse | finger | space_bar

test "whatever key empties the hand, no press that had already begun can fill it or move cakes" {
  set_time_limit(8m)
  (key, pressing) = (each("escape", "2", "u", "r", "n"), each(Pressing.all))
  device = if pressing == :finger { Device.finger } else { Device.mouse }
  tab = open_page()
  for (is_holding, drags) in [(false, false), (true, false), (false, true), (true, true)] {
    if drags and pressing == :space_bar { continue }

    // This leaves a move to undo. Each evening has its cakes at other stalls.
    tab.press("r")
    names = stocked(tab).map(text => text.replace("100", ""))
    bare = tab.texts(css(".stall:not(.stocked)"))
    move_cakes(tab, names[0], bare[0])
    if is_holding { tab.click(stall(bare[0])) }

    if pressing == :space_bar {
      tab.focus(stall(names[1]))
      tab.key_down("space")
    } else {
      device.land(tab, middle(tab, stall(names[1])))
    }

    tab.press(key)
    (emptied, can_undo) = (stocked(tab), tab.is_enabled("Undo"))
    expect is_hand_empty(tab)
    if drags { device.slide(tab, middle(tab, stall(bare[1]))) }
    expect is_hand_empty(tab)
    if pressing == :space_bar { tab.key_up("space") } else { device.lift(tab) }
    expect is_hand_empty(tab) and stocked(tab) == emptied and tab.is_enabled("Undo") == can_undo
  }
}

test "if the cakes in hand run out during a press, it doesn't pick up others" {
  set_time_limit(8m)
  drags = each(false, true)
  tab = open_page()
  tab.click("Hurry")
  tab.click(stall("Violet"))
  Device.mouse.land(tab, middle(tab, stall("Poppy")))
  tab.press("p")
  test_tabs.wait(22s)
  tab.press("p")
  left = stocked(tab)
  expect left.size == 1 and left[0].starts_with("Poppy")
  if drags { Device.mouse.slide(tab, middle(tab, stall("Mint"))) }
  Device.mouse.lift(tab)
  expect is_hand_empty(tab) and stocked(tab) == left
}

test "Enter and the space bar each make one press, and so does a click with Ctrl held" {
  way = each("enter", "space", "ctrl")
  tab = open_page()
  if way == "ctrl" { tab.key_down("ctrl") }
  for (name, held) in [("Violet", 1), ("Mint", 0)] {
    if way == "ctrl" { tab.click(stall(name)) } else { tab.press_in(stall(name), way) }
    expect picked(tab).size == held
  }

  expect stocked(tab) == ["Mint100", "Poppy100"]
}

test "a press that opens the browser's menu leaves the hand empty, and moves nothing" {
  tab = open_page()
  tab.click(stall("Violet"))
  tab.right_click(stall("Mint"))
  expect is_hand_empty(tab) and stocked(tab) == as_baked

  // The menu can open with the main button down too, as it does for Ctrl on a Mac.
  Device.mouse.land(tab, middle(tab, stall("Poppy")))
  expect not is_hand_empty(tab)
  tab.fire_event(stall("Poppy"), "contextmenu")
  expect is_hand_empty(tab)
}

test "a held U goes on undoing, and a held space bar is one press" {
  tab = open_page()
  move_cakes(tab, "Violet", "Cherry")
  move_cakes(tab, "Poppy", "Lime")
  tab.key_down("u")
  tab.key_repeat("u")
  tab.key_up("u")
  expect stocked(tab) == as_baked

  tab.focus(stall("Poppy"))
  tab.key_down("space")
  tab.key_repeat("space")
  tab.key_up("space")
  expect picked(tab) == ["Poppy100"]
}
