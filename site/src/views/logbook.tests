import test_tabs { BrowserTab, css }
import ../helpers/browsing {
  finish_run, heading, move_cakes, news, open_page, read_logbook, run_for, run_from_logbook,
}
import ../rules/festival { whole_run }
import ../rules/luck { opening_seed }
import ../rules/setup { Setup }

with test_tabs

fn runs_listed(tab: BrowserTab) -> List<Text> { read_logbook(tab).map(line => line[0]) }

test "the logbook lists the last 20 finished runs, newest first, until a reload" {
  set_time_limit(30m)
  tab = open_page()
  expect runs_listed(tab) == []
  for next in ["Evening 2", "Evening 3"] {
    finish_run(tab)
    run_for(tab, 3s)
    expect heading(tab) == next
  }

  run_from_logbook(tab, "Evening 1, run 1")
  expect heading(tab) == "Evening 1, run 2"
  finish_run(tab)
  expect news(tab).ends_with("104 of 200 found a cake. That's the same as in run 1.")
  run_for(tab, 3s)
  expect heading(tab) == "Evening 4"
  expect runs_listed(tab) == ["Evening 1, run 2", "Evening 2, run 1", "Evening 1, run 1"]

  for _ in 0..18 {
    finish_run(tab)
    tab.press("n")
  }

  expect runs_listed(tab)
    == List.filled_by(18, i => "Evening {21 - i}, run 1") + ["Evening 1, run 2", "Evening 2, run 1"]

  // The oldest line is still there to be compared with.
  run_from_logbook(tab, "Evening 2, run 1")
  expect heading(tab) == "Evening 2, run 2" and tab.is_visible("Run 1 had fed 0 by now")

  tab.reload()
  expect runs_listed(tab) == []
}

test "a line gives the setup as its run finished, says if it changed on the way, and then stays" {
  set_time_limit(5m)
  tab = open_page()
  tab.press("r")
  tab.click("Hedges")
  tab.click("Hedge the left corner of Owl Corner")
  finish_run(tab)

  tab.press("r")
  run_for(tab, 2.5s)
  for _ in 0..2 { tab.click("Hedge the right corner of Market Cross") }
  finish_run(tab)

  var setup = Setup {}
  setup.hedges[3].left = true
  turns = whole_run(opening_seed, setup).passages
  hunches = "{turns.count(turn => turn.choice.motive == :hunch)}"
  lines = read_logbook(tab)
  expect lines == [
    ["Evening 1, run 3 changed on the way", "104", hunches, "4", "1", "0"],
    ["Evening 1, run 2", "104", hunches, "4", "1", "0"],
  ]

  tab.type("Turns in sight", "6")
  tab.click("Hedge the right corner of Market Cross")
  run_for(tab, 500ms)
  expect read_logbook(tab) == lines

  // A line's evening is run with the present setup, and is set beside its latest run.
  run_from_logbook(tab, "Evening 1, run 2")
  expect heading(tab) == "Evening 1, run 4" and tab.is_visible("Run 3 had fed 0 by now")
  expect tab.is_visible("Walkers see the last 6 turns")
  expect tab.count(css(".round[aria-pressed=true]")) == 2
}

type Doing = move_cakes | put_cakes_back | hedge | decoys | sight | same_sight

test "moving cakes is always a change on the way, and the setup is once anybody has left home" {
  set_time_limit(10m)
  (doing, has_anybody_left, is_a_change) = each(
    (Doing.move_cakes, false, true),
    (Doing.put_cakes_back, true, false),
    (Doing.hedge, true, true),
    (Doing.decoys, false, false),
    (Doing.decoys, true, true),
    (Doing.sight, false, false),
    (Doing.sight, true, true),
    (Doing.same_sight, true, false),
  )
  tab = open_page()
  tab.press("r")

  // That's long enough for just the first to leave.
  if has_anybody_left { run_for(tab, 100ms) }
  match doing {
    :move_cakes => move_cakes(tab, "Poppy", "Lime")
    :put_cakes_back => move_cakes(tab, "Poppy", "Poppy")
    :hedge => {
      tab.click("Hedges")
      tab.click("Hedge the left corner of Owl Corner")
    }
    :decoys => {
      tab.click("Decoys")
      tab.click("Send decoys left at Owl Corner")
    }
    :sight => tab.type("Turns in sight", "5")
    :same_sight => tab.fire_event("Turns in sight", "input")
  }

  finish_run(tab)
  expect runs_listed(tab)
    == [if is_a_change { "Evening 1, run 2 changed on the way" } else { "Evening 1, run 2" }]
}
