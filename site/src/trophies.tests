import test_tabs { BrowserTab, css }
import ./helpers/browsing { move_cakes, news, open_page, run_for }
import ./rules/paths { Side }

with test_tabs

// Decoys lead the way round a corner, and a hedge hides anyone who doesn't follow them.
fn steer(tab: BrowserTab, fork: Str, side: Side) {
  tab.click("Decoys")
  tab.click("Send decoys {side.name} at {fork}")
  tab.click("Hedges")
  tab.click("Hedge the {side.other().name} corner of {fork}")
}

// These two arrange the first evening so that it meets a dare, and leave it paused.
fn plan_goose_chase(tab: BrowserTab) {
  steer(tab, "Market Cross", :left)
  tab.type("Turns in sight", "6")
  tab.click("Hurry")
}

fn plan_feast(tab: BrowserTab) {
  for from in ["Violet", "Poppy"] { move_cakes(tab, from, "Plum") }
  steer(tab, "Market Cross", :left)
  steer(tab, "Mill Fork", :right)
  steer(tab, "Hare Corner", :left)
  tab.type("Turns in sight", "6")
  tab.click("Hurry")
}

// Either of those evenings is in the middle of its fireworks by then.
const until_fireworks = 22s

fn win_goose_chase(tab: BrowserTab) {
  plan_goose_chase(tab)
  run_for(tab, until_fireworks)
  expect news(tab) == "The evening is over. 0 of 200 found a cake."
}

fn reload(tab: BrowserTab) {
  tab.reload()
  tab.click("Pause")
}

fn is_announced(tab: BrowserTab) -> Bool { tab.has_text(css("body"), "You won a dare") }

// Checks both the button's count and the list's badges.
fn expect_won(tab: BrowserTab, dares: [Dare]) {
  expect tab.texts("Dares") == ["{dares.size}/4"]
  tab.click("Dares")
  expect tab.texts(css("li:has(.badge) small")) == dares.map(dare => Text(dare.goal))
  tab.click("Close")
}

test "a reload keeps a won dare, and nothing else" {
  tab = open_page()
  win_goose_chase(tab)
  expect is_announced(tab)
  tab.click("Next evening")
  tab.click("Hedge the left corner of Owl Corner")

  reload(tab)
  expect_won(tab, [:goose_chase])
  expect not is_announced(tab)
  expect tab.is_visible("Evening 1") and tab.is_visible("Walkers see the last 4 turns")
  expect tab.texts(css("figure li")) == ["hunch 4", "imitation 19", "coin toss 1", "decoy 0"]
  for tool in ["Hedges", "Decoys"] {
    tab.click(tool)
    expect tab.count(css(".round[aria-pressed=false]")) == 14
  }

  // It isn't announced again even if it's met again.
  win_goose_chase(tab)
  expect not is_announced(tab)
  expect_won(tab, [:goose_chase])
}

test "dares that were saved on an earlier visit show as won" {
  tab = open_page()
  for name in ["feast", "goose_chase", "grand_tour", "own_minds"] {
    tab.store(:local, "dares/{name}", "won")
  }

  tab.close()
  expect_won(open_page(), Dare.all)
}

test "a win in one tab never loses a win from another, even at the same moment" {
  set_time_limit(5m)
  is_at_once = each(false, true)
  (one, other) = (open_page(), open_page())
  plan_feast(one)
  plan_goose_chase(other)
  if is_at_once {
    // Every run of an evening is as long as any other, so both end in one frame.
    one.click("Play")
    run_for(other, until_fireworks)
    one.click("Pause")
  } else {
    run_for(one, until_fireworks)
    run_for(other, until_fireworks)
  }

  for tab in [one, other] {
    expect_won(tab, [:feast, :goose_chase])
    reload(tab)
    expect_won(tab, [:feast, :goose_chase])
  }
}

test "a tab that hasn't heard of other tabs' wins keeps them, and doesn't announce them" {
  tab = open_page()
  for name in ["feast", "goose_chase"] { tab.store(:local, "dares/{name}", "won", is_heard: false) }
  win_goose_chase(tab)
  expect not is_announced(tab)
  reload(tab)
  expect_won(tab, [:feast, :goose_chase])
}

test "if what was saved is nonsense, no dare shows as won, and one can be won and kept" {
  tab = open_page()
  for i, nonsense in ["\{nonsense", "", "true", "wont"] {
    tab.store(:local, key_of(Dare.all[i]), nonsense)
  }

  reload(tab)
  expect_won(tab, [])
  win_goose_chase(tab)
  expect is_announced(tab)
  expect_won(tab, [:goose_chase])
  reload(tab)
  expect_won(tab, [:goose_chase])
}

test "if nothing can be saved, a dare is won for that visit" {
  tab = open_page()
  tab.set_storage_full(true)
  win_goose_chase(tab)
  expect is_announced(tab) and tab.stored_keys(:local) == []

  run_for(tab, 3s)
  expect tab.is_visible("Evening 2")
  expect_won(tab, [:goose_chase])

  // Another tab has better luck.
  tab.store(:local, "dares/feast", "won")
  expect_won(tab, [:feast, :goose_chase])
}

fn start_again(tab: BrowserTab, answer: Str) {
  tab.click("Dares")
  tab.click("Start the dares again")
  tab.click(answer)
  tab.click("Close")
}

test "starting again asks first, and an evening that has ended doesn't win the dares back" {
  tab = open_page()
  win_goose_chase(tab)
  start_again(tab, "Keep them")
  expect_won(tab, [:goose_chase])

  start_again(tab, "Clear them")
  expect_won(tab, [])
  expect tab.is_visible("Evening 1")
  run_for(tab, 3s)
  expect tab.is_visible("Evening 2")
  expect_won(tab, [])
  reload(tab)
  expect_won(tab, [])
}

test "starting again clears every dare, even in full storage" {
  tab = open_page()
  for dare in Dare.all { tab.store(:local, key_of(dare), "won") }
  expect_won(tab, Dare.all)
  tab.set_storage_full(each(false, true))
  start_again(tab, "Clear them")
  expect_won(tab, [])
  reload(tab)
  expect_won(tab, [])
}

test "starting again in any tab clears a win for good, whether or not it could be saved" {
  set_time_limit(5m)
  (winner, other) = (open_page(), open_page())
  is_full = each(false, true)
  for tab in [winner, other] { tab.set_storage_full(is_full) }
  win_goose_chase(winner)
  expect_won(winner, [:goose_chase])

  start_again(each(winner, other), "Clear them")
  run_for(winner, 3s)
  expect winner.is_visible("Evening 2")
  for tab in [winner, other] { expect_won(tab, []) }
  expect winner.stored_keys(:local) == []
}

test "an evening that's still going when the dares are cleared can win one afresh" {
  tab = open_page()
  for dare in Dare.all { tab.store(:local, key_of(dare), "won") }
  plan_goose_chase(tab)
  run_for(tab, 20s)
  start_again(tab, "Clear them")
  run_for(tab, 2s)
  expect is_announced(tab)
  reload(tab)
  expect_won(tab, [:goose_chase])
}

test "a tab that slept through a clearing stops showing the dares when it's shown again" {
  tab = open_page()
  tab.store(:local, key_of(:feast), "won")
  expect_won(tab, [:feast])
  tab.hide()
  tab.store(:local, key_of(:feast), none, is_heard: false)
  tab.show()
  expect_won(tab, [])
}
