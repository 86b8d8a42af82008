// Helpers for tests that open the page, work its controls and read its text.
import test_tabs { BrowserTab, css, open_blank_tab, role, wait }
import ../rules/festival { Festival, first_evening_at }
import ../rules/paths { Side }

// A test that only reads text is much quicker with no GPU. The notice that there's none lies across
// a small map, and an idle GPU avoids that. A drawing GPU is slow, so once the page has charted its
// lanes, it draws nothing until a test calls `look`.
pub type Gpu = absent | idle | drawing

// Opens the page and pauses it, before any of the festival's time has passed.
pub fn open_page(
  width: Int = 1120,
  height: Int = 700,
  gpu: Gpu = :absent,
  has_touch_screen: Bool = false,
) -> BrowserTab {
  tab = open_blank_tab()
  if gpu != :absent { tab.add_gpu() }
  if gpu == :idle { tab.set_gpu_drawing(false) }
  if has_touch_screen { tab.add_touch_screen() }
  tab.resize(width, height)
  tab.set_frame_rate(10)
  tab.visit("/")
  tab.click("Pause")
  wait(100ms)
  if gpu == :drawing { tab.set_gpu_drawing(false) }
  tab
}

// What the page should be showing when it has run for this long, if nobody has meddled. It opens 13
// seconds in.
pub fn festival_after(time: Duration) -> Festival {
  first_evening_at((13s + time).ms() * 60 / 1000)
}

pub fn run_for(tab: BrowserTab, time: Duration) {
  click_button(tab, "Play")
  wait(time)
  click_button(tab, "Pause")
}

// A button's tooltip may be showing, and has the same words.
fn click_button(tab: BrowserTab, label: Str) { tab.click(role(:button, label)) }

// Hurries a paused page until its run has finished, and leaves it paused in the fireworks.
pub fn finish_run(tab: BrowserTab) {
  if tab.attribute(role(:button, "Hurry"), "aria-pressed") != "true" { click_button(tab, "Hurry") }
  click_button(tab, "Play")
  while not news(tab).starts_with("The evening is over.") { wait(1s) }
  click_button(tab, "Pause")
}

// Zooms in as far as the view goes, and leaves the target's middle where it is on the screen.
pub fn zoom_in_on(tab: BrowserTab, target: Str) {
  for _ in 0..8 { tab.scroll_by(target, 0.0, -300.0) }
}

pub fn stall(name: Str) -> Text { css(".stall[aria-label^={name}]") }

pub fn sign(name: Str) -> Text { css(".stall[aria-label^={name}] .sign") }

pub fn move_cakes(tab: BrowserTab, from: Str, to: Str) {
  tab.click(stall(from))
  tab.click(stall(to))
}

pub fn toggle_market_hedges(tab: BrowserTab) {
  tab.click("Hedges")
  for side in Side.all { tab.click("Hedge the {side.name} corner of Market Cross") }
}

pub fn news(tab: BrowserTab) -> Text { tab.texts(css(".news")).join("") }

pub fn heading(tab: BrowserTab) -> Text { tab.texts(css(".ledger header h2")).join("") }

pub fn comparison(tab: BrowserTab) -> List<Text> { tab.texts(css(".comparison p")) }

pub const as_baked: List<Text> = ["Violet100", "Poppy100"]

pub fn stocked(tab: BrowserTab) -> List<Text> { tab.texts(css(".stocked")) }

// The stall whose cakes a press has picked up.
pub fn picked(tab: BrowserTab) -> List<Text> { tab.texts(css(".stall[aria-pressed=true]")) }

pub fn is_hand_empty(tab: BrowserTab) -> Bool {
  tab.count(css(".carrying")) == 0 and picked(tab) == []
}

// Each line's run, then its fed, hunches, sight, hedges and troupes.
pub fn read_logbook(tab: BrowserTab) -> List<List<Text>> {
  tab.click("Logbook")
  lines = tab.texts(css("dialog td")).chunks(7).map(cells => cells[..6].map(cell => Text(cell)))
  expect tab.is_visible("No runs have finished yet.") == lines.is_empty()
  tab.click("Close")
  lines
}

pub fn run_from_logbook(tab: BrowserTab, run: Str) {
  tab.click("Logbook")
  tab.click("Run it again: {run}")
  expect tab.count(css("dialog")) == 0
}

// This isn't the whole screen, where the tooltip of the last button pressed may turn up.
pub fn expect_nothing_to_undo(tab: BrowserTab) {
  expect tab.is_disabled("Undo")
  shown = tab.texts(css(".map, .panel"))
  tab.press("u")
  expect tab.texts(css(".map, .panel")) == shown
}
