// Helpers for tests that open the page and look at its picture.
import shading { Vec2, vec2 }
import test_tabs { BrowserTab, TestColor, css, open_blank_tab, role, wait }
import ./play
import ./rules/festival { Festival }
import ./rules/paths { GateId }
import ./scene/gates
import ./scene/viewport { Viewport }

// Opens the page and pauses it, so that it shows exactly `evening_after(0s)`. The GPU is slow, so
// once the page has charted its lanes, nothing is drawn until a test calls `look`.
pub fn open_festival() -> BrowserTab {
  tab = open_blank_tab()
  tab.add_gpu()
  tab.resize(1120, 700)
  tab.set_frame_rate(10)
  tab.visit("/")
  tab.click("Pause")
  wait(100ms)
  tab.set_gpu_drawing(false)
  tab
}

pub fn run_for(tab: BrowserTab, time: Duration) {
  click_button(tab, "Play")
  wait(time)
  click_button(tab, "Pause")
}

// A button's tooltip may be showing, and has the same words.
fn click_button(tab: BrowserTab, label: Str) { tab.click(role(:button, label)) }

// What the page should be showing when it has run for this long, if nobody has meddled.
pub fn evening_after(time: Duration) -> Festival {
  var evening = play.opening()
  for _ in 0..time.ms() * 60 / 1000 { evening.step() }
  evening
}

pub fn look(tab: BrowserTab) {
  tab.set_gpu_drawing(true)
  wait(100ms)
  tab.set_gpu_drawing(false)
}

pub fn on_screen(at: Vec2) -> (F64, F64) {
  pixel = Viewport { size: vec2(1120, 700) }.to_screen(at)
  (F64(pixel.x), F64(pixel.y))
}

// The color that's drawn at a point on the map.
pub fn color_at(tab: BrowserTab, at: Vec2) -> TestColor {
  (x, y) = on_screen(at)
  tab.color_at(css("canvas"), x, y)
}

pub fn is_green(color: TestColor) -> Bool { color.g > color.r + 10 and color.g > color.b }

pub fn is_cobble(color: TestColor) -> Bool { color.g < color.r < 110 and color.g < color.b }

// Whether a color could be this paint, under some light.
pub fn resembles(color: TestColor, paint: shading.Rgb) -> Bool {
  (seen, wanted) = (shading.vec3(F32(color.r), F32(color.g), F32(color.b)), paint.to_srgb())
  likeness =
    seen.normalize_or_zero().dot(shading.vec3(wanted.r, wanted.g, wanted.b).normalize_or_zero())
  seen.length() > 130 and likeness > 0.985
}

pub fn is_gold(color: TestColor) -> Bool { color.r > 170 and color.g > 120 and color.b < 100 }

pub fn is_blue(color: TestColor) -> Bool { color.b > 180 and color.r < 110 }

// Whether the first cupcake on a stall's counter, which has pink icing, is in the picture.
pub fn shows_cakes(tab: BrowserTab, gate: GateId) -> Bool {
  resembles(color_at(tab, gates.stall_position(gate) - vec2(4, 3.25)), gates.icing(0))
}

pub fn point_at(tab: BrowserTab, at: Vec2) {
  (x, y) = on_screen(at)
  tab.point_at(css(".map"), x, y)
}

// Zooms in as far as the view goes, and leaves the target's middle where it is on the screen.
pub fn zoom_in_on(tab: BrowserTab, target: Str) {
  for _ in 0..8 { tab.scroll_by(target, 0.0, -300.0) }
}

// Opens the page with no GPU, paused, which is much quicker for a test that only reads its text.
pub fn open_without_picture(width: Int = 1120, height: Int = 700) -> BrowserTab {
  tab = open_blank_tab()
  tab.resize(width, height)
  tab.set_frame_rate(10)
  tab.visit("/")
  tab.click("Pause")
  wait(100ms)
  tab
}

// Hurries a paused page until its run has finished, and leaves it paused in the fireworks.
pub fn finish_run(tab: BrowserTab) {
  if tab.attribute(role(:button, "Hurry"), "aria-pressed") != "true" { click_button(tab, "Hurry") }
  click_button(tab, "Play")
  while not news(tab).starts_with("The evening is over.") { wait(1s) }
  click_button(tab, "Pause")
}

pub fn news(tab: BrowserTab) -> Text { tab.texts(css(".news")).join("") }

pub fn heading(tab: BrowserTab) -> Text { tab.texts(css(".ledger header h2")).join("") }

pub const as_baked: List<Text> = ["Violet100", "Poppy100"]

pub fn stocked(tab: BrowserTab) -> List<Text> { tab.texts(css(".stocked")) }

pub fn stall(name: Str) -> Text { css(".stall[aria-label^={name}]") }

pub fn move_cakes(tab: BrowserTab, from: Str, to: Str) {
  tab.click(stall(from))
  tab.click(stall(to))
}
