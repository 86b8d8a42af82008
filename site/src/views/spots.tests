import test_tabs { BrowserTab, css, role, wait }
import ../looking { open_without_picture }

with test_tabs

fn signpost(fork: ForkId) -> Text { "Chart the turns at {names.forks[fork]}" }

// A fork's two buttons, for the tool that's chosen.
fn corners(fork: ForkId) -> Text { css(".round[aria-label$='{names.forks[fork]}']") }

test "a signpost's tooltip leaves its fork's buttons in sight, and the first press on one works" {
  set_time_limit(8m)
  tool = each("Decoys", "Hedges")
  tab = open_without_picture(width: 1280, height: 800)
  tab.click(tool)
  for fork in 0..fork_count {
    tab.hover(signpost(fork))
    wait(2s)
    expect tab.has_text(role(:tooltip), names.forks[fork])
    tip = tab.bounding_box(css(".floating-panel"))
    buttons = tab.bounding_boxes(corners(fork))
    expect buttons.size == 2 and not buttons.any(button => button.overlaps(tip))

    right = buttons[1]
    tab.point_at(css("html"), right.x + right.width / 2.0, right.y + right.height / 2.0)
    tab.pointer_down()
    tab.pointer_up()
    expect tab.count(css(".round[aria-pressed=true]")) == fork + 1
  }
}
