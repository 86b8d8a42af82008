// The keyboard's shortcuts.
import widgets/shortcuts { Command }
import ./hand
import ./play
import ./selection { Tool }

pub type Action = use(Tool) | put_back | undo | pause | hurry | run_again | next_evening | help

pub live all = [
  Command { id: Action.use(:cakes), label: "Cakes", keys: "1" },
  Command { id: Action.use(:hedges), label: "Hedges", keys: "2" },
  Command { id: Action.use(:decoys), label: "Decoys", keys: "3" },
  Command { id: Action.put_back, label: "Put the cakes back", keys: "escape" },
  Command { id: Action.undo, label: "Undo a move of the cakes", keys: "u" },
  Command { id: Action.pause, label: "Pause or play", keys: "p" },
  Command { id: Action.hurry, label: "Hurry", keys: "h" },
  Command { id: Action.run_again, label: "Run it again", keys: "r" },
  Command { id: Action.next_evening, label: "Next evening", keys: "n" },
  Command { id: Action.help, label: "How it works", keys: "?" },
]

pub var shows_help = false
var listener = shortcuts.Listener()

pub fn set_help(is_shown: Bool) { @shows_help = is_shown }

pub fn press(key: KeyEvent) {
  wanted = @listener.press(key, @all) else return
  match wanted {
    :use(tool) => selection.choose_tool(tool)
    :put_back => hand.put_back()
    :undo => hand.undo()
    :pause => play.toggle_pause()
    :hurry => play.toggle_hurry()
    :run_again => play.run_again()
    :next_evening => play.start_next_evening()
    :help => set_help(true)
  }
}
