// What the townspeople call their gates, forks and evenings.
import ./rules/paths { fork_count, gate_count }
import ./rules/runs { RunId }

pub const gates: [Str; gate_count] = [
  "Cherry", "Lime", "Plum", "Peach", "Mint", "Rose", "Violet", "Poppy",
]

pub const forks: [Str; fork_count] = [
  "Market Cross", "Mill Fork", "Chapel Fork", "Owl Corner", "Hare Corner", "Fox Corner",
  "Wren Corner",
]

pub fn of_run(run: RunId) -> Text { "Evening {run.evening_number}, run {run.number}" }
