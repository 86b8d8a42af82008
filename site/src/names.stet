// What the townspeople call their gates and forks.
import ./rules/paths { fork_count, gate_count }

pub const gates: [Str; gate_count] = [
  "Cherry", "Lime", "Plum", "Peach", "Mint", "Rose", "Violet", "Poppy",
]

pub const forks: [Str; fork_count] = [
  "Market Cross", "Mill Fork", "Chapel Fork", "Owl Corner", "Hare Corner", "Fox Corner",
  "Wren Corner",
]
