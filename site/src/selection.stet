// The tool that the viewer has chosen, and the fork whose turns are charted.
import ./hand
import ./rules/paths { ForkId }

pub table Tool | label: Str | advice: Str {
  cakes        | "Cakes"    | "Drag the cakes to another stall. Those already on the road keep their old hints."
  hedges       | "Hedges"   | "Press a corner to hide everyone who turns round it. Hedge both for pure hunches."
  decoys       | "Decoys"   | "Press a lane to plant three decoys, who keep marching down it whatever they see."
}

pub var tool = Tool.cakes
pub var charted_fork: ForkId = 0

pub fn choose_tool(wanted: Tool) {
  @tool = wanted
  hand.put_back()
}

pub fn chart_fork(fork: ForkId) { @charted_fork = fork }
