// What the viewer has arranged, which stays in place from one evening to the next.
import ./forks { Hedges, Sight }
import ./paths { fork_count }

// `hedges` has an item for each fork.
pub data Setup { sight: Sight = 4, hedges: [Hedges; fork_count] = [Hedges {}; fork_count] }
