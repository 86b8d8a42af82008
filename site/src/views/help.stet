// The explanation of what's going on.
import widgets/dialog { Dialog }
import widgets/shortcuts
import ../commands

pub view Help() {
  <Dialog class="dark notice" aria-label="About the festival" on.close={commands.set_help(false)}>
    <h2 tabindex="-1" autofocus>"How it works"</h2>
    <p>
      "There's a free cake for everyone, behind two of the eight gates. Each walker sets out with a "
      "private hint, which is usually faint and often wrong. Nobody else can read it, not even you."
    </p>
    <p>
      "At a fork they add up a tally: 1 for each turn that they can see ahead, and from 1 to 5 for "
      "their own hint. The larger side wins. The signposts show what the next walker will see."
    </p>
    <ul>
      <li>
        <b class="gold">"Gold"</b>
        " is a hunch. The hint counted, so the turn tells others something."
      </li>
      <li>
        <b class="blue">"Blue"</b>
        " is imitation. They'd have gone that way whatever their hint said, "
        "yet the next walker counts their turn all the same."
      </li>
      <li><b>"One foot of each"</b>" is a tie, settled by a coin."</li>
      <li><b class="scarlet">"Scarlet"</b>" is a decoy, whose hint outweighs any crowd."</li>
    </ul>
    <p>
      <b>"Undo"</b>
      " takes back this run's moves of the cakes, latest first, and parts piles that you joined. Time "
      "doesn't go back, so cakes that were handed out are gone. A stall hands out its own first."
    </p>
    <p>
      <b>"Run it again"</b>
      " starts the evening over with the same people and the same luck. The cakes go back, and your "
      "hedges, decoys and sight stay. So if anything goes differently, it's your doing."
    </p>
    <p>
      "A run is set beside the latest of its evening that finished. Anyone who takes a different turn "
      "is swayed, and carries a "
      <b>"white balloon"</b>
      " from then on. The ledger counts them, shows "
      "how many that run had fed by now, and lines up both runs' turns in the chart."
    </p>
    <p>
      "The "
      <b>"Logbook"</b>
      " lists your last 20 finished runs until you reload, and can run any of "
      "their evenings again. A run was changed on the way if you moved cakes during it, or changed "
      "the hedges, decoys or sight once anybody had left home."
    </p>
    <p>
      "Scroll or pinch to look closer, and drag to look around. Or tab to the map, and use + and - "
      "and the arrows. 0 shows it all again."
    </p>
    <details><summary>"Keys"</summary><shortcuts.Sheet commands={commands.all}/></details>
    <button on.click={commands.set_help(false)}>"Close"</button>
  </Dialog>
}
