// The list of dares, and which of them the viewer has won.
import icons { Icon }
import widgets/dialog { Dialog }
import ../rules/dares { Dare }
import ../trophies

action ask_to_start_again() {
  skip if running

  is_agreed = await dialog.confirm(
    "Start the dares again?",
    detail: "Every dare that you've won in this browser will be cleared.",
    accept: "Clear them",
    decline: "Keep them",
    is_destructive: true,
  )
  if is_agreed { trophies.clear() }
}

pub view DaresButton() {
  var is_open = false

  <button aria-label="Dares" data-tip="Dares" on.click={@is_open = true}>
    <Icon name={icons.trophy}/>"{trophies.won.size}/{Dare.all.size}"
  </button>
  if @is_open {
    <Dialog class="dark notice" aria-label="Dares to try" on.close={@is_open = false}>
      <h2>"Dares"</h2>
      <p>
        "Each is judged when any run of an evening ends. Hedges and decoys stay for the next one."
      </p>
      <ul class="list">
        for dare in Dare.all {
          <li>
            <div>{dare.title}<small>{dare.goal}</small></div>
            if trophies.won.has(dare) { <span class="badge success">"Won"</span> }
          </li>
        }
      </ul>
      <footer>
        <button on.click={@is_open = false}>"Close"</button>
        <button on.click={ask_to_start_again()}>"Start the dares again"</button>
      </footer>
    </Dialog>
  }
}
