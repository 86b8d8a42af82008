// The list of this visit's finished runs.
import fields
import icons { Icon }
import extra/data_table
import widgets/dialog { Dialog }
import ../names
import ../play
import ../rules/runs { Run }

data Line {
  evening_number: Int,
  run: Text,
  was_changed: Bool,
  fed: Int,
  hunches: Int,
  sight: Int,
  hedges: Int,
  troupes: Int,
}

Line is fields.Fields

fn line_of(run: Run) -> Line {
  setup = run.festival.setup
  Line {
    evening_number: run.id.evening_number,
    run: names.of_run(run.id),
    was_changed: run.was_changed,
    fed: run.fed(),
    hunches: run.hunches(),
    sight: setup.sight,
    hedges: setup.hedge_count(),
    troupes: setup.troupe_count(),
  }
}

pub view LogbookButton() {
  var is_open = false

  <button on.click={@is_open = true}><Icon name={icons.notebook_text}/>"Logbook"</button>
  if @is_open { <Logbook on.close={@is_open = false}/> }
}

view Logbook(on.close) {
  // The newest always comes first, so no column can be sorted.
  live columns = [
    data_table.column("run", "Run", sortable: false),
    data_table.column("fed", "Fed", sortable: false),
    data_table.column("hunches", "Hunches of 600", sortable: false),
    data_table.column("sight", "Sight", sortable: false),
    data_table.column("hedges", "Hedges", sortable: false),
    data_table.column("troupes", "Decoy troupes", sortable: false),
    data_table.actions_column("Run it again", width: 140),
  ]

  live lines = play.visit.logbook.map(line_of)
  live table = data_table.table(@lines, line => line.run, @columns)

  fn run_again(line: Line) {
    play.run_evening_again(line.evening_number)
    on.close()
  }

  <Dialog class="dark notice logbook" aria-label="Finished runs" on.close={on.close()}>
    <header>
      <h2 tabindex="-1" autofocus>"Logbook"</h2>
      <button on.click={on.close()}>"Close"</button>
    </header>
    if @lines.is_empty() {
      <p class="note">"No runs have finished yet."</p>
    } else {
      <p class="note">
        "An evening is run again with the hedges, decoys and sight that you have now."
      </p>
      <data_table.Table table={@table} label="Runs, newest first" class="in-pane">
        view cell(line, field) {
          match field {
            "run" => <span>
              {line.run} if line.was_changed { <small>" changed on the way"</small> }
            </span>
            "actions" => <button aria-label="Run it again: {line.run}" on.click={run_again(line)}>
              "Run it again"
            </button>
            else => "{@table.cell_text(line, field)}"
          }
        }
      </data_table.Table>
    }
  </Dialog>
}
