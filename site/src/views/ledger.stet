// The panel that keeps count of the cakes and the choices, with the buttons that control time.
import icons { Icon }
import ../chart { Ink }
import ../commands
import ../hand
import ../names
import ../play
import ../rules/cakes { supply }
import ../rules/festival { Festival, Passage }
import ../rules/paths { ForkId }
import ../rules/runs { Run }
import ./dares { DaresButton }
import ../selection

pub view Ledger() {
  live run = play.visit.run

  <section class="panel ledger" aria-label="Ledger">
    <header>
      <h2>
        if @run.number == 1 { "Evening {@run.evening_number}" } else { "{names.of_run(@run)}" }
      </h2>
      <IconButton
        label={if play.is_paused { "Play" } else { "Pause" }}
        icon={if play.is_paused { icons.play } else { icons.pause }}
        on.click={play.toggle_pause()}
      />
      <IconButton
        label="Hurry"
        icon={icons.fast_forward}
        aria-pressed={play.is_hurried}
        on.click={play.toggle_hurry()}
      />
      <IconButton
        label="Next evening"
        icon={icons.skip_forward}
        on.click={play.start_next_evening()}
      />
      <DaresButton/>
      <IconButton label="How it works" icon={icons.info} on.click={commands.set_help(true)}/>
    </header>
    <CakeCount/>
    if play.visit.earlier is some(earlier) { <Comparison earlier={earlier}/> }
    <Turns/>
  </section>
}

view IconButton(label: Str, icon: icons.Drawing, ...button) {
  <button aria-label={label} data-tip={label} ...><Icon name={icon}/></button>
}

view CakeCount() {
  live handed_out = play.festival.cakes.handed_out
  live hungry = play.festival.arrivals.size - @handed_out

  <div class="figures">
    <p class="cakes">
      <b>"{@handed_out}"</b>
      " handed out + "
      <b>"{play.festival.cakes.remaining()}"</b>
      " remaining = {supply} cakes"
    </p>
    <p class="hungry"><b>"{@hungry}"</b>" got none"</p>
  </div>
}

view Comparison(earlier: Run) {
  <div class="figures comparison">
    <p><Icon name={icons.balloon}/>" "<b>"{play.swayed.size}"</b>" swayed"</p>
    <p>"Run {earlier.id.number} had fed "<b>"{earlier.fed_by(play.festival.now)}"</b>" by now"</p>
  </div>
}

fn turns_at(fork: ForkId, festival: Festival) -> List<Passage> {
  festival.passages.filter(passage => passage.fork == fork)
}

view Turns() {
  live turns = turns_at(selection.charted_fork, play.festival)
  live earlier_turns =
    play.visit.earlier.map(run => turns_at(selection.charted_fork, run.festival)) else []
  live columns = chart.line_up(@turns, @earlier_turns)

  <figure class.compared={play.visit.earlier is not none}>
    <figcaption>"Every turn at {names.forks[selection.charted_fork]}"</figcaption>
    if play.visit.earlier is some(earlier) {
      <span class="run">"Run {earlier.id.number}"</span>
      <Strip turns={@columns.map(column => column.earlier)}/>
      <span class="run">"Run {play.visit.run.number}"</span>
    }
    <Strip turns={@columns.map(column => column.current)}/>
    <ul>
      for ink in Ink.all {
        <li class="ink-{ink.name}">
          "{ink.label} "<b>"{@turns.count(turn => chart.ink_of(turn) == ink)}"</b>
        </li>
      }
    </ul>
  </figure>
}

view Strip(turns: List<Passage?>) {
  <div class="axis" aria-hidden="true"><span>"left"</span><span>"right"</span></div>
  <svg
    viewBox="0 -1 {chart.width(turns.size)} 2"
    preserveAspectRatio="none"
    class.crowded={turns.size > 70}
    aria-hidden="true"
  >
    for ink in Ink.all {
      <path class="ink-{ink.name}" d={chart.strokes(turns, ink)}/>
    }
  </svg>
}
