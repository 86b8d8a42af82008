// The state of the page: the run that's being shown, and how its time passes.
import ./rules/dares { Dare }
import ./rules/festival { Festival, population }
import ./rules/forks { Sight, ticks_per_second }
import ./rules/luck { opening_seed }
import ./rules/paths { ForkId, GateId, Side }
import ./rules/setup { Setup }
import ./rules/visit { Visit }
import ./scene/finale
import ./trophies

// The page opens once the first few walkers have had time to be followed.
const opening_tick = 13 * ticks_per_second

const hurried_pace = 4.0

pub var visit = Visit(opening_seed)

// The run that's being shown, as it stands now.
pub var festival = opening(@visit)
pub var is_paused = false
pub var is_hurried = false

// The part of a tick that has passed since the last one.
var spare_time = 0.0

// The time in ticks, which moves smoothly at any frame rate.
pub live now = F32(F64(@festival.now) + @spare_time)

pub live swayed = if @visit.earlier is some(run) { run.swayed_in(@festival) } else { Set<Int>() }

fn opening(new_visit: Visit) -> Festival {
  var first = new_visit.first_moment(Setup {})
  for _ in 0..opening_tick { first.step() }
  first
}

// The bakers bring a new supply, and the hedges and decoys stay where they are.
pub fn start_next_evening() {
  show(@visit.begin_evening(Random.below(1_000_000_000), @festival.setup))
}

pub fn run_again() { run_evening_again(@visit.run.evening_number) }

pub fn run_evening_again(number: Int) { show(@visit.begin_run(number, @festival.setup)) }

fn show(take fresh: Festival) { (@festival, @spare_time) = (fresh, 0.0) }

pub fn toggle_pause() { @is_paused = not @is_paused }

pub fn toggle_hurry() { @is_hurried = not @is_hurried }

fn pass_time(seconds: F64) {
  if @is_paused { return }
  @spare_time += seconds * F64(ticks_per_second) * (if @is_hurried { hurried_pace } else { 1.0 })
  while @spare_time >= 1.0 {
    @festival.step()
    @spare_time -= 1.0
    if @festival.has_just_ended() { close_run() }
  }

  ended = @festival.ended_at() else return
  if @festival.now >= ended + finale.ticks { start_next_evening() }
}

// A run is judged just once, so it can't win back dares that are cleared during its fireworks.
fn close_run() {
  @visit.finish(@festival)
  for dare in Dare.all {
    if dare.is_met(@festival) { trophies.award(dare) }
  }
}

pub fn move_cakes(from: GateId, to: GateId) {
  if @festival.cakes.is_a_move(from, to) { @visit.note_change() }
  @festival.move_cakes(from, to)
}

// The move itself has already marked the run as changed.
pub fn undo_move() { @festival.undo_move() }

pub fn toggle_hedge(fork: ForkId, side: Side) {
  note_new_setup()
  @festival.toggle_hedge(fork, side)
}

pub fn toggle_decoys(fork: ForkId, side: Side) {
  note_new_setup()
  @festival.toggle_decoys(fork, side)
}

pub fn set_sight(sight: Sight) {
  if sight != @festival.setup.sight { note_new_setup() }
  @festival.set_sight(sight)
}

// What's arranged while everyone is still at home isn't a change on the way.
fn note_new_setup() {
  if @festival.at_home < population { @visit.note_change() }
}

task keep_time {
  var last_frame = await Window.next_frame()
  loop {
    frame = await Window.next_frame()

    // A hidden tab gets no frames, so the gap is limited.
    pass_time(min(frame - last_frame, 100.0) / 1000.0)
    last_frame = frame
  }
}
