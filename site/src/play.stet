// The game in hand, and how far the page has got with showing its latest move.
import ./saving
import ./sound
import ./acts { Act }
import ./rules/game { Game, Move }
import ./rules/hunt { Hunt, Listen }
import ./rules/survey { Survey }

var before_move: Game? = none

// Only the tab that moved last runs a trial, or two would race each other through it.
pub var is_following = false

pub var act = Act.rest
pub var progress = 0.0
pub var is_hurried = false

// Tonight's hunts since the page was opened, and how many listens of the latest have been shown.
pub var finished_hunts = List<Hunt>()
pub var latest_hunt: Hunt? = none
var listens_shown = 0

pub live shown = @before_move else saving.current
pub live skill = Survey(@shown)
pub live listen: Listen? = @latest_hunt?.listens.get(@listens_shown - 1)

pub fn allows(move: Move) -> Bool { @before_move is none and saving.current.allows(move) }

// A move is saved before it's shown, so leaving in the middle of a hunt changes nothing.
pub action make(move: Move) {
  skip if running

  if not allows(move) { return }
  before = saving.current
  var after = copy before
  hunted = after.play(move)
  if not await saving.write(after) { return }

  take_the_lead()
  @before_move = before
  @latest_hunt = hunted
  @listens_shown = 0
  if move == :sleep { @finished_hunts.clear() }
  perform(acts.of_move(move, @latest_hunt))
}

pub fn take_the_lead() { @is_following = false }

pub fn toggle_hurry() { @is_hurried = not @is_hurried }

// A trial goes on by itself, and waits only for a kit that has to be fed.
task run_trial {
  run while @act == :rest and allows(:hunt_wild) and not @is_following

  await sleep(300ms)
  make(:hunt_wild)
}

action perform(script: List<Act>) {
  restart if running

  var elapsed = 0.0
  var last_frame: F64? = none
  for next in script {
    begin(next)
    while elapsed < next.seconds {
      @progress = elapsed / next.seconds
      now = await Window.next_frame()
      elapsed += (now - (last_frame else now)) / 1000.0 * (if @is_hurried { 3.0 } else { 1.0 })
      last_frame = now
    }

    elapsed -= next.seconds
  }

  begin(:rest)
}

fn begin(next: Act) {
  @act = next
  @progress = 0.0
  if next == :listen { @listens_shown += 1 }
  if next == :react and @latest_hunt is some(done) { @finished_hunts.push(done) }
  if next.shows_result { @before_move = none }
  play_sound_for(next)
}

fn play_sound_for(next: Act) {
  match next {
    :listen => sound.rustle(@listen?.sound else return)
    :react if @shown.stage() == :released => sound.chime([392.0, 523.3, 659.3, 784.0, 1046.5])
    :react if @latest_hunt?.outcome() == some(:caught) => sound.chime([523.3, 659.3, 784.0])
    :react => sound.chime([293.7, 246.9])
    :eat => sound.chime([392.0, 392.0])
    else => {}
  }
}

pub fn follow_other_tab() {
  @is_following = true
  drop_the_show()
}

pub fn drop_the_show() {
  perform.stop()
  @latest_hunt = none
  @finished_hunts.clear()
  begin(:rest)
}
