// Making a move, and playing it out as a series of acts.
import ./acts { Act }
import ./rules/game { Game, Move }
import ./rules/hunt { Hunt, Listen }
import ./rules/survey { Survey }
import ./saving
import ./sound
import ./trial

// This is shown in place of the game in hand, until an act comes that shows the move's result.
var before_move: Game? = none

pub var act = Act.rest
pub var progress = 0.0
pub var is_hurried = false

// Tonight's hunts since the page was opened, and how many listens of the latest have been shown.
pub var finished_hunts = List<Hunt>()
pub var latest_hunt: Hunt? = none
var listens_shown = 0

pub live shown = @before_move else saving.current
pub live skill = Survey(@shown)
pub live listen: Listen? = @latest_hunt?.listens.get(@listens_shown - 1)

pub fn allows(move: Move) -> Bool { @before_move is none and saving.current.allows(move) }

// A move is saved before it's shown, so leaving in the middle of a hunt changes nothing.
pub action make(move: Move) {
  skip if running

  if not allows(move) { return }
  before = saving.current
  var after = copy before
  hunted = after.play(move)
  if not await saving.write(after) { return }

  trial.take_the_lead()
  @before_move = before
  @latest_hunt = hunted
  @listens_shown = 0
  if move == :sleep { @finished_hunts.clear() }
  perform(acts.of_move(move, @latest_hunt))
}

pub fn toggle_hurry() { @is_hurried = not @is_hurried }

action perform(script: List<Act>) {
  restart if running

  var elapsed = 0.0
  var last_frame: F64? = none
  for next in script {
    begin(next)
    while elapsed < next.seconds {
      @progress = elapsed / next.seconds
      now = await Window.next_frame()
      elapsed += (now - (last_frame else now)) / 1000.0 * (if @is_hurried { 3.0 } else { 1.0 })
      last_frame = now
    }

    elapsed -= next.seconds
  }

  begin(:rest)
}

fn begin(next: Act) {
  @act = next
  @progress = 0.0
  if next == :listen { @listens_shown += 1 }
  if next == :react and @latest_hunt is some(done) { @finished_hunts.push(done) }
  if next.shows_result { @before_move = none }
  sound.accompany(next, @shown, @latest_hunt, @listen)
}

// Another tab has saved, so whatever this one is showing is out of date.
pub fn follow_other_tab() {
  trial.give_up_the_lead()
  drop_the_show()
}

pub fn drop_the_show() {
  perform.stop()
  @latest_hunt = none
  @finished_hunts.clear()
  begin(:rest)
}
