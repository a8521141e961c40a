// The game in hand, and how far the page has got with showing its latest move.
import router
import storage
import widgets/dialog
import ./sound
import ./acts { Act }
import ./rules/game { Game, Move }
import ./rules/hunt { Hunt, Listen }
import ./rules/link { LinkNumber }
import ./rules/survey { Survey }

const first_kit = 2

// Earlier builds saved the game here. It's only read, and counts only while there's no newer save.
live earlier_save = storage.slot("fennec", Game(first_kit))

// A move is saved as soon as it's made, so leaving in the middle of a hunt changes nothing. This
// area outlasts a crash too.
live saved =
  storage.slot("fennec", Game(first_kit), area: :unsent, on.outside_change: follow_other_tab())

// After a crash, the slot may begin with an older game or none, until the newest is put back.
pub var is_restored = false

// A slot doesn't say when that's over, but Storage answers no call about a file until it is.
task wait_for_restore {
  _ = await Storage.get_file("fennec")
  @saved.read_again()
  @is_restored = true
}

// A slot keeps the game that it last read or was given, even while its text is unreadable.
live found: Game? = if @saved.is_unreadable {
  @saved.found
} else {
  @saved.found else @earlier_save.found
}

pub live linked_kit: LinkNumber? = link.number_in(router.query("kit") else "")

pub live current = @found else Game(@linked_kit else first_kit)
pub live is_saved = @found is not none and not @saved.has_failed
pub live is_save_refused = @found is none and (@saved.is_unreadable or @earlier_save.is_unreadable)

// This goes up whenever the tab comes to another kit, whichever tab took it.
pub var kit_changes = 0
var last_seen = @current

task notice_another_kit {
  restart on @current

  if not @current.goes_on_from(@last_seen) { @kit_changes += 1 }
  @last_seen = @current
}

var before_move: Game? = none

// Only the tab that moved last runs a trial, or two would race each other through it.
pub var is_following = false

pub var act = Act.rest
pub var progress = 0.0
pub var is_hurried = false

// Tonight's hunts since the page was opened, and how many listens of the latest have been shown.
pub var finished_hunts = List<Hunt>()
pub var latest_hunt: Hunt? = none
var listens_shown = 0

pub live shown = @before_move else @current
pub live skill = Survey(@shown)
pub live listen: Listen? = @latest_hunt?.listens.get(@listens_shown - 1)

pub fn allows(move: Move) -> Bool { @before_move is none and @current.allows(move) }

pub action make(move: Move) {
  skip if running

  if not allows(move) { return }
  before = @current
  var after = copy before
  hunted = after.play(move)
  if not await save(after) { return }

  take_the_lead()
  @before_move = before
  @latest_hunt = hunted
  @listens_shown = 0
  if move == :sleep { @finished_hunts.clear() }
  perform(acts.of_move(move, @latest_hunt))
}

pub fn take_the_lead() { @is_following = false }

pub fn toggle_hurry() { @is_hurried = not @is_hurried }

pub action offer_new_kit(question: Text, detail: Text) {
  skip if running

  await ask_for_kit(@current.kit_number +% 1, question, detail)
}

pub fn ask_for_kit(kit_number: Int, question: Text, detail: Text) {
  asked_about = @kit_changes
  if await dialog.confirm(
    question,
    detail: detail,
    accept: "Take a new kit",
    is_destructive: true,
  ) {
    // Another tab may have taken a new kit while the question was open.
    if @kit_changes == asked_about { await rescue(kit_number) }
  }
}

fn rescue(kit_number: Int) {
  if await save(Game(kit_number)) { drop_the_show() }
}

// If the save has changed since this tab last heard of it, this catches up instead, and returns
// false.
fn save(next: Game) -> Bool {
  seen = (@current, @is_save_refused)
  await until @is_restored
  @earlier_save.read_again()
  @saved.read_again()
  if (@current, @is_save_refused) != seen { return false }
  @saved.set(next)
  true
}

// A trial goes on by itself, and waits only for a kit that has to be fed.
task run_trial {
  run while @act == :rest and allows(:hunt_wild) and not @is_following

  await sleep(300ms)
  make(:hunt_wild)
}

action perform(script: List<Act>) {
  restart if running

  var elapsed = 0.0
  var last_frame: F64? = none
  for next in script {
    begin(next)
    while elapsed < next.seconds {
      @progress = elapsed / next.seconds
      now = await Window.next_frame()
      elapsed += (now - (last_frame else now)) / 1000.0 * (if @is_hurried { 3.0 } else { 1.0 })
      last_frame = now
    }

    elapsed -= next.seconds
  }

  begin(:rest)
}

fn begin(next: Act) {
  @act = next
  @progress = 0.0
  if next == :listen { @listens_shown += 1 }
  if next == :react and @latest_hunt is some(done) { @finished_hunts.push(done) }
  if next.shows_result { @before_move = none }
  play_sound_for(next)
}

fn play_sound_for(next: Act) {
  match next {
    :listen => sound.rustle(@listen?.sound else return)
    :react if @shown.stage() == :released => sound.chime([392.0, 523.3, 659.3, 784.0, 1046.5])
    :react if @latest_hunt?.outcome() == some(:caught) => sound.chime([523.3, 659.3, 784.0])
    :react => sound.chime([293.7, 246.9])
    :eat => sound.chime([392.0, 392.0])
    else => {}
  }
}

fn follow_other_tab() {
  @is_following = true
  drop_the_show()
}

fn drop_the_show() {
  perform.stop()
  @latest_hunt = none
  @finished_hunts.clear()
  begin(:rest)
}
