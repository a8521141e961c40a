// The saved game: which save counts, and when it's written.
import router
import storage
import ./play
import ./rules/game { Game }
import ./rules/link { LinkNumber }

const first_kit = 2

// This area outlasts a crash.
live save =
  storage.slot("fennec", Game(first_kit), area: :unsent, on.outside_change: play.follow_other_tab())

// Earlier builds saved the game here. It's only read.
live earlier_save = storage.slot("fennec", Game(first_kit))

// The earlier save counts only while there's no newer one, readable or not. A slot keeps the game
// that it last read or was given, even while its text is unreadable.
live found: Game? = if @save.is_unreadable {
  @save.found
} else {
  @save.found else @earlier_save.found
}

pub live linked_kit: LinkNumber? = link.number_in(router.query("kit") else "")

// The game in hand. With no save to go on, it's a new one that isn't saved until its first move.
pub live current = @found else Game(@linked_kit else first_kit)

pub live is_saved = @found is not none and not @save.has_failed
pub live is_refused = @found is none and (@save.is_unreadable or @earlier_save.is_unreadable)

// After a crash, the slot may begin with an older game or none, until the newest is put back.
pub var is_restored = false

// A slot doesn't say when that's over, but Storage answers no call about a file until it is.
task wait_for_restore {
  _ = await Storage.get_file("fennec")
  @save.read_again()
  @is_restored = true
}

// Only making a move and taking a new kit call this, as app.stet claims. If the save has changed
// since this tab last heard of it, this catches up instead, and returns false.
pub fn write(next: Game) -> Bool {
  seen = (@current, @is_refused)
  await until @is_restored
  @earlier_save.read_again()
  @save.read_again()
  if (@current, @is_refused) != seen { return false }
  @save.set(next)
  true
}
