// Taking a new kit. A button offers the next kit and a link offers its own, and either offer ends
// in `replace_if_confirmed`.
import widgets/dialog
import ./narration { name_of }
import ./play
import ./rules/game { Game }
import ./rules/link { LinkNumber }
import ./saving

// This goes up whenever the tab comes to another kit, whichever tab took it.
pub var arrivals = 0
var last_seen = saving.current

task count_arrivals {
  restart on saving.current

  if not saving.current.goes_on_from(@last_seen) { @arrivals += 1 }
  @last_seen = saving.current
}

// These two buttons differ only in what they ask.
pub type Button = start_over | rescue_another

pub action offer_next(button: Button) {
  skip if running

  name = name_of(play.shown)
  (question, detail) = match button {
    :start_over => ("Start over?", "{name} will go to another keeper, along with this diary.")
    :rescue_another => ("Rescue another kit?", "{name}'s diary won't be kept.")
  }

  await replace_if_confirmed(saving.current.kit_number +% 1, question, detail)
}

// With no save, the game in hand is already the link's, and there's nothing to ask.
pub fn offer_linked(number: LinkNumber) {
  linked = Game(number)
  await until saving.is_restored
  if saving.current == linked { return }

  detail = "The link gives you a newly rescued {name_of(linked)},"
    + " and your diary of {name_of(saving.current)} won't be kept."
  await replace_if_confirmed(number, "Start over with kit {number}?", detail)
}

fn replace_if_confirmed(kit_number: Int, question: Text, detail: Text) {
  asked_about = @arrivals
  if await dialog.confirm(
    question,
    detail: detail,
    accept: "Take a new kit",
    is_destructive: true,
  ) {
    // Another tab may have taken a new kit while the question was open.
    if @arrivals == asked_about { await replace_kit(kit_number) }
  }
}

// This step has a name so that app.stet can claim that it always follows a yes.
fn replace_kit(kit_number: Int) {
  if await saving.write(Game(kit_number)) { play.drop_the_show() }
}
