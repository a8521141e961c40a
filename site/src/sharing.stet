// Links to a kit, as a friend opens them.
import browser
import router
import ./narration { name_of }
import ./play
import ./rules/game { Game }

// With no save, the game in hand is already the link's, and there's nothing to ask.
task open_link {
  restart on play.linked_kit

  number = play.linked_kit else return
  linked = Game(number)
  if play.current != linked {
    detail = "The link gives you a newly rescued {name_of(linked)},"
      + " and your diary of {name_of(play.current)} won't be kept."
    await play.ask_for_kit(number, "Start over with kit {number}?", detail)
  }

  // From then on a reload should carry on with the saved game, and not ask to replace it.
  await until play.is_saved
  router.replace(Href.on_this_site(window.location.pathname) else return)
}
