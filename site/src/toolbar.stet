// The buttons above the notebook, their dialogs, and the keyboard's shortcuts.
import icons { Icon }
import widgets/dialog
import widgets/shortcuts { Command }
import ./sound
import ./aim
import ./diary { Diary }
import ./guide { Guide }
import ./narration { name_of }
import ./new_kit
import ./play
import ./rules/ground { Depth }
import ./sharing { KitLink }

type Shortcut = choose(Depth) | hand_feed | hurry | help

const commands: List<Command<Shortcut>> = [
  Command { id: :choose(:shallow), label: "Bury shallow", keys: "1" },
  Command { id: :choose(:middling), label: "Bury middling", keys: "2" },
  Command { id: :choose(:deep), label: "Bury deep", keys: "3" },
  Command { id: :hand_feed, label: "Feed by hand", keys: "h" },
  Command { id: :hurry, label: "Fast or slow", keys: "f" },
  Command { id: :help, label: "This guide", keys: "?" },
]

type Sheet = guide | diary

var open_sheet: Sheet? = none
var listener = shortcuts.Listener()

pub fn press_key(event: KeyEvent) {
  pressed = @listener.press(event, commands) else return
  match pressed {
    :choose(depth) => aim.choose(depth)
    :hand_feed => play.make(:hand_feed)
    :hurry => play.toggle_hurry()
    :help => @open_sheet = :guide
  }
}

fn close_diary_and_start_over() {
  @open_sheet = none
  new_kit.offer_next(:start_over)
}

pub view Toolbar() {
  <div class="tools">
    <button on.click={@open_sheet = :guide}><Icon name={icons.compass}/>"Guide"</button>
    <button on.click={@open_sheet = :diary}><Icon name={icons.book_open}/>"Diary"</button>
    <button aria-pressed={play.is_hurried} on.click={play.toggle_hurry()}>
      <Icon name={icons.fast_forward}/>"Fast"
    </button>
    <button aria-pressed={sound.is_on} on.click={sound.toggle()}>
      <Icon name={if sound.is_on { icons.volume_2 } else { icons.volume_x }}/>"Sound"
    </button>
  </div>
  match @open_sheet {
    some(:guide) => <GuideDialog/>
    some(:diary) => <DiaryDialog/>
    none => {}
  }
}

view GuideDialog() {
  <dialog.Dialog class="leaf" aria-label="How to raise a fennec" on.close={@open_sheet = none}>
    <h2 tabindex="-1" autofocus>"How to raise a fennec"</h2>
    <Guide/>
    <shortcuts.Sheet commands={commands}/>
    <p class="muted">
      "Tab to the sand to aim with the arrow keys, and bury with Enter."
      " Hold Shift for small steps. Escape puts the aim away."
    </p>
    <footer>
      <button class="primary" on.click={@open_sheet = none}>"Back to the sand"</button>
    </footer>
  </dialog.Dialog>
}

view DiaryDialog() {
  <dialog.Dialog class="leaf" aria-label="The kit's diary" on.close={@open_sheet = none}>
    <h2>"{name_of(play.shown)}'s diary"</h2>
    <KitLink key={play.shown.kit_number} kit_number={play.shown.kit_number}/>
    <Diary/>
    <footer>
      <button on.click={close_diary_and_start_over()}>"Start over"</button>
      <button class="primary" autofocus on.click={@open_sheet = none}>"Back to the sand"</button>
    </footer>
  </dialog.Dialog>
}
