// The record of every night so far.
import fields
import extra/data_table { column }
import ./play
import ./rules/game { Game }

pub data Entry { night: Int, plan: Text, ears: Text, caught: Int, missed: Int, hand_fed: Int }
pub Entry is fields.Fields

fn entries_of(shown: Game) -> List<Entry> {
  var found = List<Entry>()
  for index, night in shown.past + [shown.tonight] {
    plan = night.plan else continue
    found.push(Entry {
      night: index + 1,
      plan: plan.label,
      ears: "{night.ears.west} and {night.ears.east} mm",
      caught: night.catches(),
      missed: night.misses(),
      hand_fed: night.hand_fed(),
    })
  }

  found
}

pub view Diary() {
  live columns = [
    column("night", "Night", width: 80),
    column("plan", "Plan", width: 128),
    column("ears", "Ears", sortable: false, width: 136),
    column("caught", "Caught", width: 96),
    column("missed", "Missed", width: 96),
    column("hand_fed", "Hand-fed", width: 112),
  ]
  live table =
    data_table.table(entries_of(play.shown), entry => "{entry.night}", @columns, is_paged: false)

  <data_table.Table table={@table} label="Nights" style.max-height="55vh"/>
}
