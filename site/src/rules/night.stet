// The record of one night, and the rule for release.
import json { Json }
import ./ears { Ears }
import ./hunt { Outcome }
import ./wild

pub const catches_for_release = 8

pub table Plan | label: Str | beetles: Int {
  practice     | "Practice" | 6
  trial        | "Trial"    | wild.count
}

Plan is Json

// Each turn uses up one of the night's beetles.
pub type Turn = hunted(Outcome) | hand_fed
Turn is Json

// A night has no plan at dusk, until the keeper chooses one.
pub data Night { ears: Ears, plan: Plan?, turns: List<Turn> }
Night is Json

pub type Stage = dusk | practice | trial | failed_trial | released

pub fn Night.catches(self) -> Int { @turns.count(turn => turn == :hunted(:caught)) }

pub fn Night.hand_fed(self) -> Int { @turns.count(turn => turn == :hand_fed) }

pub fn Night.misses(self) -> Int { @turns.size - @catches() - @hand_fed() }

pub fn Night.beetles_left(self) -> Int { (@plan?.beetles else 0) - @turns.size }

pub fn Night.stage(self) -> Stage {
  spec unaided = @turns.count(turn => turn == :hunted(:caught))
  claim (result == :released) == (@plan == some(:trial) and @turns.size >= 10 and unaided >= 8)

  plan = @plan else return :dusk
  if plan == :practice { return :practice }
  if @beetles_left() > 0 { return :trial }
  if @catches() >= catches_for_release { :released } else { :failed_trial }
}
