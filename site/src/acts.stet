// The rules settle a move at once. The page then plays it out as a series of acts.
import ./rules/game { Move }
import ./rules/hunt { Hunt }

// The page shows the game as it was before the move, until an act comes that shows its result.
pub table Act | seconds: F64 | shows_result: Bool {
  rest        | 0.0          | true
  notice      | 0.5          | false
  listen      | 0.9          | false
  creep       | 0.4          | false
  pounce      | 0.6          | false
  dig         | 0.8          | false
  react       | 1.3          | true
  go_back     | 0.7          | true
  eat         | 1.4          | true
  sleep       | 2.8          | false
}

pub fn of_move(move: Move, hunted: Hunt?) -> List<Act> {
  if hunted is some(hunt) { return of_hunt(hunt) }
  match move {
    :hand_feed => [:eat]
    :sleep => [:sleep]
    else => []
  }
}

fn of_hunt(hunt: Hunt) -> List<Act> {
  var acts: List<Act> = [:notice, :listen]
  for _ in 1..hunt.listens.size { acts.extend([:creep, :listen]) }
  if hunt.hole is not none { acts.extend([:pounce, :dig]) }
  acts + [:react, :go_back]
}
