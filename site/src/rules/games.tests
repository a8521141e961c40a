// Games for other tests to begin from. These check nothing themselves.
import ./game { Game, Move }
import ./ground { Beetle, Depth }
import ./keepers { Keeper }

pub fn burying(bearing: Int, distance: Int, depth: Depth = :shallow) -> Move {
  :bury(Beetle { bearing, distance, depth })
}

pub fn after_moves(take played: Game, moves: [Move]) -> Game {
  for move in moves { _ = played.play(move) }
  played
}

pub fn itri_after(moves: [Move]) -> Game { after_moves(Game(2), moves) }

// She goes home on night 7.
pub fn released_itri() -> Game { Keeper.careful.released_kit(2) }

// Three nights of shallow lessons, which leave kit 4's map flat in the west.
pub fn anzars_lessons() -> List<Move> {
  nights: List<List<Move>> = [
    [burying(-50, 90), burying(-40, 120)],
    [burying(-25, 160), burying(-25, 160), burying(-40, 160)],
    [burying(-50, 100), burying(-25, 240), burying(-50, 140), burying(-25, 290), burying(-45, 290)],
  ]

  nights.flat_map(lessons => lessons + [Move.sleep, :begin(:practice)])
}

pub fn anzar_on_night_4() -> Game { after_moves(Game(4), anzars_lessons()) }

pub fn in_practice(kit_number: Int, night: Int, keeper: Keeper = :doting) -> Game {
  after_moves(keeper.game_at_dusk(kit_number, night), [:begin(:practice)])
}

// What another tab may save while one shows `in_practice(2, 2)`, and whether it's another kit.
pub fn later_saves() -> List<(Game, Bool)> {
  [
    (in_practice(2, 4), false),
    (in_practice(3, 1), true),
    (in_practice(10, 2), true),
    (in_practice(2, 1), true),
    (in_practice(2, 2, keeper: :timid), true),
  ]
}
