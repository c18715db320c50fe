// A gardener who plays a whole game, one good move at a time. Its harvest shows what a nursery can
// give, so the household's hopes are set from it.
import ./game { Game, Move, Nursery, season_count, tray_size }
import ./plants { Spot, plot_count }
import ./species { Layer, Species }

// The moves of each season, in order.
pub type Plan = [List<Move>; season_count]

// A transplant only goes to a free spot. Swaps would change the planner's harvest, and with it the
// hopes of gardens that players already know by their numbers.
fn candidates(state: Game) -> List<Move> {
  var moves = List<Move>()
  for to in 0..plot_count {
    for chosen in 0..tray_size { moves.push(:plant(chosen, to)) }
    for plot in 0..plot_count {
      for layer in Layer.all {
        if state.garden.get(Spot { plot: to, layer }) is not none { continue }
        from = Spot { plot, layer }
        if state.garden.refusal_to_lift(from) is none { moves.push(:transplant(from, to)) }
      }
    }
  }

  moves
}

// Judges a game by how it would end with no more moves. The square root favors an even spread of
// the crops over a glut of one.
fn promise(state: Game, crops: [Species]) -> Int {
  pantry = state.final_pantry()
  crops.sum(crop => (100 * pantry.of(crop)).isqrt())
}

// Returns none if no move is better than waiting.
fn best_move(state: Game, crops: [Species]) -> Move? {
  var best: Move? = none, best_promise = promise(state, crops)
  for move in candidates(state) {
    var trial = copy state
    trial.play(move) catch _ { continue }
    trial_promise = promise(trial, crops)
    if trial_promise > best_promise { (best, best_promise) = (move, trial_promise) }
  }

  best
}

// Plays for these crops, looking only at the seedlings of the season that it's in.
pub fn plan(nursery: Nursery, crops: [Species]) -> Plan {
  var state = Game.new(nursery), moves: Plan = [[]; season_count]
  while not state.is_over() {
    while best_move(state, crops) is some(move) {
      state.play(move) catch _ { panic("a move that was just tried is refused") }
      moves[state.seasons_done].push(move)
    }

    _ = state.end_season()
  }

  moves
}

// Returns the game after these moves, or none if one of them is refused. Anyone can fill a pantry,
// but only legal play leads to a Game, so this one shows that its harvest can really be had.
pub fn outcome(nursery: Nursery, moves: Plan) -> Game? {
  claim if result is some(ended) { ended.is_over() and ended.nursery == nursery }

  var state = Game.new(nursery)
  while not state.is_over() {
    for move in moves[state.seasons_done] {
      state.play(move) catch _ { return none }
    }

    _ = state.end_season()
  }

  state
}
