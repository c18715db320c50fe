import random

// Points at a random spot, and then takes a seedling or lifts what's there.
fn App.pick_up_anything(edit self, edit rng: random.Rng) {
  @put_back()
  @move_cursor(rng.between(-3, 3), rng.between(-1, 1))
  if rng.chance(0.5) { @take_seedling(rng.below(3)) } else { @use_hand() }
}

test "undo retraces this season's moves exactly, and goes no further back" (seed: u32) {
  var rng = random.new(seed), state = App.new(puzzle.deal(seed))
  while not state.game.is_over() {
    // The game at the start of the season, and after each move that still stands.
    var history: List<Game> = [state.game]
    for _ in 0..20 {
      state.pick_up_anything(edit rng)
      if rng.chance(0.3) {
        state.undo()
        expect (state.notice is :nothing_to_undo) == (history.size == 1)
        if history.size > 1 { _ = history.pop() }
      } else {
        state.move_cursor(rng.between(-3, 3), 0)
        state.use_hand()
        if state.game.moves_left < 4 - history.size { history.push(state.game) }
      }

      expect state.game == history.last() and state.game.moves_left == 4 - history.size
    }

    state.put_back()
    state.end_season()
  }

  ended = state.game
  state.undo()
  expect state.game == ended
}
