// The state of the interface, and what the player can do to it. It knows nothing about the screen.
import ./game { Game }
import ./plants { Spot, plot_count }
import ./puzzle { Puzzle }
import ./species { Layer }

pub type App {
  pub readonly puzzle: Puzzle,
  pub readonly game: Game,
  pub readonly cursor: Spot = Spot { plot: plot_count / 2, layer: :tall },
}

pub fn App.new(take dealt: Puzzle) -> App { App { game: Game.new(dealt.nursery), puzzle: dealt } }

// The cursor stops at the edges of the garden.
pub fn App.move_cursor(edit self, right: Int, down: Int) {
  @cursor.plot = (@cursor.plot + right).clamp(0, plot_count - 1)
  if Layer.all.get(Int(@cursor.layer) + down) is some(layer) { @cursor.layer = layer }
}
