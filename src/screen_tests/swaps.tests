// Swapping a lifted plant with another plant of its layer.
import random
import ../game { Game }
import ../garden { Garden }
import ../plants { Spot, plot_count }
import ../species { Layer }
import ../testing/player { Player, keys_for, keys_to_carry, keys_to_reach }
import ../testing/reading
import ../testing/true_look { expect_true_look }
import ../testing/true_screen { press_and_check }

test "a plant that's held over another shows the two swapped, until Esc" {
  var player = Player.with_many_crops(season: 4)
  before = player.read_after("x")
  expect before.header().contains("Harvest +8")

  frame = player.frame_after(keys_to_carry(:ground, 0, 4))
  held = reading.of(frame.text())
  expect reading.cursor_color(frame) == :green
  expect held.spot_text(0, :ground) == "chili ☼5 ▼▼"
  expect held.spot_text(4, :ground) == "gotukola ☼8 ▲▲"
  expect held.header().contains("Moves ●●●  Harvest +4")
  expect held.status() == "Enter swaps it with the chili, as shown, and Esc puts it back."

  back = player.read_after("\x1b")
  expect back.header() == before.header()
  for plot in [0, 4] {
    expect back.spot_text(plot, :ground) == before.spot_text(plot, :ground)
  }
}

test "Enter makes the swap that was shown, for one move, and one u takes it back" {
  var player = Player.with_many_crops(season: 4)
  before = player.state.game
  held = player.read_after(keys_to_carry(:ground, 0, 4))
  swapped = player.read_after("\r")
  expect swapped.garden_and_wishes() == held.garden_and_wishes()
  expect swapped.header().contains("Moves ●●○") and player.state.hand is :empty
  expect player.caption_at(4, :ground) == "gotukola likes ☼4-5, height 1/1, 2 seasons left"
  expect player.caption_at(0, :ground) == "chili likes ☼7-9, height 2/2, 3 seasons left"

  expect player.read_after("u").header().contains("Moves ●●●  Harvest +8")
  expect player.state.game == before
}

test "two coconuts swap, and the pepper goes along, whichever is lifted" {
  var player = Player.with_many_crops(season: 2)
  player.plant(:coconut, 1)
  from = each(0, 1)
  seen = player.read_after(keys_to_carry(:tall, from, 1 - from) + "\r")
  expect seen.spot_text(0, :tall) == "coconut* ☼7 ▼" and seen.cell(0, :vine).name == ""
  expect seen.spot_text(1, :tall) == "coconut* ☼8 ✓"
  expect seen.cell(1, :vine).name == "pepper" and seen.header().contains("Moves ●○○")
  expect player.caption_at(0, :tall).contains("height 1/6")
  expect player.caption_at(1, :tall).contains("height 2/6")
}

test "a look forecasts a swap of vines, which cuts the pepper back and then comes true" {
  var player = Player.with_many_crops(season: 6)
  player.plant(:vanilla, 2)
  expect player.caption_at(1, :vine) == "pepper likes ☼4-6, height 5/6"
  expect player.read_after(keys_to_carry(:vine, 2, 1) + "f").status()
    == "You'd score 68, not 55: +12 vanilla, -9 pepper."
  expect player.read_after("\r").status() == "With no more moves, you'd score 68."

  present = player.read_after("b")
  expect present.spot_text(1, :vine) == "vanilla ☼4 ✓"
  expect present.spot_text(2, :vine) == "pepper ☼6 ✓ +2"
  expect present.header().contains("Moves ●○○  Harvest +15")
  expect player.caption_at(2, :vine) == "pepper likes ☼4-6, height 3/6"
  expect player.press("e".repeat(7)).contains("You scored 68 out of 100.")
}

test "two small trees swap, and leave the other layers alone" {
  var player = Player.with_many_crops(season: 6)
  player.plant(:cacao, 3)
  seen = player.read_after(keys_to_carry(:middle, 3, 2) + "\r")
  expect seen.spot_text(2, :middle) == "cacao* ☼6 ▲▲"
  expect seen.spot_text(3, :middle) == "coffee* ☼7 ▲"
  expect seen.cell(2, :tall).name == "areca"
  expect seen.cell(2, :ground).name == "gotukola"
  expect player.caption_at(2, :middle).contains("height 1/3")
  expect player.caption_at(3, :middle).contains("height 2/3")
  expect player.read_after("f").status() == "With no more moves, you'd score 46."
}

test "a swap of two peppers is a move, though it changes no crop" {
  var player = Player.with_many_crops(season: 4)
  expect player.read_after(keys_to_carry(:vine, 0, 0) + "fl").status() == "You'd still score 27."
  expect player.read_after("\r").header().contains("Moves ●●○")
}

test "a seedling doesn't swap, a vine still needs a tree, and a plant's own spot is free" {
  var player = Player.with_many_crops(season: 4)
  before = player.state.game
  frame = player.frame_after("1{keys_to_reach(0)}")
  expect reading.cursor_color(frame) == :red
  expect reading.of(frame.text()).status() == "Something already grows there."
  expect player.read_after("\r").header().contains("Moves ●●●") and player.state.game == before

  expect player.read_after("\x1b" + keys_to_carry(:vine, 0, 4)).status()
    == "A vine needs a tall tree to climb."
  expect player.read_after(keys_to_reach(0)).status().starts_with("This is how it would be.")
  expect player.read_after("\r").header().contains("Moves ●●●")
  expect player.state.hand is :empty and player.state.game == before
}

test "a sapling can't be swapped with a tree that has rooted, looking or not" {
  var player = Player.with_many_crops(season: 5)
  player.plant(:coffee, 2)
  before = player.state.game
  frame = player.frame_after(keys_to_carry(each(:tall, :middle), 2, 1) + each("", "f"))
  seen = reading.of(frame.text())
  expect reading.cursor_color(frame) == :red
  expect seen.status() == "That tree has rooted, and can't be moved."
  expect [Layer.tall, :middle].map(layer => seen.cell(1, layer).name) == ["coconut", "cacao"]
  expect player.read_after("\r") == seen and player.state.game == before
}

// Returns the kind and age of every plant, wherever it stands.
fn census(now: Game) -> List<(Int, Size)> {
  found = now.garden.row.flat_map(plot => Layer.all.filter_map(layer => plot.get(layer)))
  found.map(plant => (Int(plant.kind), plant.age)).sorted()
}

fn swappable_pairs(planted: Garden) -> List<(Spot, Spot)> {
  var pairs = List<(Spot, Spot)>()
  for layer in Layer.all {
    spots = List.filled_by(plot_count, plot => Spot { plot, layer })
    movable = spots.filter(spot => planted.refusal_to_lift(spot) is none)
    for from in movable {
      for onto in movable {
        if onto != from { pairs.push((from, onto)) }
      }
    }
  }

  pairs
}

// Tries the swap of two spots, looks this far ahead, and then makes it and undoes it.
fn Player.swap_and_check(edit self, from: Spot, onto: Spot, ahead: Int) {
  before = @state.game
  other = before.garden.get(onto) else panic("a swap needs two plants")
  held = @press(keys_to_carry(from.layer, from.plot, onto.plot))
  expect reading.of(held).status()
    == "Enter swaps it with the {other.kind}, as shown, and Esc puts it back."
  expect reading.cursor_color(@frame_after("")) == :green

  if ahead > 0 {
    present = @state
    expect_true_look(@read_after("f".repeat(ahead)), present, ahead, has_notice: false)
    expect @press("b".repeat(ahead)) == held
  }

  _ = press_and_check(edit self, " ", held)
  after = @state.game
  expect after.moves_left == before.moves_left - 1 and census(after) == census(before)
  _ = @press("u")
  expect @state.game == before

  // It makes no difference which of the two is lifted.
  _ = @press(keys_for(:transplant(onto, from.plot)))
  expect @state.game == after
  _ = @press("u")
}

// Random keys seldom find two plants to swap, so this picks them from the solution's gardens.
test "any swap is just as it was shown, costs one move, loses no plant and is undone" (seed: u32) {
  set_time_limit(120s)
  var rng = random.new(seed), player = Player.new(garden: seed)
  for season, moves in copy player.state.puzzle.solution {
    // This leaves a move for the swap.
    first = moves.first_items(2)
    _ = player.press(first.map(keys_for).join(""))

    if rng.choice(swappable_pairs(player.state.game.garden)) is some((from, onto)) {
      player.swap_and_check(from, onto, ahead: rng.below(12 - season))
    }

    _ = player.press(moves[first.size..].map(keys_for).join("") + "e")
  }

  expect player.state.shown_score() == 100
}
