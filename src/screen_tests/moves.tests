// The keys that point, plant, transplant and undo.
import ../plants { Spot }
import ../testing/player { Player, down, keys_to_carry, left, right, up }

test "arrows and hjkl move the cursor, which stops at the edges" {
  var player = Player.new()
  _ = player.press("{left}{down}j")
  expect player.state.cursor == Spot { plot: 2, layer: :middle }
  _ = player.press("{right}{up}")
  expect player.state.cursor == Spot { plot: 3, layer: :vine }
  _ = player.press("hhhhjjj")
  expect player.state.cursor == Spot { plot: 0, layer: :ground }
  _ = player.press("llllllllkkkk")
  expect player.state.cursor == Spot { plot: 6, layer: :tall }
}

test "an empty spot says what it has room for" {
  var player = Player.new(garden: 4)
  expect player.read_after("").caption() == "Room for a tall tree."
  expect player.read_after(down).caption()
    == "Room for a vine, if there's a tall tree for it to climb."
  expect player.read_after(down).caption() == "Room for a small tree."
  expect player.read_after(down).caption() == "Room for a ground plant."
}

test "a held seedling is tried out on the screen, and costs a move only when it's put down" {
  var player = Player.new()
  bare = player.press("")
  tried = player.press("1")
  expect tried.contains("areca*") and tried.contains("☼8") and tried.contains("Moves ●●●")
  expect player.press("\x1b") == bare

  planted = player.press("1\r")
  expect planted.contains("areca*")
    and planted.contains("Moves ●●○")
    and planted.contains("1 planted")
  expect planted.contains(
    "areca likes ☼6-9, height 1/5, bears at 4, shade 1·1·1, roots in 2 seasons"
  )
  expect player.press("1").contains("That seedling is already planted.")
}

test "pepper is refused until it's under a tree" {
  var player = Player.new()
  expect player.press("1\r2l").contains("A vine needs a tall tree to climb.")
  expect player.press("\r").contains("Moves ●●○")
  expect player.press("h\r").contains("Moves ●○○")
}

test "a held plant keeps the cursor in its layer" {
  var player = Player.new()
  _ = player.press("2jj")
  expect player.state.cursor.layer is :vine
}

test "a transplant takes a move, and putting a plant back where it was takes none" {
  var player = Player.new()
  expect player.press("\r").contains("Nothing grows there.")
  expect player.press("1\r2\rk\r\r").contains("Moves ●○○")
  expect player.press("\rll\r").contains("Moves ○○○")
  expect player.state.game.garden.row[5].vine?.kind == :pepper
  expect player.press(each("3", "\r")).contains("No moves are left.")
  expect player.state.hand is :empty  // Or else the season couldn't end.
}

test "taking a seedling puts a lifted plant back where it was, for free" {
  var player = Player.new(garden: 4)
  player.plant(:coconut, 3)
  expect player.read_after(keys_to_carry(:tall, 3, 4)).cell(4, :tall).name == "coconut*"

  taken = player.read_after("2")
  expect taken.cell(3, :tall).name == "coconut*" and taken.cell(4, :tall).name == ""
  expect taken.header().contains("Moves ●●○")
  expect taken.status() == "A vine needs a tall tree to climb."

  planted = player.read_after("{left}\r")
  expect planted.cell(3, :vine).name == "pepper" and planted.header().contains("Moves ●○○")
}

test "undo takes back this season's moves, one at a time" {
  var player = Player.new()
  start = player.state.game
  _ = player.press("1\r")
  after_one = player.state.game
  _ = player.press("2\r3u")
  expect player.state.game == after_one and player.state.hand is :empty
  expect player.press("uu").contains("No move has been made") and player.state.game == start
}

test "a tree that has rooted can't be lifted, and undo doesn't reach back past a harvest" {
  var player = Player.new()
  expect player.press("1\re{left}{right}").contains("roots in 1 season")
  expect player.press("u").contains("No move has been made")
  expect player.press("e\r").contains("That tree has rooted") and player.state.hand is :empty
}
