// The marks on the seedlings in the tray.
import ../species { Layer }
import ../testing/player { Player, keys_to_reach }
import ../testing/true_screen { played_out }

test "the last season's tray marks the seedlings that are too late, and no others" {
  var player = Player.with_many_crops(season: 11)
  expect player.read_after("").tray()
    == " Seedlings   1 gotukola♥ ☼4-5    2 chili♥ ☼7-9    3 ginger ☼3-4"
  expect player.read_after("e").tray()
    == " Seedlings   1 chili too late    2 turmeric too late    3 gotukola♥ ☼4-5"
}

test "a seedling that's too late can still be planted, for a move" {
  var player = Player.new(garden: 3)
  expect player.read_after("e".repeat(9)).tray()
    == " Seedlings   1 cardamom♥ ☼1-3    2 cinnamon♥ ☼7-9    3 pepper♥ ☼4-6"
  expect player.read_after("ee").tray()
    == " Seedlings   1 ginger too late    2 chili too late    3 turmeric too late"

  planted = player.read_after("1\r")
  expect planted.cell(3, :ground).name == "ginger"
  expect planted.header().contains("Moves ●●○") and planted.tray().contains("1 planted")
}

test "a seedling has a heart if its crop is wished for and would end short, looking or not" {
  look = each("", "fff")
  var fourth = Player.with_many_crops(season: 4), fifth = Player.with_many_crops(season: 5)
  expect fourth.read_after(look).tray()
    == " Seedlings   1 cardamom♥ ☼1-3    2 areca ☼6-9    3 clove ☼6-8"
  expect fifth.read_after(look).tray()
    == " Seedlings   1 coffee♥ ☼4-6    2 cacao ☼3-4    3 gotukola♥ ☼4-5"
  expect played_out(fifth.state.game).pantry.of(:cacao) == 9
}

test "a held plant changes no heart until it's put down" {
  var player = Player.with_many_crops(season: 5)
  expect player.read_after("kkk{keys_to_reach(2)}\rl" + each("", "f")).tray().contains("cacao ☼")
  expect player.read_after("\r").tray().contains("cacao♥ ☼")
  expect player.read_after("u").tray().contains("cacao ☼")
}
