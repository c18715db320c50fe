import ./game { Monsoon }
import ./plants { Plant }

fn almanac() -> Text {
  var session = ui.Session.new((80, 24))
  session.render((edit provider) => with ui.View = edit provider { show_almanac() }).text()
}

// The plain model in game.tests reads the table of species too, so this is what holds the numbers.
test "the almanac gives every plant's numbers" {
  expect almanac().lines()[..=Species.all.size] == [
    "Plant     Layer   Likes  Bears at  Top   Shade",
    "coconut   tall    ☼8-9   5         6     1·2·1",
    "jak       tall    ☼7-9   4         5     2·4·2",
    "areca     tall    ☼6-9   4         5     1·2·1",
    "clove     tall    ☼6-8   4         4     1·3·1",
    "betel     vine    ☼6-7   3         4",
    "pepper    vine    ☼4-6   3         6",
    "vanilla   vine    ☼3-4   3         5",
    "cinnamon  middle  ☼7-9   3         3     1·1·1",
    "banana    middle  ☼6-8   3         3     1·2·1",
    "coffee    middle  ☼4-6   3         3     1·1·1",
    "cacao     middle  ☼3-4   3         3     1·2·1",
    "chili     ground  ☼7-9   2         2            lasts 4 seasons",
    "turmeric  ground  ☼5-7   2         2            lasts 4 seasons",
    "gotukola  ground  ☼4-5   1         1            lasts 4 seasons",
    "ginger    ground  ☼3-4   2         2            lasts 4 seasons",
    "cardamom  ground  ☼1-3   3         3",
  ]
}

test "every tree casts the shade that a player would work out from the almanac" {
  page = almanac()
  kind = each(Species.all.filter(kind => kind.layer.holds_trees))
  [_, _, _, bears_at, _, shade] = page.lines()[1 + Int(kind)].words().list() else {
    panic("a tree has six columns")
  }

  ripe = bears_at.to_int() else panic("it's a number")
  whole = shade.split_text("·").filter_map(units => units.to_int())
  for height in 1..=kind.top {
    expected = if height < ripe { whole.map(units => units.ceil_div(2)) } else { whole }
    for age in height - 1..game.season_count {
      cast = Plant { kind, height, age }.shade()
      expect expected == [cast.side, cast.own, cast.side]
    }
  }

  expect page.contains("A tree casts half, rounded up, until it's tall enough to bear.")
}

table in_words(count: Int) -> Str {
  2    => "two"
  3    => "three"
  12   => "twelve"
  else => "a number that this test can't spell"
}

test "the rules page has the game's own numbers" {
  prose = rules.words().list().join(" ")
  expect prose.contains(
    each(
      "in {in_words(game.season_count)} seasons",
      "{in_words(game.tray_size)} seedlings and {in_words(game.moves_per_season)} moves",
      "☼{Monsoon.yala.sun} in Yala and ☼{Monsoon.maha.sun} in Maha",
      "After {in_words(plants.seasons_to_root)} seasons it's rooted",
    )
  )
}
