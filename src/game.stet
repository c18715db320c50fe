// Twelve seasons of seedlings, moves and harvests.
import ./garden { Garden }
import ./harvest { Baskets }
import ./plants { Plant, PlotIndex, Spot, plot_count }
import ./species { Light, Species }

pub const season_count = 12
pub const moves_per_season = 3
pub const tray_size = 3

pub type TrayIndex = Int where 0 <= it < tray_size

// The seedlings that each season brings.
pub type Nursery = [[Species; tray_size]; season_count]

// The island's two growing seasons take turns.
pub table Monsoon | title: Str | sun: Light {
  yala            | "Yala"     | 9
  maha            | "Maha"     | 8
}

pub type Move = plant(TrayIndex, PlotIndex) | transplant(Spot, PlotIndex)

pub type Refusal = game_over | no_moves | no_seedling | by_garden(garden.Refusal)

pub type Game {
  pub readonly nursery: Nursery,
  pub readonly seasons_done: Size,
  pub readonly moves_left: Size,
  pub readonly tray: [Species?; tray_size],
  pub readonly garden: Garden,
  pub readonly pantry: Baskets,
}
  claim @seasons_done <= 12 and @moves_left <= 3
  claim every method { garden.keeps_rooted_trees(old @garden.row, @garden.row) }
  claim every method { @nursery == old @nursery }

// The season's three seedlings are all in the tray, with three moves to make.
spec fn is_fresh_season(game: Game) -> Bool {
  game.seasons_done < 12
    and game.moves_left == 3
    and every at, kind in game.nursery[game.seasons_done] { game.tray[at] == some(kind) }
}

// The first season is Yala, with a sun of 9, and the next is Maha, with 8.
spec fn sun_of(game: Game) -> Light { 9 - game.seasons_done % 2 }

fn full_tray(seedlings: [Species; tray_size]) -> [Species?; tray_size] {
  [seedlings[0], seedlings[1], seedlings[2]]
}

pub fn Game.new(nursery: Nursery) -> Game {
  claim result.seasons_done == 0 and result.nursery == nursery and is_fresh_season(result)
  claim every spot: Spot { result.garden.get(spot) is none }
  claim every kind: Species { result.pantry.of(kind) == 0 }

  Game {
    nursery,
    seasons_done: 0,
    moves_left: moves_per_season,
    tray: full_tray(nursery[0]),
    garden: Garden.new(),
    pantry: Baskets.new(),
  }
}

pub fn Game.is_over(self) -> Bool {
  claim result == (@seasons_done == 12)

  @seasons_done == season_count
}

pub fn monsoon_after(seasons_done: Size) -> Monsoon {
  if seasons_done % 2 == 0 { :yala } else { :maha }
}

pub fn Game.monsoon(self) -> Monsoon { monsoon_after(@seasons_done) }

// The plant bears at one of the next harvests, if it stays in this light and grows by the garden's
// rules.
spec fn bears_within(plant: Plant, level: Int, harvests: Int) -> Bool {
  claim if plant.kind.units_off(level) == 0 {
    result == (harvests > max(plant.kind.ripe - plant.height, 0))
  }

  if harvests <= 0 { return false }
  grown = Plant { ..plant, height: garden.next_height(plant, level) }
  harvest.borne(plant, level) > 0 or bears_within(grown, level, harvests - 1)
}

// A seedling that's planted now couldn't bear by the last harvest, even in light that it likes.
pub fn is_too_late(kind: Species, seasons_done: Size) -> Bool {
  claim every level in kind.low..=kind.high {
    result == not bears_within(Plant { kind }, level, 12 - seasons_done)
  }

  seasons_done + kind.ripe > season_count
}

// Returns what the garden would give if the season ended now.
pub fn Game.preview(self) -> Baskets {
  claim if @seasons_done < 12 {
    result == harvest.from_row(@garden.row, sun_of(self))
  } else {
    every kind: Species { result.of(kind) == 0 }
  }

  if @is_over() { Baskets.new() } else { harvest.from_row(@garden.row, @monsoon().sun) }
}

// Returns why no move at all can be made now, or none if one can.
pub fn Game.refusal_to_move(self) -> Refusal? {
  if @is_over() { :game_over } else if @moves_left == 0 { :no_moves } else { none }
}

spec fn is_allowed(game: Game, move: Move) -> Bool {
  match move {
    :plant(chosen, plot) =>
      game.tray[chosen] is some(kind) and garden.has_room(game.garden.row[plot], kind.layer)
    :transplant(from, to) => garden.can_transplant(game.garden.row, from, to)
  }
}

// Two games have the same seedlings, season, pantry and rooted trees, which no move can change.
pub spec fn is_same_season(a: Game, b: Game) -> Bool {
  a.nursery == b.nursery
    and a.seasons_done == b.seasons_done
    and a.pantry == b.pantry
    and every plot in 0..plot_count {
      if_rooted(a.garden.row[plot].tall) == if_rooted(b.garden.row[plot].tall)
        and if_rooted(a.garden.row[plot].middle) == if_rooted(b.garden.row[plot].middle)
    }
}

spec fn if_rooted(tree: Plant?) -> Plant? {
  if tree is some(plant) and plant.age >= 2 { tree } else { none }
}

pub fn Game.play(edit self, move: Move) {
  claim if fails { self == old self }
  claim if succeeds {
    @moves_left == old @moves_left - 1 and old @seasons_done < 12
  }

  claim is_same_season(old self, self)

  // While there's a move left, only the garden's own rules refuse one.
  claim succeeds == (old @seasons_done < 12 and old @moves_left > 0 and is_allowed(old self, move))

  // It does what was asked, and no more.
  claim if succeeds {
    match move {
      :plant(chosen, plot) =>
        (old @tray)[chosen] is some(kind) and garden.has_planted(old @garden, @garden, kind, plot)
      :transplant(from, to) => garden.has_transplanted(old @garden, @garden, from, to)
    }
  }

  // Every plant is still in the garden: where it was, or in the plot that it was carried to.
  claim every spot: Spot {
    if (old @garden).get(spot) is some(plant) {
      @garden.get(spot) == some(plant)
        or (move is :transplant(from, to)
          and ((spot.plot == from.plot and @garden.row[to].get(spot.layer)?.kind == plant.kind)
            or (spot.plot == to and @garden.row[from.plot].get(spot.layer)?.kind == plant.kind)))
    }
  }

  // A seedling leaves the tray just when it goes into the garden.
  claim every at in 0..tray_size {
    if succeeds and move is :plant(chosen, plot) and chosen == at {
      (old @tray)[at] is some(kind)
        and @garden.row[plot].get(kind.layer) == some(Plant { kind })
        and @tray[at] is none
    } else {
      @tray[at] == (old @tray)[at]
    }
  }

  if @refusal_to_move() is some(reason) { fail reason }
  match move {
    :plant(chosen, plot) => {
      kind = @tray[chosen] else fail Refusal.no_seedling
      @garden.plant(kind, plot) catch reason { fail Refusal.by_garden(reason) }
      @tray[chosen] = none
    }
    :transplant(from, to) => {
      @garden.transplant(from, to) catch reason { fail Refusal.by_garden(reason) }
    }
  }

  @moves_left -= 1
}

// Gathers the harvest and returns it, and then lets everything grow.
pub fn Game.end_season(edit self) -> Baskets {
  proved require not @is_over()

  claim result == (old self).preview()
  claim every kind: Species {
    @pantry.of(kind) == (old @pantry).of(kind) + (old self).preview().of(kind)
  }

  claim @seasons_done == old @seasons_done + 1
  claim garden.has_grown(old @garden.row, @garden.row, sun_of(old self))

  // Neither moves nor seedlings carry over.
  claim if @is_over() {
    @moves_left == 0 and every seedling in @tray { seedling is none }
  } else {
    is_fresh_season(self)
  }

  gathered = @preview()
  @pantry.add(gathered)
  @garden.grow(@monsoon().sun)
  @seasons_done += 1
  if @seasons_done == season_count {
    (@moves_left, @tray) = (0, [none; tray_size])
  } else {
    (@moves_left, @tray) = (moves_per_season, full_tray(@nursery[@seasons_done]))
  }

  gathered
}

// A claim can't call `end_season`, which edits its game, so it calls this.
pub fn one_season_on(take game: Game) -> Game {
  if not game.is_over() { _ = game.end_season() }
  game
}

// The game after this many seasons have been ended, and nothing else has been done.
pub spec fn waited(game: Game, seasons: Int) -> Game {
  if seasons <= 0 { game } else { one_season_on(waited(game, seasons - 1)) }
}

// Returns the game after this many more seasons with no moves, or at its end if that comes sooner.
pub fn Game.after_waiting(self, seasons: Size) -> Game {
  claim result.seasons_done == min(@seasons_done + seasons, 12)
  claim result == waited(self, result.seasons_done - @seasons_done)

  var later = copy self
  for done in 0..min(seasons, season_count - @seasons_done) {
    invariant later.seasons_done == @seasons_done + done and later == waited(self, done)

    later = one_season_on(later)
  }

  later
}

// Returns the pantry that the game would end with if no more moves were made.
pub fn Game.final_pantry(self) -> Baskets {
  claim result == waited(self, 12 - @seasons_done).pantry

  @after_waiting(season_count).pantry
}
