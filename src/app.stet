// The state of the interface, and what the player can do to it. It knows nothing about the screen.
import ./forecast { Forecast }
import ./game { Game, Move, TrayIndex, season_count }
import ./garden
import ./harvest { Baskets }
import ./household
import ./plants { Plant, Spot, plot_count }
import ./puzzle { Puzzle }
import ./species { Layer, Species }

// What the player is about to put down. The game itself doesn't change until they do.
pub type Hand = empty | seedling(TrayIndex) | lifted(Spot)

// Why the player's last action couldn't be done. It stays until their next one.
pub type Notice = refused(game.Refusal) | nothing_to_undo | hand_is_full

pub type Popup = leaving | rules | almanac

pub type App {
  pub readonly puzzle: Puzzle,
  pub readonly game: Game,
  pub readonly cursor: Spot = Spot { plot: plot_count / 2, layer: :tall },
  pub readonly hand: Hand = :empty,
  pub readonly notice: Notice? = none,
  pub readonly last_harvest: Baskets = Baskets.new(),  // What the latest season to end gave.
  pub readonly is_announcing_harvest: Bool = false,  // From a season's end to `dismiss_harvest`.
  pub readonly seasons_ahead: Size = 0,  // How far the player is looking past the present.
  pub popup: Popup? = none,
  before_moves: List<Game> = [],  // The game as it was before each of this season's moves.
}
  claim @game.nursery == @puzzle.nursery
  claim @seasons_ahead == 0 or @game.seasons_done + @seasons_ahead < 12

  // There's one game to go back to for each move that's been spent, and all are from this season.
  claim @before_moves.size == if @game.is_over() { 0 } else { 3 - @game.moves_left }
  claim every spent, earlier in @before_moves {
    earlier.moves_left == 3 - spent and game.is_same_season(earlier, @game)
  }

  // Undo puts back a whole Game, which none of Game's own claims cover.
  claim every method {
    garden.keeps_rooted_trees(old @game.garden.row, @game.garden.row)
  }
  claim every method { @puzzle == old @puzzle }
  claim every method except [end_season] { game.is_same_season(old @game, @game) }
  claim every method except [end_season] { @last_harvest == old @last_harvest }
  claim every method except [end_season, use_hand, undo] {
    @game == old @game and @before_moves == old @before_moves
  }

  // Pointing, taking a seedling, putting a plant back and undo all keep the look.
  claim every method except [look_further, look_nearer, look_at, back_out, use_hand, end_season] {
    @seasons_ahead == old @seasons_ahead
  }

pub fn App.new(take dealt: Puzzle) -> App {
  claim result.puzzle == dealt and result.game == Game.new(dealt.nursery)
  claim result.seasons_ahead == 0

  App { game: Game.new(dealt.nursery), puzzle: dealt }
}

// The cursor stops at the edges of the garden, and stays in the layer of a plant that's held.
pub fn App.move_cursor(edit self, right: Int, down: Int) {
  @notice = none
  @cursor.plot = (@cursor.plot + right).clamp(0, plot_count - 1)
  if @hand is :empty and Layer.all.get(Int(@cursor.layer) + down) is some(layer) {
    @cursor.layer = layer
  }
}

pub fn App.take_seedling(edit self, chosen: TrayIndex) {
  if @game.refusal_to_move() is some(reason) { return @refuse(reason) }
  kind = @game.tray[chosen] else return @refuse(:no_seedling)
  (@hand, @notice) = (:seedling(chosen), none)
  @cursor.layer = kind.layer
}

fn App.refuse(edit self, reason: game.Refusal) { @notice = :refused(reason) }

pub fn App.put_back(edit self) { (@hand, @notice) = (:empty, none) }

// The look is now this far ahead. The game, its undo, the cursor and the hand are as they were.
spec fn has_only_looked(before: App, after: App, seasons_ahead: Int) -> Bool {
  after.seasons_ahead == seasons_ahead
    and after.game == before.game
    and after.before_moves == before.before_moves
    and after.cursor == before.cursor
    and after.hand == before.hand
}

// Puts back the plant that's held, or with none, ends the look.
pub fn App.back_out(edit self) {
  claim if old @hand is :empty {
    has_only_looked(old self, self, 0)
  } else {
    @hand is :empty and @seasons_ahead == old @seasons_ahead
  }

  if @hand is :empty { @look_at(0) } else { @put_back() }
}

pub fn App.is_looking_ahead(self) -> Bool { @seasons_ahead > 0 }

pub fn App.look_further(edit self) {
  spec furthest = max(11 - (old @game).seasons_done, 0)
  claim has_only_looked(old self, self, min(old @seasons_ahead + 1, furthest))

  if @game.seasons_done + @seasons_ahead + 1 < season_count { @look_at(@seasons_ahead + 1) }
}

pub fn App.look_nearer(edit self) {
  claim has_only_looked(old self, self, max(old @seasons_ahead - 1, 0))

  if @is_looking_ahead() { @look_at(@seasons_ahead - 1) }
}

fn App.look_at(edit self, seasons_ahead: Size) {
  proved require seasons_ahead == 0 or @game.seasons_done + seasons_ahead < 12

  (@seasons_ahead, @notice) = (seasons_ahead, none)
}

// Returns the move that putting down the held plant would make.
fn App.pending_move(self) -> Move? {
  match @hand {
    :empty => none
    :seedling(chosen) => :plant(chosen, @cursor.plot)
    :lifted(from) => if from == @cursor { none } else { :transplant(from, @cursor.plot) }
  }
}

// The held plant has gone into the cursor's plot if the rules allow that, and otherwise the game is
// as it was.
spec fn has_put_down(state: App, after: Game) -> Bool {
  (before, plot) = (state.game, state.cursor.plot)
  if before.is_over() or before.moves_left == 0 { return after == before }
  match state.hand {
    :seedling(chosen)
      if before.tray[chosen] is some(kind)
        and garden.has_room(before.garden.row[plot], kind.layer) =>
          garden.has_planted(before.garden, after.garden, kind, plot)
    :lifted(from) if garden.can_transplant(before.garden.row, from, plot) =>
      garden.has_transplanted(before.garden, after.garden, from, plot)
    else => after == before
  }
}

// Lifts the plant under the cursor, or puts down the one that's held. During a look, the plant on
// the screen may not be the one that's there now, so an empty hand only ends the look.
pub fn App.use_hand(edit self) {
  claim has_put_down(old self, @game)

  // The game becomes the one that was being tried out on the screen.
  claim @game == (old self).tried()
  claim if @game == old @game {
    @before_moves == old @before_moves
  } else {
    @before_moves == old @before_moves + [old @game] and @hand is :empty
  }

  claim if old @hand is :empty and old @seasons_ahead > 0 {
    has_only_looked(old self, self, 0)
  } else {
    @seasons_ahead == old @seasons_ahead
  }

  if @hand is :empty {
    return if @is_looking_ahead() { @look_at(0) } else { @lift() }
  }

  move = @pending_move() else return @put_back()
  before = @game
  @game.play(move) catch reason { return @refuse(reason) }
  @before_moves.push(before)
  @put_back()
}

fn App.lift(edit self) {
  if @game.refusal_to_move() is some(reason) { return @refuse(reason) }
  if @game.garden.refusal_to_lift(@cursor) is some(reason) { return @refuse(:by_garden(reason)) }
  (@hand, @notice) = (:lifted(@cursor), none)
}

pub fn App.undo(edit self) {
  // A move comes back only with the very game that it was made in.
  claim if (old @before_moves).is_empty() {
    @game == old @game
  } else {
    @before_moves + [@game] == old @before_moves and @game.moves_left == old @game.moves_left + 1
  }

  @put_back()
  if @before_moves.pop() is some(before) { @game = before } else { @notice = :nothing_to_undo }
}

// The season can't end with a plant in hand, since the screen then previews a move that hasn't been
// made. Nor can it during a look, which previews another season's harvest.
pub fn App.end_season(edit self) {
  // One season passes, and the pantry gains just what the screen's game previews. Or else nothing
  // happens.
  claim if old @hand is :empty and old @seasons_ahead == 0 and not (old @game).is_over() {
    @game.seasons_done == old @game.seasons_done + 1
      and @game == game.one_season_on(old @game)
      and @last_harvest == (old self).tried().preview()
      and @is_announcing_harvest
      and @notice is none
      and every kind: Species {
        @game.pantry.of(kind) == (old @game).pantry.of(kind) + (old self).tried().preview().of(kind)
      }
  } else {
    @game == old @game and @before_moves == old @before_moves
  }

  claim @seasons_ahead == if old @hand is :empty { 0 } else { old @seasons_ahead }

  if @game.is_over() { return @refuse(:game_over) }
  if @hand is not :empty {
    @notice = :hand_is_full
    return
  }

  if @is_looking_ahead() { return @look_at(0) }
  @last_harvest = @game.end_season()
  (@is_announcing_harvest, @notice) = (true, none)
  @before_moves.clear()
}

pub fn App.dismiss_harvest(edit self) { @is_announcing_harvest = false }

// Returns whether leaving now would throw away any play.
pub fn App.is_under_way(self) -> Bool { not @game.is_over() and @game != Game.new(@puzzle.nursery) }

// Returns the score as it stands in the season that the screen shows.
pub fn App.shown_score(self) -> Int { household.score(@puzzle.wishes, @shown().pantry) }

// Returns the game that the screen shows.
pub fn App.shown(self) -> Game {
  // `use_hand` gives the tried game, and each `end_season` takes it one step of `waited`.
  claim result == game.waited(@tried(), @seasons_ahead)
  claim result.seasons_done == @game.seasons_done + @seasons_ahead

  @tried().after_waiting(@seasons_ahead)
}

// Returns the present game, with a held plant standing at the cursor if it can, so that the player
// can try a spot before spending a move.
fn App.tried(self) -> Game {
  var tried = copy @game
  if @pending_move() is some(move) {
    tried.play(move) catch _ {}
  }

  tried
}

pub fn App.forecast(self) -> Forecast {
  spec seasons_left = 12 - @game.seasons_done
  spec ending = game.waited(@tried(), seasons_left).pantry
  spec without = game.waited(@game, seasons_left).pantry
  claim result.score == household.score(@puzzle.wishes, ending)
  claim (result.comparison is none) == (@tried().moves_left == @game.moves_left)
  claim if result.comparison is some(comparison) {
    comparison.score_without == household.score(@puzzle.wishes, without)
      and forecast.lists_changes(comparison.changes, @puzzle.wishes, without, ending)
  }

  forecast.of(@puzzle.wishes, @game, @tried())
}

// The crop would end short of its hope with no more moves, and a seedling could still bear in time.
// A held plant doesn't count, so the answer stays put while the player tries spots.
pub fn App.is_needed(self, kind: Species) -> Bool {
  spec total = game.waited(@game, 12 - @game.seasons_done).pantry.of(kind)
  claim result
    == (not game.is_too_late(kind, @game.seasons_done) and any wish in @puzzle.wishes {
      any need in wish.needs { need.crop == kind and total < need.amount }
    })

  not game.is_too_late(kind, @game.seasons_done)
    and household.is_short_of(@puzzle.wishes, kind, @game.final_pantry())
}

// Returns why the held plant can't go at the cursor.
pub fn App.obstacle(self) -> game.Refusal? {
  var tried = copy @game
  tried.play(try @pending_move()) catch reason { return reason }
  none
}

// Returns the plant that the held one would swap with, if it were put down now.
pub fn App.swap_partner(self) -> Plant? {
  // It's whatever the move would leave in the lifted plant's spot.
  claim if @hand is :lifted(from) and @tried().moves_left < @game.moves_left {
    result?.kind == @tried().garden.get(from)?.kind
  } else {
    result is none
  }

  some(:transplant(from, to)) = @pending_move() else return none
  if @obstacle() is none { @game.garden.row[to].get(from.layer) } else { none }
}

// Returns the plant that the player is holding or pointing at.
pub fn App.plant_in_focus(self) -> Plant? {
  if @obstacle() is none { return @shown().garden.get(@cursor) }
  match @hand {
    :empty => none
    :seedling(chosen) => Plant { kind: try @game.tray[chosen] }
    :lifted(from) => @game.garden.get(from)
  }
}
