// Deals a numbered garden: the seedlings of each season, and hopes that they can meet.
import random { Rng }
import ./game { Nursery, season_count, tray_size }
import ./harvest { Baskets }
import ./household { Amount, Dish, Need, Purpose, Wish, Wishes, full_marks, wish_count }
import ./planner { Plan }
import ./species { Species }

// The household hopes for this much of what the planner harvests, which leaves room for a slip.
const hoped_percent = 90

// A deal is thrown out if the planner gets less than this of a crop that's wanted.
const least_harvest = 8

// A seedling that's wanted is this many times as likely as one that isn't.
const wanted_weight = 5

type Menu = [Dish; wish_count]

pub type Puzzle {
  pub readonly number: Size,
  pub readonly nursery: Nursery,
  pub readonly wishes: Wishes,
  pub readonly solution: Plan,
}
  claim planner.outcome(@nursery, @solution) is some(ended)
    and ended.is_over()
    and ended.nursery == @nursery
    and household.score(@wishes, ended.pantry) == 100
    and every wish in @wishes { asks_nine_tenths(wish, ended.pantry) }
  claim is_fair_menu(@wishes.map(wish => wish.dish))
  claim every season, tray in @nursery { is_fair_tray(tray, season) }

// A wish is for its dish's two crops, and for nine tenths of this harvest of each, rounded down.
spec fn asks_nine_tenths(wish: Wish, pantry: Baskets) -> Bool {
  wish.needs[0].crop == wish.dish.first
    and wish.needs[1].crop == wish.dish.second
    and every need in wish.needs { need.amount == pantry.of(need.crop) * 9 / 10 }
}

// Two dishes are to cook and two to share, and they call for eight different crops, with pepper.
spec fn is_fair_menu(menu: [Dish]) -> Bool {
  every at, dish in menu {
    (dish.purpose == :cook) == (at < 2)
      and dish.first != dish.second
      and every earlier in menu[..at] {
        not uses_crop(earlier, dish.first) and not uses_crop(earlier, dish.second)
      }
  } and any dish in menu { uses_crop(dish, :pepper) }
}

spec fn uses_crop(dish: Dish, crop: Species) -> Bool { dish.first == crop or dish.second == crop }

// A seedling starts at height 1, and grows by one a season at best.
spec fn can_bear_in_time(kind: Species, seasons_done: Int) -> Bool {
  last_harvest = 11
  1 + (last_harvest - seasons_done) >= kind.ripe
}

spec fn is_fair_tray(tray: [Species; tray_size], seasons_done: Int) -> Bool {
  tray[0] != tray[1]
    and tray[0] != tray[2]
    and tray[1] != tray[2]
    and (seasons_done > 0 or (tray[0].layer == :tall and tray[1] == :pepper))
    and every kind in tray {
      can_bear_in_time(kind, seasons_done) or kind is :chili | :turmeric | :gotukola | :ginger
    }
}

// It's short, so that it's easy to pass on to a friend.
pub fn random_number() -> Size { 1 + Random.below(9999) }

// The same number always gives the same garden.
pub fn deal(number: Size) -> Puzzle {
  claim result.number == number

  var rng = random.new(number)
  loop {
    menu = pick_menu(edit rng) else continue
    crops = crops_of(menu)
    nursery = pick_nursery(edit rng, crops)
    solution = planner.plan(nursery, crops)
    pantry = planner.outcome(nursery, solution)?.pantry else panic("the planner broke a rule")
    if crops.any(crop => pantry.of(crop) < least_harvest) { continue }

    return Puzzle { number, nursery, wishes: wishes_for(menu, pantry), solution }
  }
}

// Drawing again leaves all the other numbers equally likely.
pub fn deal_another(leaving: Puzzle) -> Puzzle {
  claim result.number != leaving.number
  claim 1 <= result.number <= 9999

  loop {
    number = random_number()
    if number != leaving.number { return deal(number) }
  }
}

fn crops_of(dishes: [Dish]) -> List<Species> {
  claim result.size == 2 * dishes.size
  claim every at, dish in dishes {
    result[2 * at] == dish.first and result[2 * at + 1] == dish.second
  }

  var crops = List<Species>()
  for dish in dishes { crops.extend([dish.first, dish.second]) }
  crops
}

fn pick_dish(edit rng: Rng, purpose: Purpose) -> Dish {
  claim result.purpose == purpose

  dishes = Dish.all.filter(dish => dish.purpose == purpose)
  rng.choice(dishes) else panic("there are dishes for each purpose")
}

// Returns none unless the dishes call for eight different crops, with pepper among them.
fn pick_menu(edit rng: Rng) -> Menu? {
  claim if result is some(menu) { is_fair_menu(menu) }

  menu = [
    pick_dish(edit rng, :cook),
    pick_dish(edit rng, :cook),
    pick_dish(edit rng, :share),
    pick_dish(edit rng, :share),
  ]
  crops = crops_of(menu)
  if crops.has(:pepper) and Set.of(crops).size == crops.size { menu } else { none }
}

// Nothing comes too late to bear, except that the quick ground crops come to the very end.
fn is_in_season(kind: Species, seasons_done: Size) -> Bool {
  not game.is_too_late(kind, seasons_done) or kind.lifespan() is not none
}

fn pick_seedling(edit rng: Rng, crops: [Species], is_allowed: fn(Species) -> Bool) -> Species {
  claim is_allowed(result)

  var bag = List<Species>()
  for kind in Species.all {
    if is_allowed(kind) {
      bag.grow_by(if crops.has(kind) { wanted_weight } else { 1 }, kind)
    }
  }

  rng.choice(bag) else panic("every season has more species than a tray holds")
}

// A tray holds three different species. The first season brings a tall tree, and pepper to climb
// it.
fn pick_nursery(edit rng: Rng, crops: [Species]) -> Nursery {
  claim every season, tray in result { is_fair_tray(tray, season) }

  var nursery: Nursery = [[Species.pepper; tray_size]; season_count]
  for season, edit tray in nursery {
    for at in 0..tray_size {
      tray[at] = pick_seedling(edit rng, crops, kind => match (season, at) {
        (0, 0) => kind.layer is :tall
        (0, 1) => kind is :pepper
        else => is_in_season(kind, season) and not tray[..at].has(kind)
      })
    }
  }

  nursery
}

fn need_for(crop: Species, pantry: Baskets) -> Need {
  Need { crop, amount: Amount(pantry.of(crop) * hoped_percent / 100) }
}

fn wish_for(dish: Dish, pantry: Baskets) -> Wish {
  Wish { dish, needs: [need_for(dish.first, pantry), need_for(dish.second, pantry)] }
}

fn wishes_for(menu: Menu, pantry: Baskets) -> Wishes {
  claim household.score(result, pantry) == full_marks
  claim every at, wish in result { wish.dish == menu[at] and asks_nine_tenths(wish, pantry) }

  [
    wish_for(menu[0], pantry),
    wish_for(menu[1], pantry),
    wish_for(menu[2], pantry),
    wish_for(menu[3], pantry),
  ]
}
