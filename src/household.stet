// What the household hopes to cook and share, and how a harvest is scored against that.
import ./harvest { Baskets }
import ./species { Species }

pub type Purpose = cook | share

pub table Dish | purpose: Purpose | title: Str             | first: Species | second: Species {
  pepper_curry | :cook            | "Black pepper curry"   | :pepper        | :turmeric
  rasam        | :cook            | "Peppery rasam"        | :pepper        | :chili
  polos        | :cook            | "Polos curry"          | :jak           | :cinnamon
  pol_sambol   | :cook            | "Pol sambol"           | :coconut       | :chili
  kola_kenda   | :cook            | "Kola kenda"           | :coconut       | :gotukola
  watalappan   | :cook            | "Watalappan"           | :coconut       | :cardamom
  yellow_rice  | :cook            | "Yellow rice"          | :clove         | :turmeric
  coffee       | :cook            | "Ginger coffee"        | :coffee        | :ginger
  pudding      | :cook            | "Biscuit pudding"      | :cacao         | :vanilla
  spice_parcel | :share           | "A parcel for Akka"    | :pepper        | :clove
  remedy       | :share           | "Seeya's cold cure"    | :pepper        | :ginger
  betel_tray   | :share           | "Betel for the elders" | :areca         | :betel
  alms         | :share           | "Alms for the temple"  | :jak           | :banana
  love_cake    | :share           | "Love cake next door"  | :cinnamon      | :cardamom
  new_year     | :share           | "A New Year plate"     | :banana        | :vanilla
  school_fair  | :share           | "School fair sweets"   | :cacao         | :cardamom
  wedding      | :share           | "Wedding iced coffee"  | :coffee        | :vanilla
}

// No garden could bear this much in a whole game.
pub type Amount = Int where 1 <= it <= 999

pub data Need { crop: Species, amount: Amount }
pub data Wish { dish: Dish, needs: [Need; 2] }

pub const wish_count = 4
pub type Wishes = [Wish; wish_count]

pub const full_marks = 100
const points_per_crop = 10
const points_per_wish = 5

pub fn Need.is_met(self, pantry: Baskets) -> Bool { pantry.of(@crop) >= @amount }

// A surplus earns nothing more.
fn Need.points(self, pantry: Baskets) -> Int {
  points_per_crop * min(pantry.of(@crop), @amount) / @amount
}

pub fn Wish.is_met(self, pantry: Baskets) -> Bool {
  @needs[0].is_met(pantry) and @needs[1].is_met(pantry)
}

pub fn Wish.points(self, pantry: Baskets) -> Int {
  claim result == earned(self, pantry)
  claim 0 <= result <= 25
  claim (result == 25) == every need in @needs { pantry.of(need.crop) >= need.amount }

  bonus = if @is_met(pantry) { points_per_wish } else { 0 }
  @needs[0].points(pantry) + @needs[1].points(pantry) + bonus
}

// Each crop earns its share of 10 points, rounded down, and a whole wish 5 more.
spec fn earned(wish: Wish, pantry: Baskets) -> Int {
  (first, second) = (share(wish.needs[0], pantry), share(wish.needs[1], pantry))
  first + second + if first == 10 and second == 10 { 5 } else { 0 }
}

spec fn share(need: Need, pantry: Baskets) -> Int {
  min(10 * pantry.of(need.crop) / need.amount, 10)
}

pub fn is_wished_for(wishes: Wishes, crop: Species) -> Bool {
  wishes.any(wish => wish.needs.any(need => need.crop == crop))
}

// The crop is wished for, and this pantry has less of it than was hoped.
pub fn is_short_of(wishes: Wishes, crop: Species, pantry: Baskets) -> Bool {
  wishes.any(wish => wish.needs.any(need => need.crop == crop and not need.is_met(pantry)))
}

pub fn score(wishes: Wishes, pantry: Baskets) -> Int {
  claim result == wishes.sum(wish => earned(wish, pantry))
  claim 0 <= result <= full_marks
  claim (result == full_marks) == every wish in wishes {
    every need in wish.needs { pantry.of(need.crop) >= need.amount }
  }

  wishes.sum(wish => wish.points(pantry))
}

// Harvesting more never costs points.
pub proof fn more_is_never_worse(wishes: Wishes, less: Baskets, more: Baskets) {
  require every kind: Species { less.of(kind) <= more.of(kind) }

  claim score(wishes, less) <= score(wishes, more)

  prove every wish in wishes { wish.points(less) <= wish.points(more) }
}
