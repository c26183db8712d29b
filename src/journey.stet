// A whole game: several days, each begun with the piglets that came safely through the last.
import random
import ./day { Day, Strength }
import ./hunter { Species }
import ./piglet { Name }
import ./savanna

const hunters_by_day: List<List<Species>> = [
  [:hyena],
  [:cheetah, :lion],
  [:hyena, :leopard, :lion],
  [:cheetah, :hyena, :lion],
  [:cheetah, :leopard, :hyena, :lion, :lion],
]

pub const day_count = hunters_by_day.size

pub type DayNumber = Int where 1 <= it <= day_count
pub data Journey { seed: Int, day_number: DayNumber, today: Day }

pub type Stage = walking | evening | won | lost

pub fn Journey.new(seed: Int) -> Journey {
  claim result.today.has_true_tally()

  Journey { seed, day_number: 1, today: dawn(seed, 1, Name.all, day.full_strength) }
}

// A day's country depends only on the seed, and not on how the earlier days went.
fn dawn(seed: Int, number: DayNumber, litter: [Name], strength: Strength) -> Day {
  var rng = random.stream(seed, number)
  Day.new(savanna.generate(edit rng, hunters_by_day[number - 1]), litter, strength)
}

pub fn Journey.survivors(self) -> List<Name> { Name.all.filter(name => @today.fate(name) is :safe) }

pub fn Journey.stage(self) -> Stage {
  if @today.ending is none { return :walking }
  if @survivors().is_empty() { return :lost }
  if @day_number == day_count { :won } else { :evening }
}

// A night's sleep heals one wound.
pub fn Journey.sleep(edit self) {
  require @stage() is :evening
  claim @today.has_true_tally()

  strength = min(@today.strength + 1, day.full_strength)
  @today = dawn(@seed, @day_number + 1, @survivors(), strength)
  @day_number += 1
}
