// The twelve working days. The bus rests on Sundays.
import ./money { Count, Wad }

pub type Sky = dawn | clear | haze | rain

// `surcharge` is added to every fare, and `exact` is how many passengers bring the right money.
// Those who are brought together never do, so after word has gone out it can be fewer.
pub table Day | weekday: Str | sky: Sky | surcharge: Count | exact: Count | hundreds: Count
    | two_hundreds: Count {
  first_day     | "Monday"    | :dawn  | 0   | 2 | 1 | 1
  settling_in   | "Tuesday"   | :clear | 0   | 2 | 3 | 2
  market        | "Wednesday" | :clear | 0   | 3 | 2 | 1
  downpour      | "Thursday"  | :rain  | 100 | 3 | 2 | 2
  payday        | "Friday"    | :dawn  | 0   | 1 | 3 | 3
  party         | "Saturday"  | :clear | 0   | 3 | 1 | 2
  bank_queues   | "Monday"    | :haze  | 0   | 3 | 1 | 1
  fuel_scarcity | "Tuesday"   | :haze  | 100 | 3 | 1 | 1
  network_down  | "Wednesday" | :dawn  | 0   | 2 | 2 | 1
  flood         | "Thursday"  | :rain  | 100 | 2 | 1 | 2
  empty_banks   | "Friday"    | :haze  | 0   | 3 | 0 | 0
  last_run      | "Saturday"  | :dawn  | 0   | 3 | 2 | 2
}

pub fn Day.next(self) -> Day? { Day.all.get(Int(self) + 1) }

pub fn Day.is_last(self) -> Bool { @next() is none }

pub fn Day.number(self) -> Int { Int(self) + 1 }

// The small notes that the bus's owner provides in the morning.
pub fn Day.float(self) -> Wad { Wad { hundreds: @hundreds, two_hundreds: @two_hundreds } }
