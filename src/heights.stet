// The heights that every profile reports. They're exact, so rounding can't drop or repeat one.
import json { Json }

pub type Metres = Decimal(3)
pub type Height = Metres where 0 <= it <= 11_000, "must be from 0 to 11000"
pub type Length = Metres where 0 < it <= 11_000, "must be from 0.001 to 11000"

pub data Heights { lowest_m: Height, highest_m: Height, step_m: Length }
  where lowest_m <= highest_m, "lowest_m is above highest_m",
    (highest_m - lowest_m) % step_m == 0, "highest_m isn't a whole number of steps above lowest_m"

pub Heights is Json

// Every height appears exactly once, in order.
pub spec fn Heights.are_listed_in(self, listed: [Height]) -> Bool {
  listed.first() == @lowest_m
    and listed.last() == @highest_m
    and every at in 1..listed.size { listed[at] == listed[at - 1] + @step_m }
}

pub fn Heights.list(self) -> List<Height> {
  claim @are_listed_in(result)

  steps = (@highest_m - @lowest_m).units / @step_m.units
  List.filled_by(steps + 1, at => @lowest_m + @step_m * at)
}

expect Heights { lowest_m: 0.1, highest_m: 0.4, step_m: 0.1 }.list() == [0.1, 0.2, 0.3, 0.4]
expect Heights { lowest_m: 5, highest_m: 5, step_m: 2 }.list() == [5]
