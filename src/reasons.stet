// Why a reading, a height of a profile or a height of a summary has no value.
import json { Json }

// Where several reasons apply equally, the first of them is given.
pub type Reason =
  | impossible_depth
  | too_tilted
  | above_surface
  | near_surface
  | out_of_range
  | missing
  | weak_echo
  | impossible_speed
  | spike
  | beams_disagree
  | too_few_pings  // only in a summary

pub Reason is Json

pub fn commonest(count: fn(Reason) -> Int) -> Reason {
  claim every other: Reason {
    count(other) < count(result) or count(other) == count(result) and Int(result) <= Int(other)
  }

  Reason.all.min_by(reason => -count(reason)) else panic("there are reasons")
}
