// Power goes with the cube of speed. Cubes are whole numbers, so that their sums are exact.
import ./velocity { MetresPerSecond, Speed }

// The cube of a speed in hundredths of a mm/s. A mean of them that's rounded to a whole number is
// still far finer than a Speed.
pub type Cube = i128

fn cube_of_hundredths(hundredths: i128) -> Cube { hundredths * hundredths * hundredths }

pub fn cube(speed: Speed) -> Cube {
  claim result == cubed(speed.units * 100)

  cube_of_hundredths(speed.units * 100)
}

spec fn cubed(number: Int) -> Int { number * number * number }

// Whether a speed is within half a mm/s of the cube root of a total over a weight.
pub spec fn is_root(speed: Speed, total: Int, weight: Int) -> Bool {
  cubed(speed.units * 100 - 50) * weight <= total <= cubed(speed.units * 100 + 50) * weight
}

// Returns the cube root of a total of cubes over its weight, to the nearest mm/s.
pub fn root_of_mean(total: Cube, weight: Int) -> Speed {
  require weight > 0 and 0 <= total <= cube(10_000) * weight

  claim is_root(result, total, weight)

  // Find the first speed whose upper rounding boundary isn't below the root.
  var low = 0, high = 10_000_000
  while low < high {
    invariant 0 <= low <= high <= 10_000_000

    // The root stays between the lower boundary of low and the upper boundary of high.
    invariant cubed(low * 100 - 50) * weight <= total <= cubed(high * 100 + 50) * weight

    middle = (low + high) / 2
    boundary = cube_of_hundredths(middle * 100 + 50) * weight
    if total < boundary or total == boundary and middle % 2 == 0 {
      high = middle
    } else {
      low = middle + 1
    }
  }

  MetresPerSecond.units(low)
}

expect root_of_mean(cube(1) + cube(3), 2) == 2.41

test "a tie goes to even" {
  expect root_of_mean(cube(2.001), 8) == 1
  expect root_of_mean(cube(2.001) + 1, 8) == 1.001
  expect root_of_mean(cube(2.003), 8) == 1.002
}

test "the root undoes the cube, at any speed and over a whole disc" (speed: Speed) {
  expect root_of_mean(cube(speed.abs()) * 1_000_000_000, 1_000_000_000) == speed.abs()
}
