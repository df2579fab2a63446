// Rounds a size to the shortest decimal that's close enough, without ever crossing a limit.

pub type Direction = nearest | down | up

// The multiple of `step` that's next to `size`, as a count of steps.
fn steps_in(size: i128, step: i128, direction: Direction) -> i128 {
  require step > 0
  claim if direction == :down { result * step <= size }
  claim if direction == :up { result * step >= size }
  claim size - step < result * step < size + step

  below = size.floor_div(step)
  left_over = size - below * step
  match direction {
    :down => below
    :up => if left_over == 0 { below } else { below + 1 }
    :nearest => if left_over * 2 < step { below } else { below + 1 }
  }
}

// The roundest count of millionths that's within `tolerance` of `size`, on the side that's allowed.
pub fn shortest(size: i128, millionth: i128, tolerance: i128, direction: Direction) -> i128 {
  require millionth > 0
  claim if direction == :down { result * millionth <= size }
  claim if direction == :up { result * millionth >= size }
  claim size - max(tolerance, millionth) <= result * millionth <= size + max(tolerance, millionth)
  claim if size == 0 { result == 0 }

  var place: i128 = 1_000_000_000_000
  while place > 1 {
    candidate = steps_in(size, place * millionth, direction) * place
    if (candidate * millionth - size).abs() <= tolerance { return candidate }
    place /= 10
  }

  steps_in(size, millionth, direction)
}
