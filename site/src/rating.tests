const major_scale = [60, 62, 64, 65, 67, 69, 71, 72]

fn rate_steps(steps: [Int]) -> Rating {
  rate(steps.map(step => Note { part: :melody, step, pitch: major_scale[step], is_struck: true }))
}

test "a smooth line that repeats scores well" {
  // Of its 8 figures, the last 4 have been heard before.
  expect rate_steps([0, 1, 2, 3, 0, 1, 2, 3, 0, 1, 2, 3])
    == Rating { repetition: 50, leaps: 0, score: 50 }
}

test "a figure is a repeat when it comes back on another step of the scale" {
  // Of its 6 figures, the last is the first a step higher.
  expect rate_steps([0, 2, 1, 1, 0, 1, 3, 2, 2, 1]).repetition == 17
}

test "a move of more than a fourth is a leap, up or down" {
  // Of its 11 moves, 3 go up 8 semitones and 2 come down 12.
  expect rate_steps([0, 1, 2, 7, 0, 1, 2, 7, 0, 1, 2, 7])
    == Rating { repetition: 50, leaps: 45, score: 27 }
  expect rate_steps([0, 3, 0]).leaps == 0 and rate_steps([3, 6, 3]).leaps == 100
}

test "drones and trills aren't tunes" {
  expect rate_steps(List.filled(64, 0)) == Rating { repetition: 0, leaps: 0, score: 0 }
  expect rate_steps(List.filled_by(64, i => i % 3)) == Rating { repetition: 95, leaps: 0, score: 0 }
}

test "a line can be too short to repeat" {
  expect rate_steps([0, 1, 2, 3, 4][..each(0..6)]) == Rating { repetition: 0, leaps: 0, score: 0 }
}
