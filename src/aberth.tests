import ./guesses { starting_guesses }
import ../tests/samples { disk_at, reals, with_roots }

fn refined(coefficients: [Complex], small_step: F64 = 0.0) -> List<Complex> {
  scaled = coefficients.map(coefficient => Scaled(coefficient))
  var guesses = starting_guesses(scaled)
  refine(scaled, edit guesses, small_step)
  guesses.map(guess => guess.rounded())
}

fn count_near(guesses: [Complex], root: Complex, distance: F64) -> Int {
  guesses.count(guess => (guess - root).abs() <= distance * root.abs())
}

test "each simple root gets one guess, to the last digit" {
  roots = each(
    reals([3.0]),
    reals([1.0, -1.0]),
    List.filled_by(15, k => Complex { re: F64(k + 1) }),
    [Complex { re: 1.0, im: 2.0 }, Complex { re: 0.0, im: -3.0 }, Complex { re: -0.5 }].list(),
    reals([1e-150, 1.0, 1e150]),
  )

  guesses = refined(with_roots(roots))
  expect roots.all(root => count_near(guesses, root, 3e-16) == 1)
}

test "a multiple root gets as many guesses as it counts for, and they stay distinct" {
  count = each(2..7)
  guesses = refined(with_roots(List.filled(count, Complex { re: 1.0 }) + reals([-2.0])))
  expect count_near(guesses, Complex { re: 1.0 }, 1e-4) == count
  for i, guess in guesses { expect not guesses[..i].has(guess) }
}

test "the guesses stop sooner if a larger step counts as small" {
  guesses = refined(with_roots(reals([1.0, 1.0])), small_step: 1e-3)
  expect count_near(guesses, Complex { re: 1.0 }, 1e-2) == 2
  expect count_near(guesses, Complex { re: 1.0 }, 1e-6) == 0
}

test "a step that would land on 0 or on another guess is halved" {
  // The other guess pulls with 1 / 0.25, so this slope makes the step equal to the value.
  (value, landing) = each((0.75, 0.375), (0.25, 0.625))
  var guesses = reals([0.75, 0.5]).map(number => Scaled(number))
  here = Evaluation {
    value: Complex { re: value },
    slope: Complex { re: 1.0 + 4.0 * value },
    error: 0.0,
    exponent: 0.0,
  }

  expect not advance(edit guesses, 0, here, 1e-9)
  expect guesses[0].rounded() == Complex { re: landing }
}

test "more clusters are sharper even if they're wider, and among as many the narrower are" {
  merged = clusters_of([disk_at(0.0, 0.0, 0.1), disk_at(0.1, 0.0, 0.1)])
  wide = clusters_of([disk_at(0.0, 0.0, 1.0), disk_at(5.0, 0.0, 2.0)])
  narrow = clusters_of([disk_at(0.0, 0.0, 1.0), disk_at(5.0, 0.0, 1.0)])
  expect is_sharper(wide, merged) and not is_sharper(merged, wide)
  expect is_sharper(narrow, wide) and not is_sharper(wide, narrow)
}
