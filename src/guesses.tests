import ../tests/samples { reals }

fn guesses_for(coefficients: [F64]) -> List<Complex> {
  starting_guesses(reals(coefficients).map(number => Scaled(number))).map(guess => guess.rounded())
}

test "the guesses for z^4 - 81 are spread evenly on the circle of radius 3" {
  guesses = guesses_for([1.0, 0.0, 0.0, 0.0, -81.0])
  expect guesses.size == 4 and guesses[0].abs().is_near(3.0, 1e-12)
  for k in 1..4 {
    expect (guesses[k] - guesses[k - 1] * Complex { re: 0.0, im: 1.0 }).abs() < 1e-12
  }
}

test "roots of very different sizes get circles of their own" {
  // The roots are near 1e100, i, -i and 1e-100. The 5 is too small to matter to any of them.
  guesses = guesses_for([1.0, -1e100, 5.0, -1e100, 1.0])
  expect guesses.map(guess => guess.abs().log10().round()) == [100.0, 0.0, 0.0, -100.0]
}

test "guesses differ even if rounding splits one circle into several" {
  guesses = guesses_for(List.filled_by(61, k => F64(0.9).powi(k)))
  expect guesses.size == 60
  for i, guess in guesses {
    expect guesses[..i].all(other => (guess - other).abs() > 1e-6)
  }
}

test "a constant has no guesses" { expect guesses_for([7.0]).is_empty() }
