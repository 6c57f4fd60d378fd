import polyroots { Complex }
import random { Rng }
import system { FakeLog, FakeStdout }
import ../tests/counting { count_in_disk }
import ../tests/readme { is_output_in_readme }
import ../tests/samples { disk_at, reals, with_roots }

test "the filter needs 5 bits after the point" {
  var stdout = FakeStdout.new()
  code = with Console = edit stdout, Log = FakeLog.new() { main() }
  expect code == 0 and is_output_in_readme(stdout.out)
  expect stdout.out.utf8_lossy().lines() == [
    "Stable with 12 bits: yes",
    "  1 within 0.005 of (0.524, -0.146)",
    "  1 within 0.005 of (0.524, 0.146)",
    "  1 within 0.002 of (0.660, -0.443)",
    "  1 within 0.002 of (0.660, 0.443)",
    "The headroom is 139, so 5 bits are enough.",
    "Stable as [1, -2.375, 2.3125, -1.0625, 0.1875]: yes",
  ]
}

fn printed_for(design: [F64]) -> List<Text> {
  var stdout = FakeStdout.new()
  with Console = edit stdout { quantize(design) }
  stdout.out.utf8_lossy().lines().map(line => "{line}")
}

// Returns the headroom that's shown, and the number of bits that's offered.
fn offer_in(lines: [Text]) -> (F64, Int)? {
  line = try lines.first_where(each => each.starts_with("The headroom is "))
  (shown, rest) = line.trim_prefix("The headroom is ").cut_text(", so ")
  (try shown.to_float(), try (try rest).trim_suffix(" bits are enough.").to_int())
}

test "an unstable design is offered no number of bits" {
  expect printed_for([1.0, -3.9179, 5.7571, -3.7603, 0.921])
    == ["The design can't be shown to be stable."]
}

test "a headroom that's under 1 isn't shown as 0" {
  offer = offer_in(printed_for([1.0, -3.671729, 5.067998, -3.115967, 0.71991]))
  expect offer is some((shown, bits)) and 0.0 < shown < 0.435 and bits == 14
}

test "a design of another order needs no other change" {
  lines = printed_for([1.0, -1.2, 0.72])
  expect offer_in(lines) is some((_, bits)) and bits == 3
  expect lines.has("Stable as [1, -1.25, 0.75]: yes")
}

// Its poles may be at 0, barely inside the circle or past it, and it needn't begin with a 1.
fn random_design(edit rng: Rng) -> List<F64> {
  order = rng.between(1, 7)
  var poles = List<Complex>()
  while poles.size < order {
    size =
      [0.0, rng.float(), rng.float(), 1.0 - F64(1).ldexp(-rng.between(2, 30)), 1.05][rng.below(5)]
    angle = if poles.size + 1 < order { 3.0 * rng.float() } else { 0.0 }
    poles.push(Complex { re: angle.cos(), im: angle.sin() } * size)
    if angle != 0.0 {
      poles.push(Complex { re: angle.cos(), im: -angle.sin() } * size)
    }
  }

  first = [1.0, 1.0, 0.3, -1000.0][rng.below(4)]
  with_roots(poles).map(number => number.re * first)
}

fn is_stable(coefficients: [F64]) -> Bool {
  count_in_disk(reals(coefficients), disk_at(0.0, 0.0, 1.0)) == coefficients.size - 1
}

test "any stable design is offered bits that keep it stable, and no other is offered any" (
  seed: u32,
) {
  var rng = random.new(seed)
  design = random_design(edit rng)
  lines = printed_for(design)
  (shown, bits) = offer_in(lines) else {
    expect lines == ["The design can't be shown to be stable."]

    // A design that's stable may only be turned down if a few roundings could change that.
    expect polyroots.solve(design, 0.0, :fraction(1e-12)).inside_unit_circle() != :yes
    return
  }

  errors = Errors.absolute([0.0] + List.filled(design.size - 1, F64(1).ldexp(-13)))
  expect is_stable(design) and bits >= 0
  expect 0.0 < shown <= polyroots.headroom(design, errors, :unit_circle)

  listed = lines[lines.size - 1].trim_prefix("Stable as [").cut(']').0
  stored = listed.split(',').map(number => number.trim().to_float() else panic("it's a number"))
  expect stored.size == design.size and is_stable(stored)
  expect stored[1..].all(number => number.ldexp(bits) == number.ldexp(bits).round())
}
