import system { FakeLog, FakeStdout }

test "the filter needs 5 bits after the point" {
  var stdout = FakeStdout.new()
  code = with Console = edit stdout, Log = FakeLog.new() { main() }
  expect code == 0
  expect stdout.out.utf8_lossy().lines() == [
    "Stable with 12 bits: yes",
    "  1 within 0.005 of (0.524, -0.146)",
    "  1 within 0.005 of (0.524, 0.146)",
    "  1 within 0.002 of (0.660, -0.443)",
    "  1 within 0.002 of (0.660, 0.443)",
    "The headroom is 139, so 5 bits are enough.",
    "Stable as [1, -2.375, 2.3125, -1.0625, 0.1875]: yes",
  ]
}

fn printed_for(design: [F64]) -> List<Text> {
  var stdout = FakeStdout.new()
  with Console = edit stdout { quantize(design) }
  stdout.out.utf8_lossy().lines().map(line => "{line}")
}

// Returns the headroom that's shown, and the number of bits that's offered.
fn offer_in(lines: [Text]) -> (F64, Int)? {
  line = try lines.first_where(each => each.starts_with("The headroom is "))
  (shown, rest) = line.trim_prefix("The headroom is ").cut_text(", so ")
  (try shown.to_float(), try (try rest).trim_suffix(" bits are enough.").to_int())
}

test "an unstable design is offered no number of bits" {
  expect printed_for([1.0, -3.9179, 5.7571, -3.7603, 0.921])
    == ["The design can't be shown to be stable."]
}

test "a headroom that's under 1 isn't shown as 0" {
  offer = offer_in(printed_for([1.0, -3.671729, 5.067998, -3.115967, 0.71991]))
  expect offer is some((shown, bits)) and 0.0 < shown < 0.435 and bits == 14
}

test "a design of another order needs no other change" {
  lines = printed_for([1.0, -1.2, 0.72])
  expect offer_in(lines) is some((_, bits)) and bits == 3
  expect lines.has("Stable as [1, -1.25, 0.75]: yes")
}
