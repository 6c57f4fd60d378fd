// Readers copy README.md's programs, so those have to be the demos that are tested.

const readme: [u8] = embed "../README.md"
const first: [u8] = embed "../demo/first.stet"
const quantized: [u8] = embed "../demo/quantized.stet"
const ringing: [u8] = embed "../demo/ringing.stet"
const sections: [u8] = embed "../demo/sections.stet"

// README.md leaves out a demo's first comment, and imports the package as a user would.
fn is_in_readme(demo: [u8]) -> Bool {
  program = demo.cut_bytes("\nimport polyroots").1 else panic("a demo imports the package")
  readme.contains(concat(["```stet\nimport local/polyroots", program, "```\n"]))
}

// Whether README.md shows just this output, right below a program.
pub fn is_output_in_readme(output: [u8]) -> Bool {
  readme.contains(concat(["}\n```\n\n```\n", output, "```\n"]))
}

test "README.md shows each of these demos just as it is" {
  expect is_in_readme(first)
  expect is_in_readme(quantized)
  expect is_in_readme(ringing)
  expect is_in_readme(sections)
}
