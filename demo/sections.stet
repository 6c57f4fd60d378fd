// Sorts a filter's poles into real ones and pairs, and makes a section of each.

import polyroots

fn main() {
  denominator = [1.0, -2.975422, 3.806018, -2.545253, 0.88113, -0.125431]
  for cluster in polyroots.solve(denominator, tolerance: 1e-9).clusters {
    (count, pole) = (cluster.count, cluster.center)
    match cluster.on_real_axis {
      :yes => Console.print("{count} real, with the section {shown([1.0, -pole.re])}")
      // Each pair has one pole above the axis, which stands for both.
      :no if pole.im > 0.0 => {
        section = [1.0, -2.0 * pole.re, pole.abs().powi(2)]
        Console.print("{count} pair, with the section {shown(section)}")
      }
      :no => {}
      :undecided => Console.print("{count} near {pole} can't be sorted")
    }
  }
}

fn shown(section: [F64]) -> Text { section.map(number => number.to_fixed(4)).join(" ") }
