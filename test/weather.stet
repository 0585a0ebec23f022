// Runs the weather model at full size. These answers came from the package before it was tuned,
// when it kept every block in the list of each node that had it.

import /bench/weather/model

const cases: [(Int, Str)] = [
  (16_000, "2000896 transfers, 16235 of 104952 team requests refused, digest 92c759490fffe990"),
  (32_000, "2004992 transfers, 4831 of 101206 team requests refused, digest dcf53ceeeb786ad8"),
  (100_000_000, "2004992 transfers, 0 of 99942 team requests refused, digest f1a9377ae3da48f7"),
]

fn main() {
  for (region_kib, expected) in cases {
    answers = model.run(1, region_kib).answers
    if answers != "300000 steps, {expected}" { panic("regions of {region_kib} KiB gave {answers}") }
  }
}
