// Times the weather model. Its answers go to standard output, and its times to the log.

import ./model

const default_rounds = 10

fn number_argument(at: Int, otherwise: Int) -> Int {
  argument = Env.args().get(at) else return otherwise
  argument.to_int() else panic("usage: weather [ROUNDS [REGION_KIB]]")
}

fn main() {
  rounds = number_argument(0, default_rounds)
  report = model.run(rounds, number_argument(1, model.default_region_kib))
  Console.print(report.answers)
  Log.line("{report.times}")
}
