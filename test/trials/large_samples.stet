// Checks the time and memory of optimize_for, for many samples and for long ones.
// test/time_and_memory_samples.sh runs it for each kind.

import ../../assembly
import ../../shortcut { optimize_for }
import ../helpers/checkout { sample }
import ../helpers/resources { micros_used, peak_bytes }

// Each has a limit on the processor's time, in seconds, and on memory, in MB.
table Trial   | seconds: Int | megabytes: Int {
  many_orders | 10           | 80
  equal_laps  | 30           | 30
  varied_laps | 30           | 30
  long_path   | 30           | 60
}

fn many_orders() {
  rules = List.filled_by(1000, k => """
    if r1 != {k % 20} goto next{k}
    act 1 r0
    next{k}:
    if r2 < {k % 3} goto end{k}
    if r0 < {1000 * (1 + k % 7)} goto end{k}
    act 2 r0
    end{k}:
    """)

  code = assembly.assemble(rules.join("\n"))
  tuned =
    optimize_for(code, 50_000, List.filled_by(10_000, i => sample([i, i % 20, i % 3], 1)), 9999)
  if 4 * tuned.new_tests > 3 * tuned.old_tests { panic("less than a quarter of the tests went") }
}

fn equal_laps() {
  code = assembly.assemble("top:\nr5 = r5 - 1\nif r5 > 0 goto top")
  for byte_limit in [0, 9] {
    tuned = optimize_for(
      code,
      byte_limit,
      [sample([0, 0, 0, 0, 0, 50_000_000], u32.max_value())],
      100_000_000,
    )
    if tuned.old_tests != 214_748_364_750_000_000 or tuned.new_tests != tuned.old_tests {
      panic("the totals are {tuned.old_tests} and {tuned.new_tests}")
    }
  }
}

// Each lap tosses 30 coins, so hardly any two take the same path. The last coin is tested twice.
fn varied_laps() {
  tosses = List.filled_by(30, k => "r0 = r0 * 1664525\nif r0 < 0 goto a{k}\nact 1 r0\na{k}:")
  again = "act 2 r0\nif r0 < 5 goto next\nact 3 r0\nnext:"
  code = assembly.assemble("top:\n{tosses.join("\n")}\n{again}\nr1 = r1 - 1\nif r1 > 0 goto top")
  tuned = optimize_for(code, 9, [sample([1, 1_000_000], 1)], 200_000_000)
  if tuned.old_tests - tuned.new_tests < 490_000 { panic("half of the laps should skip a test") }
}

// The limit is just the sample's path size.
fn long_path() {
  rules = List.filled_by(10_000, k => "if r{k % 200} == 0 goto a{k}\nact {k} r0\na{k}:")
  code = assembly.assemble(rules.join("\n"))
  tuned = optimize_for(code, 42_805, [sample(List.filled(200, 1), 1)], 99_999)
  if tuned.new_tests != 200 { panic("the sample takes {tuned.new_tests} tests") }
}

fn main() {
  [name] = Env.args() else panic("the argument is a trial")
  trial = Trial.from_name("{name}") else panic("there's no such trial")
  match trial {
    :many_orders => many_orders()
    :equal_laps => equal_laps()
    :varied_laps => varied_laps()
    :long_path => long_path()
  }

  (micros, peak) = (micros_used(), peak_bytes())
  if micros > 1_000_000 * trial.seconds or peak > 1_000_000 * trial.megabytes {
    panic("{name} took {micros / 1000} ms and {peak / 1_000_000} MB")
  }
}
