// Checks that the pass's time is in proportion to the code plus the limit, wherever it has to
// compare registers that have long blocklists.

import ../assembly
import ../shortcut
import ./helpers/resources { micros_used }

// The dearest trial takes about a quarter of this, which leaves room for a slower machine.
const micros_per_byte = 30

const path_count = 4000

// Eight registers from r2 up are compared with eight from r10 up. In each pair, one is odd and the
// other even, or else they share just their last value, or nearly all of them.
type Overlap = nothing | last_value | nearly_all

// The paths skip the comparisons, look ahead to them, or meet paths that have made them.
type Use = skipped | ahead | met

fn blocklists(overlap: Overlap) -> Text {
  var source = ""
  for register in 2..18 {
    high = if overlap == :last_value { 500 } else { 499 }
    source.add("if r{register} < 0 goto end\nif r{register} > {high} goto end\n")
    first = if register < 10 or overlap == :nearly_all { 0 } else { 1 }
    for value in first..500 by 2 { source.add("if r{register} == {value} goto end\n") }
  }

  source
}

fn lines(count: Size, line: fn(Int) -> Text) -> Text { List.filled_by(count, line).join("") }

fn rule_set(overlap: Overlap, use: Use) -> List<u8> {
  lists = blocklists(overlap)
  comparisons = lines(256, at => "if r{2 + at % 8} == r{10 + at / 8 % 8} goto end\n")
  paths = lines(path_count, at => "if r0 == {at} goto x{at}\n")
  landings = lines(path_count, at => "x{at}:\n")
  assembly.assemble(match use {
    :skipped => "{lists}{paths}{landings}{comparisons}act 1 r0\nend:"
    :ahead => "{lists}{paths}{landings}act 2 r0\n{comparisons}act 1 r0\nend:"
    :met => {
      refusals = lines(path_count, at => "x{at}:\nact {at} r0\nstop\n")
      "if r1 == 0 goto other\n{lists}{paths}stop\nother:\n{comparisons}{paths}{refusals}end:"
    }
  })
}

fn main() {
  for overlap in Overlap.all {
    for use in Use.all {
      code = rule_set(overlap, use)
      for byte_limit in [0, code.size] {
        start = micros_used()
        _ = shortcut.optimize(code, byte_limit)
        micros = micros_used() - start

        // At a small limit, the call also tries a limit of the code's size.
        if micros > micros_per_byte * (code.size + max(byte_limit, code.size)) {
          panic("{overlap}, {use}: {code.size} bytes took {micros / 1000} ms at limit {byte_limit}")
        }
      }
    }
  }
}
