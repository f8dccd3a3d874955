// Checks that memory is in proportion to the code plus the limit, when thousands of pairs of paths
// meet that know nearly the same about many registers.
// test/memory_twin_lists.sh runs it for each kind.

import ../../assembly
import ../../bytecode { register_count }
import ../../samples { Sample }
import ../../shortcut
import ../helpers/resources { peak_bytes }

const memory_per_byte = 400

const refusal_count = 8000

// How the registers come by their gaps. A list of 131 has just outgrown its room for 128.
type Lists = short | just_grown | long | computed | copied

// The twin's `shift` is 1, which changes one entry in each of its lists.
fn rule(lists: Lists, at: Int, shift: Int) -> Text {
  length = match lists {
    :short => 34
    :just_grown => 131
    else => 250
  }

  if at < length or lists is not :computed | :copied {
    blocked = if at % length == 0 { 2 * at + shift } else { 2 * at }
    return "if r{2 + at / length} == {blocked} goto x{at}\n"
  }

  step = if lists == :copied and shift == 0 { "" } else { " + 0" }
  "r{3 + at % 64} = r2{step}\nif r1 < {at} goto x{at}\n"
}

fn rule_sets(lists: Lists) -> List<u8> {
  var source = "if r2 < -1 goto end\nif r2 > 999 goto end\nif r0 == 0 goto set0 else set1\n"
  for shift in 0..2 {
    source.add("set{shift}:\n")
    for at in 0..refusal_count { source.add(rule(lists, at, shift)) }

    source.add("goto end\n")
  }

  // The refusals go on to different places, so their paths can't be merged while they wait.
  for at in 0..refusal_count { source.add("x{at}:\nact 1 r0\ngoto y{at}\n") }
  for at in 0..refusal_count { source.add("y{at}:\nact {at} r0\nstop\n") }

  assembly.assemble("{source}end:")
}

fn main() {
  [name] = Env.args() else panic("the argument is a kind of list")
  code = rule_sets(Lists.from_name("{name}") else panic("there's no such kind of list"))

  // No rule refuses this order.
  var orders = [Sample { registers: [777; register_count] }]
  orders[0].registers[1] = refusal_count
  for byte_limit in [0, code.size] {
    _ = shortcut.optimize(code, byte_limit)
    _ = shortcut.optimize_for(code, max(byte_limit, 9), orders, code.size)
    peak = peak_bytes()
    if peak > memory_per_byte * (code.size + byte_limit) {
      panic("{name}: {code.size} bytes of code took {peak >> 20} MB, at a limit of {byte_limit}")
    }
  }
}
