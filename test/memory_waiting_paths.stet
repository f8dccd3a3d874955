// Checks that the pass's memory is in proportion to the code plus the limit, however much is known
// on each path, and however many paths are waiting for a block that's far ahead.

import ../assembly
import ../bytecode { register_count }
import ../samples { Sample }
import ../shortcut
import ./helpers/resources { peak_bytes }

// Ordinary checkout rules take less than a quarter of this.
const memory_per_byte = 400

const rule_count = 8000

// What the rules go on to know, in registers from r2 up.
type Knowledge = long_lists | many_ranges | many_equals | many_sums

// How they leave paths waiting.
type Exits = shared | separate | after_meeting | from_loops

fn guard(knowledge: Knowledge, rule: Int, target: Str) -> Text {
  match knowledge {
    :long_lists => "if r{2 + rule / 250} == {2 * rule} goto {target}"
    :many_ranges => "if r{2 + rule % 254} < {rule} goto {target}"
    :many_equals => "r{3 + rule % 253} = r2\nif r2 == {2 * rule} goto {target}"
    :many_sums => "r{3 + rule % 8} = r2 + 1\nif r{3 + rule % 8} == {2 * rule} goto {target}"
  }
}

fn rule_set(knowledge: Knowledge, exits: Exits) -> List<u8> {
  var rules = "", refusals = ""
  if knowledge == :many_sums { rules.add("if r2 < -9 goto end\nif r2 > 999999 goto end\n") }
  for rule in 0..rule_count {
    if exits == :after_meeting {
      rules.add("if r0 < {rule % 3} goto a{rule}\nact 1 r0\na{rule}:\n")
    }

    if exits == :from_loops {
      rules.add("a{rule}:\nr1 = ask 1 r0\nif r1 < 0 goto a{rule}\n")
    }

    if exits == :separate { refusals.add("b{rule}:\nact {rule} r0\nstop\n") }
    target = if exits == :separate { "b{rule}" } else { "end" }
    rules.add("{guard(knowledge, rule, target)}\n")
  }

  assembly.assemble("{rules}goto end\n{refusals}end:")
}

fn main() {
  var trials = List<(Text, List<u8>, Size)>()
  for knowledge in Knowledge.all {
    for exits in Exits.all {
      code = rule_set(knowledge, exits)
      for byte_limit in [0, code.size] { trials.push(("{knowledge}, {exits}", code, byte_limit)) }
    }
  }

  // This order passes every guard, and so comes to know the most.
  orders = [Sample { registers: [999_999; register_count], answers: List.filled(rule_count, 1) }]

  // The peak never falls, so the trials that are allowed least go first.
  trials.sort_by(((_, code, _)) => code.size)
  for (name, code, byte_limit) in trials {
    _ = shortcut.optimize(code, byte_limit)
    _ = shortcut.optimize_for(code, max(byte_limit, 9), orders, code.size)
    peak = peak_bytes()

    // At a small limit, a call also tries a limit of the code's size.
    if peak > memory_per_byte * (code.size + max(byte_limit, code.size)) {
      panic("{name}: {code.size} bytes of code took {peak >> 20} MB, at a limit of {byte_limit}")
    }
  }
}
