// Checks that the pass's memory is in proportion to the code, even if much is known on every path.

import unix { Process }
import ../assembly
import ../shortcut

// Ordinary checkout rules take about a quarter of this.
const memory_per_code_byte = 400

// Each register is compared with 250 numbers, any of which ends the run.
fn blocklists(register_count: Int) -> Text {
  var source = ""
  for register in 0..register_count {
    for entry in 0..250 { source.add("if r{register} == {2 * entry} goto end\n") }
  }

  source
}

fn main() {
  code = assembly.assemble("{blocklists(32)}act 1 r0\nend:")
  _ = shortcut.optimize(code, 0)
  :ok(_, _, peak) = Process.resource_usage() else panic("the system reports peak memory")
  if peak > memory_per_code_byte * code.size {
    panic("{code.size} bytes of code took {peak >> 20} MB")
  }
}
