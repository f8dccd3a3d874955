// Times 30,000 country rules at a limit of 0, which gives their roomy code.

import ../assembly
import ../bytecode
import ../shortcut
import ./helpers/checkout
import ./helpers/resources { micros_used }

fn main() {
  var code = List<u8>()
  for k in 0..30_000 {
    code.extend(assembly.assemble("if r1 != {k % 200} goto end\nact {k} r0\nend:"))
  }

  start = micros_used()
  optimized = shortcut.optimize(code, 0)
  micros = micros_used() - start
  if micros >= 2_000_000 { panic("the pass took {micros / 1000} ms") }
  if optimized.code.size != 123_795 { panic("the new code has {optimized.code.size} bytes") }

  program = bytecode.decode(optimized.code)
  for (country, expected) in [(0, 1), (199, 200)] {
    tests = checkout.run(program, [0, country], program.size).usage.tests
    if tests != expected { panic("country {country} took {tests} tests") }
  }
}
