// Times 30,000 country rules at a limit of 0, which gives their roomy code.

import unix { Process }
import ../assembly
import ../bytecode { register_count }
import ../machine
import ../shortcut

fn micros_used() -> Int {
  :ok(micros, _, _) = Process.resource_usage() else panic("the system reports processor time")
  micros
}

fn main() {
  var code = List<u8>()
  for k in 0..30_000 {
    code.extend(assembly.assemble("if r1 != {k % 200} goto end\nact {k} r0\nend:"))
  }

  start = micros_used()
  optimized = shortcut.optimize(code, 0)
  micros = micros_used() - start
  if micros >= 2_000_000 { panic("the pass took {micros / 1000} ms") }
  if optimized.code.size != 123_795 { panic("the new code has {optimized.code.size} bytes") }

  program = bytecode.decode(optimized.code)
  for (country, expected) in [(0, 1), (199, 200)] {
    var registers = [0; register_count]
    registers[1] = country
    tests = machine.run(program, edit registers, program.size, (_, _) => 0).tests
    if tests != expected { panic("country {country} took {tests} tests") }
  }
}
