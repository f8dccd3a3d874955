// Strings four checkout rules together, optimizes them, and runs some orders through both versions.

import ../assembly
import ../bytecode { register_count }
import ../machine
import ../shortcut

const actions: List<Text> = ["small-order fee", "VAT", "free shipping", "customs form"]

// r0 is the order's total in cents, and r1 is its country: 276 is Germany, and 840 the US.
const rules: List<Text> = [
  """
    if r0 >= 2000 goto end
    act 0 r0
    end:
    """,
  """
    if r1 != 276 goto end
    act 1 r0
    end:
    """,
  """
    if r1 != 276 goto end
    if r0 < 5000 goto end
    act 2 r0
    end:
    """,
  """
    if r0 < 2000 goto end
    if r1 == 276 goto end
    act 3 r0
    end:
    """,
]

fn check_out(code: [u8], total: Int, country: Int) -> Text {
  var registers = [0; register_count], done = List<Text>()
  registers[0] = total
  registers[1] = country
  usage = machine.run(bytecode.decode(code), edit registers, 1000, (action, _) => {
    done.push(actions[action])
    0
  })

  "{usage.tests} tests ({done.join(", ")})"
}

fn main() {
  code = rules.flat_map(rule => assembly.assemble(rule))
  optimized = shortcut.optimize(code, 64)
  Console.print("Before, {code.size} bytes:")
  Console.print(assembly.disassemble(code))
  Console.print("After, {optimized.code.size} bytes, of which {optimized.copied_bytes} are copies:")
  Console.print(assembly.disassemble(optimized.code))

  for (total, country) in [(1500, 276), (9000, 276), (1500, 840), (9000, 840)] {
    Console.print("{total} cents to country {country}")
    Console.print("  before: {check_out(code, total, country)}")
    Console.print("  after:  {check_out(optimized.code, total, country)}")
  }
}
