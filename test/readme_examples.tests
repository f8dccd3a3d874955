// Checks that README.md's examples give what it shows.

import ../assembly
import ../shortcut { Optimized, optimize, optimize_for }
import ./helpers/checkout { sample }
import ./helpers/shop { code_of }

fn shipping_and_gift() -> List<u8> {
  code_of("if r0 < 5000 goto end; act 1 r0; end:")
    + code_of("act 2 r0; if r0 < 9000 goto end; act 3 r0; end:")
}

test "the first example gives its listing, at any limit that covers the copy" {
  found = optimize(shipping_and_gift(), each(9, 64))
  expect shipping_and_gift().size == 40 and found.code.size == 49 and found.copied_bytes == 9
  expect found.origins == [0, 2, 3, 1, 2, 3, 4]
  expect assembly.disassemble(found.code) == """
      if r0 < 5000 goto L14 else L23
    L14:
      act 2 r0
      goto L49
    L23:
      act 1 r0
      act 2 r0
      if r0 < 9000 goto L49
      act 3 r0
    L49:

    """
}

test "the first example is unchanged at a limit that's a byte short" {
  code = shipping_and_gift()
  expect optimize(code, 8) == Optimized { code, copied_bytes: 0, origins: [0, 1, 2, 3, 4] }
}

test "the example with samples gets a copy for each nine bytes, and the commoner order's first" {
  cheap = "if r0 < 5000 goto a; act 1 r0; a: act 2 r0; if r0 < 9000 goto b; act 3 r0; b:"
  light = "if r1 < 10 goto a; act 4 r1; a: act 5 r1; if r1 < 30 goto b; act 6 r1; b:"
  code = code_of(cheap) + code_of(light)
  (byte_limit, new_tests, copied_bytes) =
    each((0, 400, 0), (8, 400, 0), (9, 310, 9), (17, 310, 9), (18, 300, 18), (1 << 56, 300, 18))

  found = optimize_for(code, byte_limit, [sample([9500, 2], 90), sample([1000, 50], 10)], 1000)
  expect code.size == 80 and found.old_tests == 400
  expect found.new_tests == new_tests and found.copied_bytes == copied_bytes
}
