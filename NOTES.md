# Notes

## Open questions about the spec
- **What is the bytecode?** SPEC.md calls it invented and doesn't give it. Here it's a register
  machine with relative jumps, so rules are strung together by joining their bytes. It allows loops.
- **Does the limit bound the copies, or the net growth?** SPEC.md speaks of both. Here it bounds the
  copies, which is stricter: removing other code earns no room for more of them.
- **Can a total be any 64-bit number?** Here it can, and arithmetic wraps. So `total < 2000` doesn't
  settle `total - 500 < 9000` until some test gives the total a floor. A caller could instead state
  each register's range, and the results would then be right only for orders within it.
- **Does the rule compiler put rare cases out of line, and jump back?** Here any jump back counts as
  a loop, so such rules keep many of their answered tests. Ordering the blocks first would mend that.

## Rules that must always hold
1. Every order gets the same actions, with the same values and in the same order, as it did before.
2. A test is skipped only when what's known on that path forces its result, and nothing has changed
   its operands since.
3. Duplicated code never exceeds the byte limit, and the code never grows by more than that.
4. No order takes more instructions, or more tests, than it did before.
5. Damaged bytecode is refused with the place of the damage, and never turned into other code.

## Other rules
- The registers end with the same values as before, since the host may read any of them.
- A program that never stopped still never stops.
- A test that isn't settled is kept, even if both of its sides lead to the same place.
- A copy needs room for the jump at its end, even if the layout then makes that jump needless. So
  `copied_bytes` can be well under a limit that held the pass back.
- In the text form, a line ends at LF, CR LF or CR, and a label may have spaces before its colon.
- Code is at most 2^31 - 1 bytes, which is a jump's reach. The pass stays within that whatever the
  limit, `decode` refuses more, and `encode` and `assemble` panic.
