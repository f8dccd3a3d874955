# Notes

## Open questions about the spec
- **Which gives way, where a limit over the code's size slows some order even without samples?** If
  the roomy code has no copies, no order is to take more tests with samples than it does there. But
  `optimize` can be slower than the roomy code for some order at a larger limit, and has to stay as
  it is. Should its code also serve the samples better than any that's built on the roomy code, rule
  8 wins, and `optimize_for` returns it. No input is known that does both.

## Rules that must always hold
The first seven hold with samples or without, and for every order, sampled or not.
1. Every order gets the same actions, with the same values and in the same order, as it did before.
2. A test is skipped only when what's known on that path forces its result, and nothing has changed
   its operands since.
3. Neither the repeated instructions nor the code's growth ever exceeds the byte limit.
4. No order takes more instructions, or more tests, than it did before.
5. Damaged bytecode is refused with the place of the damage, and never turned into other code.
6. Where a rule's rare case is placed doesn't decide whether an order skips its answered tests,
   given room for the copies. Real loops keep the limits in README.md.
7. Memory stays in proportion to the code plus the limit. It may also grow with the list of samples,
   but not with the steps that they take.
8. In total, the samples take no more tests than in the code that the same limit gives without them.
9. The two totals are just what running the samples gives.
10. Trying a sample performs no real action.

## Other rules
- `copied_bytes` is the bytes of old instructions that are repeated, or the code's growth if that's
  more. A jump that stands in for a skipped test repeats nothing.
- The limit bounds the copies. Removing other code earns no room for more of them.
- The roomy code is what `optimize` gives when the limit is the old code's size. If it's no larger
  than the old code, `optimize` gives it at every smaller limit that covers its `copied_bytes`.
- At a limit below the old code's size, either call may also take the time and memory that making
  the roomy code does. `optimize_for` may at any limit.
- Room goes first to the copies that save the samples the most tests for their bytes, and what they
  can't use goes to other paths. One limit covers both.
- In code without loops, where the limit covers the samples' path sizes added together, no sample
  takes a test that its path has answered. README.md defines a path size, and limits what's known.
  Two samples are on the same path if every test comes out the same for both.
- Where the roomy code is no larger than the old and has no copied bytes, no order, sampled or not,
  takes more tests with samples than it does in the roomy code. The open question has one exception.
- A sample with a count of 0 isn't run. With no others, the code is what `optimize` gives.
- The new code doesn't depend on the samples' order, or on whether equal ones are listed apart.
- Damage is reported before any sample is run. Otherwise the first sample that runs out of steps or
  answers in the old code fails the call, with whichever happened to it first.
- An order's total may be any 64-bit number, and arithmetic wraps. So `total < 2000` doesn't settle
  `total - 500 < 9000` until some test gives the total a floor.
- Where a register is another plus or minus a number, and the path's range shows that this can't
  wrap, testing either against a number settles as much as testing the other would. The range may be
  of either register, and may come from that very test. This ends when either changes.
- The registers end with the same values as before, since the host may read any of them.
- A program that never stopped still never stops.
- A test that isn't settled is kept, even if both of its sides lead to the same place.
- A copy needs room for the jump at its end, even if the layout then makes that jump needless. So
  `copied_bytes` can be well under a limit that held the pass back. Copies for samples get that room
  back, and a run of them needs it just once. While copies are being chosen, a jump that stands in
  for a test needs room too.
- In the text form, a line ends at LF, CR LF or CR, and a label may have spaces before its colon.
- Code is at most 2^31 - 1 bytes, which is a jump's reach. The pass stays within that whatever the
  limit, `decode` refuses more, and `encode` and `assemble` panic.
