# Notes

## Rules that must always hold
The first seven hold with samples or without, and for every order, sampled or not.
1. Every order gets the same actions, with the same values and in the same order, as it did before.
   It stops just if it did before, and then leaves the same values in all of the registers.
2. A test is skipped only when what's known on that path forces its result, and nothing has changed
   its operands since.
3. Neither the repeated instructions nor the code's growth ever exceeds the byte limit.
4. No order takes more instructions, or more tests, than it did before.
5. Damaged bytecode is refused with the place of the damage, and never turned into other code.
6. Where a rule's rare case is placed doesn't decide whether an order skips its answered tests,
   given room for the copies. Real loops keep the limits in README.md.
7. Memory stays in proportion to the code plus the limit. It may also grow with the list of samples,
   but not with the steps that they take.
8. In total, the samples take no more tests than in the code that the same limit gives without them.
   This wins where it clashes with keeping every order as quick as it is in the roomy code.
9. The two totals are just what running the samples gives.
10. Trying a sample performs no real action.

## Other rules
These are the ones that neither SPEC.md nor README.md gives.
- A test that isn't settled is kept, even if both of its sides lead to the same place.
- A copy needs room for the jump at its end, even if the layout then makes that jump needless. So
  `copied_bytes` can be well under a limit that held the pass back. Copies for samples get that room
  back, and a run of them needs it just once. While copies are being chosen, a jump that stands in
  for a test needs room too.
- In the text form, a line ends at LF, CR LF or CR, and a label may have spaces before its colon.
- Code is at most 2^31 - 1 bytes, which is a jump's reach. The pass stays within that whatever the
  limit, and `decode` refuses more.
