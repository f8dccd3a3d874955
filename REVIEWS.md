# Reviews

## 2027-01-08, of ffdead1
I found two bugs. In both, the code that's returned is correct, but keeps tests that it should skip.

### Tried
- Both calls on 270,000 random programs, with loops, at limits from 0 to 20,000, against an
  interpreter of my own. No order changed, no total was wrong, and nothing panicked. Shuffling or
  splitting the samples changed no code, and every listing assembled to the same bytes.
- 21 kinds of rule set, of 2,000 to 32,000 rules, with 1 to 1,000 samples, for time.
- Rules whose best code I could write by hand, at many limits. That found bug 1.
- Country rules in other orders than the ticket's. That found bug 2.
- Empty and damaged code, the largest limit and count, samples that run out at their last step, odd
  assembly text, and README.md's two examples. All were right.

### Bug 1: `optimize_for` leaves its room unused, where it would save a sample 280 of 300 tests
**Input.** Join 300 of these rules, for k from 0 to 299, where F is k mod 20 and K is k. They take
5,400 bytes. Give one sample, in which r0 to r19 are all 1, with a count of 1 and ample steps.
```text
if rF == 0 goto end
act K r0
end:
```

**Right answer.** About 20 tests, at any limit from about 1,500. The sample's first 20 tests answer
the other 280. One copy of its path, with those 20 tests and then just the actions, takes 1,463
bytes. I wrote that code by hand, and on 1,000 orders it gave the same actions, in no more steps or
tests. README.md says that the room goes first to the copies that save the samples the most, however
far ahead the test is. It allows a choice that isn't the best, but here the sample gains almost
nothing, while half or all of the room goes unused.

**What it did.**

| Limit | `copied_bytes` | `new_tests` |
|-:|-:|-:|
| 1,500 | 0 | 300 |
| 2,700 | 1,368 | 296 |
| 5,400 | 4,788 | 286 |
| 21,600 | 21,547 | 229 |
| 100,000 | 55,761 | 20 |

- With 1,000 rules and F as k mod 50, 4,683 bytes are enough for 50 tests. It gives 1,000 tests at a
  limit of 5,400, and 886 at 100,000.
- The sample needn't meet every rule. In the 300 rules, with just the odd registers set to 1, about
  870 bytes are enough for 20 tests, and it gives 289 at a limit of 1,350.

### Bug 2: one more country rule loses the whole gain at a limit of 0
**Input.** Take the 300 country rules of the ticket's case 2, and join on one for a new country.
They take 5,418 bytes. Call `optimize` with a limit of 0.
```text
if r1 != 20 goto end
act 300 r0
end:
```

**Right answer.** The roomy code, which has 1,598 bytes, and in which orders with r1 = 0, 3, 19 and
20 take 1, 4, 20 and 21 tests. The ticket asks for it, as it's smaller than the old code. So does
README.md: "Rules that only need rearranging end up with no copies, so they get it at a limit of 0."
These rules only need rearranging. The roomy code has each of the 301 actions once, and one test for
each country.

**What it did.** At limits of 0 and 4, it returned the old 5,418 bytes, and each of those orders took
301 tests. `optimize_for`, with a sample from country 3, also saved nothing. A limit of 5 gives the
roomy code, with a `copied_bytes` of 5.

This is close to the open question in NOTES.md, but that tells of a rule that needs an action
copied, and here none does. It's also common. With 300 rules whose countries were drawn at random,
smaller roomy code was held back at 0 in 105 of 200 rule sets for 50 countries, and in all 200 for
200 countries.

### Gaps for the owner to decide
README.md or NOTES.md names each of these. I tried them, and they could hurt a user.
- **Roomy code that's smaller is held back if it has any copy.** This departs from the ticket, and
  is the open question in NOTES.md. The result gives the caller no sign of it.
- **Without samples, a test that's over 16 different tests ahead is never skipped.** With F as
  k mod 17, bug 1's rules come back with all 300 tests, at a limit of 1 MB.
- **A generous limit is used, for little gain.** With F as k mod 16 and a limit of 10 MB, those 5,400
  bytes become 5.9 MB, the call takes 960 MB of memory, and bug 1's order still takes 222 tests.
- **Samples can make the call slow.** With 1,000 samples, 8,000 rules took up to 44 s, where
  `optimize` took 0.3 s.
- **A hand-built program with a bad target makes `encode` panic,** as in `encode([:jump(5)])`, where
  a caller might expect a failure.
