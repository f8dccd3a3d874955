# Reviews

## 2027-01-08, of ffdead1
I found two bugs. In both, the code that's returned is correct, but keeps tests that it should skip.

### Tried
- Both calls on 270,000 random programs, with loops, at limits from 0 to 20,000, against an
  interpreter of my own. No order changed, no total was wrong, and nothing panicked. Shuffling or
  splitting the samples changed no code, and every listing assembled to the same bytes.
- 21 kinds of rule set, of 2,000 to 32,000 rules, with 1 to 1,000 samples, for time.
- Rules whose best code I could write by hand, at many limits. That found bug 1.
- Country rules in other orders than the ticket's. That found bug 2.
- Empty and damaged code, the largest limit and count, samples that run out at their last step, odd
  assembly text, and README.md's two examples. All were right.

### Bug 1: `optimize_for` leaves its room unused, where it would save a sample 280 of 300 tests
**Input.** Join 300 of these rules, for k from 0 to 299, where F is k mod 20 and K is k. They take
5,400 bytes. Give one sample, in which r0 to r19 are all 1, with a count of 1 and ample steps.
```text
if rF == 0 goto end
act K r0
end:
```

**Right answer.** About 20 tests, at any limit from about 1,500. The sample's first 20 tests answer
the other 280. One copy of its path, with those 20 tests and then just the actions, takes 1,463
bytes. I wrote that code by hand, and on 1,000 orders it gave the same actions, in no more steps or
tests. README.md says that the room goes first to the copies that save the samples the most, however
far ahead the test is. It allows a choice that isn't the best, but here the sample gains almost
nothing, while half or all of the room goes unused.

**What it did.**

| Limit | `copied_bytes` | `new_tests` |
|-:|-:|-:|
| 1,500 | 0 | 300 |
| 2,700 | 1,368 | 296 |
| 5,400 | 4,788 | 286 |
| 21,600 | 21,547 | 229 |
| 100,000 | 55,761 | 20 |

- With 1,000 rules and F as k mod 50, 4,683 bytes are enough for 50 tests. It gives 1,000 tests at a
  limit of 5,400, and 886 at 100,000.
- The sample needn't meet every rule. In the 300 rules, with just the odd registers set to 1, about
  870 bytes are enough for 20 tests, and it gives 289 at a limit of 1,350.

### Bug 2: one more country rule loses the whole gain at a limit of 0
**Input.** Take the 300 country rules of the ticket's case 2, and join on one for a new country.
They take 5,418 bytes. Call `optimize` with a limit of 0.
```text
if r1 != 20 goto end
act 300 r0
end:
```

**Right answer.** The roomy code, which has 1,598 bytes, and in which orders with r1 = 0, 3, 19 and
20 take 1, 4, 20 and 21 tests. The ticket asks for it, as it's smaller than the old code. So does
README.md: "Rules that only need rearranging end up with no copies, so they get it at a limit of 0."
These rules only need rearranging. The roomy code has each of the 301 actions once, and one test for
each country.

**What it did.** At limits of 0 and 4, it returned the old 5,418 bytes, and each of those orders took
301 tests. `optimize_for`, with a sample from country 3, also saved nothing. A limit of 5 gives the
roomy code, with a `copied_bytes` of 5.

This is close to the open question in NOTES.md, but that tells of a rule that needs an action
copied, and here none does. It's also common. With 300 rules whose countries were drawn at random,
smaller roomy code was held back at 0 in 105 of 200 rule sets for 50 countries, and in all 200 for
200 countries.

### Gaps for the owner to decide
README.md or NOTES.md names each of these. I tried them, and they could hurt a user.
- **Roomy code that's smaller is held back if it has any copy.** This departs from the ticket, and
  is the open question in NOTES.md. The result gives the caller no sign of it.
- **Without samples, a test that's over 16 different tests ahead is never skipped.** With F as
  k mod 17, bug 1's rules come back with all 300 tests, at a limit of 1 MB.
- **A generous limit is used, for little gain.** With F as k mod 16 and a limit of 10 MB, those 5,400
  bytes become 5.9 MB, the call takes 960 MB of memory, and bug 1's order still takes 222 tests.
- **Samples can make the call slow.** With 1,000 samples, 8,000 rules took up to 44 s, where
  `optimize` took 0.3 s.
- **A hand-built program with a bad target makes `encode` panic,** as in `encode([:jump(5)])`, where
  a caller might expect a failure.

## 2027-01-08, second review, of a55c76f
I found one more bug. Again the code that's returned keeps tests that it should skip. The two bugs
above are still open, as no code has changed since.

### Tried
- `optimize_for` on 2,500 random rule sets at 13 limits each, and on regular ones at up to 37,
  comparing each limit with the smaller ones. That found bug 3.
- 9,700 structured programs, with nested loops, breaks and continues, before and after moving some
  blocks to the end. With room for the copies, every order took the same number of tests in both.
- Optimizing the result again, on 15,000 small rule sets, at limits of 0 and 100,000. The second
  call never saved a test.
- 20 ways to write country and total rules, such as with `else`, a scratch register or a loop. That
  found the second gap below.
- Time, on 11 shapes of control flow, such as deep nests, switches, chains of jumps and overlapping
  loops, with 2,000 to 32,000 parts. It grew about in step with the code, with samples and without.
- Samples of 100,000 laps with different answers in each, and counts of 1 beside 4,294,967,295.
  Both were served well.

### Bug 3: a little more room takes `optimize_for` from 17 tests to 367
**Input.** Join 300 rules, for k from 0 to 299, where K is k. If k mod 3 is 0 or 1, use this one,
where C is k mod 50.
```text
if r1 != C goto end
act K r0
end:
```
Otherwise use this one, where T is 1000 × (1 + k mod 7), and U is T + 1000.
```text
if r0 < T goto end
if r0 >= U goto end
act K r0
end:
```
They take 6,800 bytes. Give one sample, with r0 = 6500 and r1 = 18, a count of 1 and ample steps. It
takes 386 tests in the old code.

**Right answer.** About 17 tests at every limit from 300 up. The call itself gets 17 with 298 bytes
of copies, and that code fits every larger limit. README.md says that the room goes first to the
copies that save the samples the most for their bytes, and that a larger limit "can do a little
worse". Here it does 21 times worse, and the sample gains little or nothing over `optimize`'s code.

**What it did.**

| Limit | `copied_bytes` | `new_tests` | The sample's tests in `optimize`'s code |
|-:|-:|-:|-:|
| 300 | 298 | 17 | 384 |
| 400 | 395 | 17 | 384 |
| 500 | 494 | 367 | 384 |
| 2,000 | 1,902 | 328 | 337 |
| 6,800 | 6,264 | 243 | 248 |
| 20,000 | 17,782 | 120 | 120 |
| 100,000 | 26,259 | 24 | 24 |

- Unlike in bug 1, the call can find the good code, and here it uses nearly all of a small limit.
- It also happens on the rules of the ticket's case 4. One sample with r0 = 1500 and r1 = 19 takes 25
  tests at a limit of 600, 281 at 700, and 22 at 800. I tried 160 such samples, one at a time, and
  for 12 of them some larger limit at least doubled the tests.
- In 11 of the 2,500 random rule sets, a larger limit gave over 1.5 times the tests. The worst, with
  three samples, gave 18 times. With lists of 50 to 1,000 samples, I saw a loss of at most about 5%.

### Gaps for the owner to decide
I don't count these as bugs, since an owner could fairly accept them, but README.md warns of neither.
- **Saving a sample one test can cost other orders their roomy code.** Put these lines before the
  ticket's case 2, with the three lines from `if rN` repeated for each N from 10 to 26. In all, that's
  5,757 bytes. Give one sample, with r0 = 100 and r2 = 1.
  ```text
  if r2 == 0 goto end
  if r0 < 5000 goto a
  act 1 r0
  a:
  if rN == 0 goto xN
  act 9 r0
  xN:
  if r0 < 9000 goto b
  act 3 r0
  b:
  stop
  end:
  ```
  At a limit of 230, the new code has 1,932 bytes, the sample takes 20 tests, and an order with just
  r1 = 3 takes 5. At 240, it has 5,995 bytes, the sample takes 19, and that order takes 301. Both
  gains fit in 240: optimizing the two parts apart and joining them gives 2,170 bytes, 19 and 5.
- **Rules that each work out the same discounted total never skip a test.** Begin with code that
  stops unless r0 is from 0 to 1,000,000, so that nothing wraps. Then join 300 of these, where T is
  1000 × (1 + k mod 7).
  ```text
  r9 = r0 - 500
  if r9 < T goto end
  act K r0
  end:
  ```
  At a limit of 1 MB, an order with r0 = 4500 still takes all 302 tests, even as the only sample. With
  `if r0 < T + 500` as the test, it takes 7. Even two such rules with the same T keep both tests.
  README.md's "sees a test against a number through adding or subtracting a constant" reads as if
  this were covered.
