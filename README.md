# shortcut
This package shortens a shop's checkout rules, by skipping the tests that an order has already
answered. Rules that are compiled separately and strung together keep retesting the same total and
country. You give the package their bytecode, and a limit on how many bytes it may copy. It returns
code in which every order gets the same actions, and none takes longer.

It works by carrying what's known along each path, such as that the total is under 5000. Where that
settles a later test, it copies the instructions in between, and sends that path straight to the
answer. Compilers call such a pass jump threading.

## Optimizing some rules
Make a program and add the package to it. Here, DIR is the path of this folder.

```sh
stet new checkout tool empty
cd checkout
stet add DIR shop/shortcut
```

Put this in src/main.stet, and run it with `stet run`. The register r0 holds the order's total.

```stet
import shop/shortcut
import shop/shortcut/assembly

fn main() {
  free_shipping = assembly.assemble("if r0 < 5000 goto end\nact 1 r0\nend:")
  free_gift = assembly.assemble("act 2 r0\nif r0 < 9000 goto end\nact 3 r0\nend:")

  // Rules are strung together by joining their bytes. Up to 64 bytes may be copied.
  optimized = shortcut.optimize(free_shipping + free_gift, 64)
  Console.print(assembly.disassemble(optimized.code))
}
```

It prints the new code. An order under 5000 has its own copy of `act 2`, and is never compared with
9000.

```text
  if r0 < 5000 goto L14 else L23
L14:
  act 2 r0
  goto L49
L23:
  act 1 r0
  act 2 r0
  if r0 < 9000 goto L49
  act 3 r0
L49:
```

Beside the new `code`, `optimize` returns its `copied_bytes` and its `origins`, which give the
position of the old instruction that each new one stands for. If the code is damaged, the call fails
and says where. For a longer example, run `stet run demo/main.stet` in this folder. It sends some
orders through four rules, before and after the pass.

## The bytecode
A program is a list of instructions for a machine with 256 registers, each of which holds a signed
64-bit number. Your own program is its *host*. The host puts a customer's order in the registers
before a run, and performs the actions, which can't change the registers.

This is the text form, in which `x` is a register or a signed 32-bit number. The top of
bytecode.stet gives the encoding in bytes.

| Line | Meaning |
|-|-|
| `r1 = x` | Sets a register. |
| `r1 = r2 + x` | Adds, wrapping at 64 bits. There are also `-` and `*`. |
| `act 7 x` | Has the host perform action 7 on a value. |
| `r1 = ask 7 x` | Does the same, and keeps the host's answer. |
| `if r1 < x goto a else b` | Tests with `==`, `!=`, `<`, `<=`, `>` or `>=`. With no `else`, it goes on to the next line. |
| `goto a` | Jumps forward or back. |
| `stop` | Ends the whole run, including any rules that follow. So does the end of the code. |
| `a:` | Is a label, on a line of its own. |
| `# …` | Is a comment. |

These calls build, read and run the bytecode.

| Call | What it does |
|-|-|
| `assembly.assemble(source)`, `assembly.disassemble(code)` | They convert between text and bytes. |
| `bytecode.encode(program)`, `bytecode.decode(code)` | They convert between instructions and bytes. |
| `machine.run(program, edit registers, max_steps, perform)` | It runs instructions, calls `perform` for each action, and counts the steps and tests. |

## Choosing a limit
The limit bounds `copied_bytes`, which is the bytes of old instructions that are repeated, or the
code's growth if that's more. A jump that stands in for a skipped test repeats nothing. A limit of 0
still skips the tests that need no copying, and a larger one usually skips more. The code's own size
is a fair limit to try first.

Choose a limit that you could afford to have used: with no real limit, 32 small rules can grow to
1.7 MB. Time and memory grow with the size of the code plus the limit, and memory can be hundreds of
times that size, or over a thousand for code that's contrived to be costly. A limit below the code's
size saves neither. This is what some limits give for the checkout rules of bench/main.stet.

| Rules | Code | Limit | New code | Tests for each order | Time |
|-:|-:|-:|-:|-:|-:|
| 1,000 | 23 KB | 0 | 23 KB | 1,029 → 957 | 15 ms |
| 1,000 | 23 KB | 23 KB | 38 KB | 1,029 → 557 | 14 ms |
| 1,000 | 23 KB | 92 KB | 77 KB | 1,029 → 225 | 38 ms |
| 500,000 | 12 MB | 0 | 11 MB | 516,000 → 475,000 | 16 s |
| 500,000 | 12 MB | 12 MB | 19 MB | 516,000 → 274,000 | 14 s |

## Giving it sample orders
`optimize` takes all paths to be equally common. If you know which orders are common, such as
yesterday's, pass them as *samples* to `optimize_for(code, byte_limit, orders, max_steps)`. The room
then goes first to the copies that save them the most tests for their bytes, and what they can't use
goes to other paths. An order that's unlike any sample still gets the same actions, and takes no
longer than in the old code.

```stet
import shop/shortcut
import shop/shortcut/assembly
import shop/shortcut/samples { Sample }

fn order(total: Int, weight: Int, count: u32) -> Sample {
  var registers = [0; 256]
  registers[..2].copy_from([total, weight])
  Sample { registers, answers: [], count }
}

fn main() {
  cheap = "if r0 < 5000 goto a\nact 1 r0\na:\nact 2 r0\nif r0 < 9000 goto b\nact 3 r0\nb:"
  light = "if r1 < 10 goto a\nact 4 r1\na:\nact 5 r1\nif r1 < 30 goto b\nact 6 r1\nb:"
  code = assembly.assemble(cheap) + assembly.assemble(light)

  // Most orders are dear and light, so the second rule gets the first copy.
  orders = [order(9500, 2, 90), order(1000, 50, 10)]
  for byte_limit in [0, 9, 18] {
    tuned = shortcut.optimize_for(code, byte_limit, orders, 1000)
    Console.print("limit {byte_limit}: {tuned.old_tests} tests become {tuned.new_tests}")
  }
}
```

It prints this.

```text
limit 0: 400 tests become 400
limit 9: 400 tests become 310
limit 18: 400 tests become 300
```

- A sample has its starting `registers`, the host's `answers` to each `ask` in order, and a `count`
  of the orders that it stands for. Spare answers are ignored, and a count of 0 isn't run. Running a
  sample performs no real action.
- The result has what `optimize`'s does, and the tests that the samples take in the old code and the
  new. Those totals, `old_tests` and `new_tests`, are exact `i128`s, in which each sample's tests
  are multiplied by its count. `samples.total_tests(program, orders, max_steps)` gives such a total
  for any decoded program.
- Each sample may run `max_steps` instructions. Damaged code fails as it does in `optimize`, before
  any sample is run. Otherwise, the call fails with `samples.Unfinished { position, ran_out_of }`
  for the first sample that runs out of `:steps` or `:answers` in the old code.
- The new code doesn't depend on how the list is arranged, or on whether equal samples are listed
  apart. If no sample has a count above 0, it's the code that `optimize` gives.
- A sample's *path size* is the bytes of the instructions that it runs, less the tests that its path
  has already answered, plus 5 for a jump. In code without loops, if the limit covers the samples'
  path sizes added together, no sample takes a test that its path has answered. Samples on the same
  path, where every test comes out the same for both, count once. The limits on what's known, under
  "What it finds", still hold.

These are 1,000 of the benchmark's checkout rules, in 23 KB, for a shop that gets nine orders in ten
from one country. It gives 1,000 samples, and the tests are the average of 100 other orders, which
took 1,029 at first. To repeat it, build bench/main.stet, and run it with `1000 samples`.

| Limit | Tests without samples | Tests with samples | New code | Time |
|-:|-:|-:|-:|-:|
| 2.3 KB | 880 | 712 | 25 KB | 0.6 s |
| 5.8 KB | 802 | 511 | 28 KB | 0.6 s |
| 23 KB | 563 | 76 | 44 KB | 1.1 s |
| 92 KB | 229 | 19 | 111 KB | 1.5 s |

## What's proved, and what's only tested
**These are proved of `optimize`,** for any bytes and any limit. The claims are in shortcut.stet and
proved.stet, and are about the bytes that it returns.
- **No order is changed.** Whatever the registers hold and the host answers, the new code performs
  the same actions, with the same values and in the same order. It stops if and only if the old
  code would have, and leaves the same values in the registers. It meets a `stop` just when the old
  code did, which matters if you join more rules on afterward.
- **A skipped test had only one answer.** Each run of the new code is a run of the old, with some
  tests and jumps left out, and `origins` says where in the old code it is. The facts that settle a
  test are true whenever a run gets there, including in loops and where paths have met.
- **No order takes longer,** in instructions or in tests.
- **The limit holds.** `copied_bytes` is at most the limit, and is just the bytes of old
  instructions that are repeated, or the code's growth if that's more.
- **Only damaged code is refused,** and all of it is. The damage that's named is really there.
- **It always ends, and never panics.**
- **A small limit doesn't hold back code that fits it.** The *roomy code* is what a limit of the old
  code's size gives. If it's no larger than the old code, every smaller limit that covers its
  `copied_bytes` gives it too. Nothing is proved about which rules have such roomy code.

**These are proved of `optimize_for`,** for any bytes, limit and samples, in the same two files.
- **No order is changed or takes longer,** sampled or not, and a skipped test had only one answer.
- **The limit holds,** because each round's code is measured, and dropped if it's over.
- **Damaged code is refused,** just as it is by `optimize`.
- **The totals are what running the samples gives,** in the old code and the new.
  proofs/samples.stet defines such a run, from behavior.stet's steps.
- **The samples are no worse off** than in `optimize`'s code. That's checked on every call, which
  returns that code unless its own takes fewer tests, or wins a tie as the fine print describes.
- **A failure names the first sample that doesn't finish the old code,** and what it ran out of
  first. If there's such a sample, the call doesn't succeed. A sample with a count of 0 is ignored.

**These are proved of the other calls.**
- `encode` writes just the bytes that bytecode_format.stet gives. `decode` accepts just such bytes,
  reads them as the one program that they stand for, and never panics.
- When `machine.run` finishes, its actions, registers and count of tests are those that
  behavior.stet gives. Its count of steps is never too low.
- `disassemble` never panics, and nor does `machine.run` on a program that `decode` returned.

**The proofs stop at these points.**
- behavior.stet defines what a program does, using the machine's `compare`, `compute` and
  `value_of`. bytecode_format.stet defines the format. Nothing can prove a definition, so tests
  compare the machine with a separate interpreter, and the encoder with bytes that were worked out
  by hand.
- The proofs set no limit on time or memory, and don't cover running out of either.
- The machine's claims are proved for the `perform` functions in this package, one of which gives
  any answers at all. They don't cover a panic or a failure in yours.
- A damaged program may have several faults, and the one that's named needn't be the first.

**Some things are checked at run time.** `encode` panics if a program that you built has a target
beyond its end, and `machine.run` and `total_tests` do if they go there. `encode` and `assemble`
panic if the code would be too large. `optimize_for` would panic if a sample finished the old code
and not the new.

**These are only tested.**
- The pass finds tests to skip, as "What it finds" describes. A pass that returned its input would
  meet the claims above.
- `optimize_for` ends, and never panics.
- No sample takes an answered test, where the limit covers their path sizes. With less, the room
  goes to the samples' best copies and the rest to other paths, though that isn't always so.
- No order takes more tests with samples than in roomy code that has no copied bytes. "Which code
  `optimize_for` returns" gives the one exception.
- The new code doesn't depend on how the samples are listed, and it's `optimize`'s code if there are
  none.
- `assemble` reads each line of the text form rightly, and a listing assembles to the same bytes.
- Joining two programs' bytes runs one after the other.
- The machine hands each action to `perform` and keeps its answer. It counts no extra steps, and
  runs out of them just when it should.

The tests also check the proved rules again, on the code as it's built. Thousands of random programs
run before and after the pass, with samples and without, in that separate interpreter. They include
tangled and long loops, high registers, and constants at the ends of 32 bits, and their copies are
also counted without `origins`. Other tests check that a path which skips a test on its own still
does when other paths meet it, and wherever its rare cases are placed. A second model works out
which tests a sample's path has answered, on drawn rules. The scripts in test/ optimize thousands of
rules, with loops, all 256 registers and thousands of samples, and measure memory and time.

To check it all, run `stet prove --thorough`, and then `stet test --thorough --scripts`. A module's
own tests are beside it, and the rest are in test/, where each file is named for what it checks.
test/helpers/ has the helpers and the two models, and test/trials/ has the programs that the shell
scripts build and run. Stet lists those two programs as not tested, since it doesn't run them
itself.

## The fine print
### What it finds
Without samples, the nearest tests get their copies first, all over the program. Code that can't be
reached is dropped. The pass is a heuristic, and leaves some answered tests in place:
- It copies for the 16 nearest different tests ahead, and sees those through register copies. It
  also sees a test against a number through adding or subtracting a constant, or multiplying by a
  positive one, if the path's range shows that this can't wrap. So `total < 2000` doesn't settle
  `total - 500 < 9000` until some test gives the total a floor.
- Where a register is another plus or minus a number, as after `r9 = r0 - 500`, testing either
  against a number settles as much as testing the other would, if the path's range of either shows
  that this can't wrap. That carries through copies and further sums, and ends when either changes,
  or where paths meet that don't both have the same sum.
- That isn't done for a product, or for a sum or difference of two registers, even if one holds a
  known number. Nor is it done for a sum that might undo an earlier one's wrap, as in
  `r9 = r0 + 2` and then `r9 = r9 - 7` where r0 has no ceiling yet. A test of such a result says
  nothing about what it was made from, and nor does a test of a sum against another register.
- It keeps a path apart only if that path already answers one of those 16 tests. Without copying, a
  path skips up to 256 tests and jumps in a row. It stops sooner if it has gone through 2,048 gaps
  in comparing one register's range with another's. A *gap* is a run of values that's ruled out.
- What's known on every path is carried any distance, up to 256 gaps in a register's range and 64
  relations between registers. If paths settle a test of two registers by different ranges, that's
  kept for the next 16 such tests. Relations aren't chained, as from `r0 < r1` and `r1 < r2`.
- Where two paths meet, a range that includes the other path's is kept whole. The ranges that have
  to be built anew keep 512 gaps between them, and beyond that just their ends.
- It copies within a loop, but never a loop's head. There it knows only what held before the loop,
  of registers that the loop doesn't change. Nested loops count as one. If a loop is entered
  anywhere but at its top, its layout can affect which blocks are heads, and so what's skipped.
- A jump back is a loop only if the code can lead from its target round to it again. A rare case
  that's out of line, even within a loop, is moved in line and treated like any other code.

With samples, the same limits hold on what's known and on loops, but a test can be any distance
ahead. In code with loops, or below the samples' path sizes, the choice is a greedy guess:
- A larger limit can do much worse. We gave 80 lists of one to five samples to 300 rules on the
  country and the total, at limits from 50 to 1,650. For 36 of them, some larger limit gave over 1.5
  times the tests. The worst was 11 times, from 33 tests at a limit of 350 to 376 at 400.
- It works in rounds, from the best copies down. There are usually 10 to 30, and at most 100. Each
  runs one sample for each different path, so the call can take hundreds of times as long as
  `optimize`. It may leave the last thousandth of the limit to other paths.
- If the samples take more than some hundreds of different paths, counting each lap of a loop as
  one, it may plan for the common ones and a fair draw of the rest. The totals count them all.
- It looks for far tests along about 32 of the commonest paths that differ. Where such tests are
  dense, it finds only some of them in each round.
- In code without loops, if the rounds leave a sample an answered test, each sample gets a copy of
  its whole path instead, provided that those fit. That's what the path sizes pay for.

### What a small limit gives
The *roomy code* is what `optimize` gives when the limit is the old code's size. If it's no larger
than the old code, you get it at every smaller limit that covers its `copied_bytes`. Rules that only
need rearranging repeat nothing, so they get it at a limit of 0, unless their new jumps make it
larger. These rules each test the country, and then act:

| Rules | Countries | Code | New code at a limit of 0 | Tests for each order | Time |
|-:|-:|-:|-:|-:|-:|
| 300 | 20 | 5,400 bytes | 1,575 bytes | 300 → at most 20 | 1 ms |
| 30,000 | 200 | 540,000 bytes | 123,795 bytes | 30,000 → at most 200 | 0.2 s |

- The limit bounds the copies even in code that shrinks. Add a rule that needs a copy of 4 bytes to
  those 300, and they shrink to 1,624 bytes at a limit of 4, but not at all at 3. If only the size
  matters to you, pass the code's size as the limit, and see whether the result fits.
- If the roomy code is larger, or has too many copies, the pass works within your limit. The
  benchmark's checkout rules are like that, since their roomy code is larger.
- At a limit below the code's size, both calls make the roomy code first, and `optimize_for` does at
  a larger one too. That takes its time and memory, whether or not it's used.

### Which code `optimize_for` returns
It returns the same code as `optimize`, unless it finds code in which the samples take fewer tests.

If the roomy code has no copied bytes, `optimize_for` builds on it, so no order, sampled or not,
takes more tests than it does there. At a limit over the code's size, code that's built in this way
also wins a tie with `optimize`'s.

There's one exception, because the samples must never be worse off. If `optimize`'s code is better
for them, you get it, and in contrived rules it can be slower than the roomy code for some order.
