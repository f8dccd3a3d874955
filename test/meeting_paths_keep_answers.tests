// The claims would let the pass skip nothing. These check that a path which can skip a test on its
// own still does when other paths meet it on the way there.

import random { Rng }
import ../assembly
import ../bytecode { Condition, Instruction, Operation }
import ../machine
import ../shortcut
import ./helpers/programs { random_symbol }
import ./helpers/shop

// These actions stand for the two answers.
const if_true = 8
const if_false = 9

// r9 chooses one of the paths, and they all go on to the same lines. Those end by testing the
// condition, and performing the action for its answer.
type Meeting { paths: List<Text>, between: Text, condition: Text }

fn Meeting.optimized(self, byte_limit: Size) -> List<Instruction> {
  var source = ""
  for at, path in @paths {
    source.add("if r9 != {at} goto not{at}\n{path}goto meet\nnot{at}:\n")
  }

  source.add("stop\nmeet:\nact 1 0\n{@between}if {@condition} goto yes\n")
  source.add("act {if_false} 0\nstop\nyes:\nact {if_true} 0\nend:")

  // The roomy code could keep the paths apart, and so hide an answer that their meeting loses.
  first = if byte_limit == 0 { shop.rule_with_a_copy() } else { List<u8>() }
  bytecode.decode(shortcut.optimize(first + assembly.assemble(source), byte_limit).code)
}

// The answers that the code leaves open to a path, if any test but r9's could go either way.
fn open_answers(program: [Instruction], path: Int) -> Set<Int> {
  var answers = Set<Int>(), seen = Set<Int>(), pending: List<Int> = [0]
  while pending.pop() is some(at) {
    if seen.has(at) or at == program.size { continue }
    seen.add(at)
    match program[at] {
      :statement(:act(action, _)) if action == if_true or action == if_false => answers.add(action)
      :statement(_) => pending.push(at + 1)
      :jump(target) => pending.push(target)
      :test(Condition { left: 9, right: :constant(chosen), .. }, other, same) => {
        pending.push(if chosen == path { same } else { other })
      }
      :test(_, first, second) => pending.extend([Int(first), Int(second)])
      :stop => {}
    }
  }

  answers
}

fn Meeting.answers_alone(self, path: Str) -> Set<Int> {
  open_answers(Meeting { ..self, paths: [path] }.optimized(0), 0)
}

fn Meeting.expect_each_path_skips(self) {
  program = @optimized(10_000)
  for at, path in @paths { expect open_answers(program, at) == @answers_alone(path) }
}

// An answer that all the paths give needs no copy.
fn Meeting.expect_common_answer_is_kept(self) {
  var possible = Set<Int>()
  for path in @paths { possible.add_all(@answers_alone(path)) }

  program = @optimized(0)
  for at in 0..@paths.size { expect possible.has_all(open_answers(program, at)) }
}

fn operand(edit rng: Rng) -> Text {
  if rng.chance(0.3) { "r{rng.below(3)}" } else { "{rng.below(7)}" }
}

// A few paths, each of which sets and tests r0 to r2.
fn random_paths(edit rng: Rng) -> List<Text> {
  var paths = List.filled(2 + rng.below(3), Text(""))
  for edit path in paths {
    for _ in 0..rng.below(7) {
      (left, right) = ("r{rng.below(3)}", operand(edit rng))
      if rng.chance(0.4) {
        path.add("{left} = {right}\n")
      } else {
        path.add("if {left} {random_symbol(edit rng)} {right} goto end\n")
      }
    }
  }

  paths
}

test "paths that meet keep their answers, through copies and other rules" {
  for seed in 0..2000 {
    var rng = random.new(seed), between = ""
    for at in 0..rng.below(3) {
      if rng.chance(0.5) {
        between.add("r{rng.below(3)} = {operand(edit rng)}\n")
      } else {
        between.add("if r8 < {at} goto past{at}\nact 2 0\npast{at}:\n")
      }
    }

    right = if rng.chance(0.7) { "r1" } else { operand(edit rng) }
    condition = "r0 {random_symbol(edit rng)} {right}"
    meeting = Meeting { paths: random_paths(edit rng), between, condition }
    meeting.expect_each_path_skips()
    meeting.expect_common_answer_is_kept()
  }
}

test "an answer that all paths give is kept into a loop, and past many other tests" {
  others = List.filled_by(30, at => "if r8 == {at} goto end\n").join("")
  between = each("r8 = ask 2 0\nif r8 < 0 goto meet\n", others)
  for seed in 0..1000 {
    var rng = random.new(seed)
    meeting = Meeting {
      paths: random_paths(edit rng),
      between,
      condition: "r0 {random_symbol(edit rng)} r1",
    }

    meeting.expect_common_answer_is_kept()
  }
}

// A few steps change r0, which is then compared with what some small number would have become.
fn random_arithmetic(edit rng: Rng) -> Meeting {
  var between = "", bound = rng.below(7)
  for _ in 0..1 + rng.below(3) {
    operation = Operation.all[rng.below(3)]
    amount = if operation == :multiply { 1 + rng.below(3) } else { rng.below(9) - 4 }
    between.add("r3 = r0 {operation.symbol} {amount}\nr0 = r3\n")
    bound = machine.compute(bound, operation, amount)
  }

  Meeting {
    paths: random_paths(edit rng),
    between,
    condition: "r0 {random_symbol(edit rng)} {bound}",
  }
}

test "an answer that all paths give is kept through arithmetic" {
  for seed in 0..2000 {
    var rng = random.new(seed)
    random_arithmetic(edit rng).expect_common_answer_is_kept()
  }
}

test "paths that meet keep their answers through arithmetic, though some of them might wrap" {
  for seed in 0..2000 {
    var rng = random.new(seed)
    random_arithmetic(edit rng).expect_each_path_skips()
  }
}
