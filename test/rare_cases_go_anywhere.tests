// Writes the same random rules with their rare cases in different places. Each order has to skip
// the same tests wherever they are.

import random { Rng }
import ../bytecode { Instruction }
import ../samples { Sample }
import ../shortcut
import ./helpers/checkout { sample }
import ./helpers/model
import ./helpers/shop { code_of }

type Place = in_line | after_its_rule | after_all | before_all

// Each rare case goes to one of the places. The rules themselves depend only on the seed.
type Writer { rng: Rng, places: List<Place>, first: Text = "", last: Text = "", count: Int = 0 }

// There are few enough different tests for the pass to look ahead to them all.
fn Writer.condition(edit self) -> Text {
  "r{@rng.below(2)} {["==", "<"][@rng.below(2)]} {1 + @rng.below(2)}"
}

// A rule may leave early for the label `out`.
fn Writer.rules(edit self, depth: Int, out: Str) -> Text {
  var source = ""
  for _ in 0..1 + @rng.below(3) {
    @count += 1
    name = "rule{@count}"
    source.add(match @rng.below(if depth == 0 { 6 } else { 14 }) {
      0 => "r{@rng.below(2)} = {["1", "r0", "ask 1 0"][@rng.below(3)]};"
      1 => "if {@condition()} goto {out};"
      2..=5 => "if {@condition()} goto {name}_end; act {@count} r0;"
      6..=10 => @rule_with_rare_case(name, depth - 1, out)
      else => @rule_loop(name, depth - 1)
    })

    source.add("{name}_end:")
  }

  source
}

fn Writer.rule_with_rare_case(edit self, name: Str, depth: Int, out: Str) -> Text {
  (rare, back, end) = ("{name}_rare", "{name}_back", "{name}_end")
  choice = match @rng.below(4) {
    0 => "if {@condition()} goto {rare} else {back};"
    1 => "if {@condition()} goto {back} else {rare};"
    2 => "if {@condition()} goto {rare} else {end};"
    else => "goto {rare};"
  }

  way_back = match @rng.below(4) {
    0 => "if {@condition()} goto {back} else {end};"
    1 => "if {@condition()} goto {out} else {back};"
    else => "goto {back};"
  }

  rare_case = "{rare}: {@rules(depth, back)} {way_back}"
  rest = if @rng.chance(0.7) { "{back}: {@rules(depth, out)}" } else { "{back}:" }
  match @places[@rng.below(12) % @places.size] {
    :in_line => return "{choice} {rare_case.trim_suffix("goto {back};")} {rest}"
    :after_its_rule => return "{choice} {rest} goto {end}; {rare_case}"
    :after_all => @last.add(rare_case)
    :before_all => @first.add(rare_case)
  }

  "{choice} {rest}"
}

// The host says how many laps to run, and the test comes before each lap or after it.
fn Writer.rule_loop(edit self, name: Str, depth: Int) -> Text {
  (top, next, end, laps) = ("{name}_top", "{name}_next", "{name}_end", "r{2 + depth}")
  lap = "{@rules(depth, next)} {@rules(depth, end)} {next}: {laps} = {laps} - 1;"
  if @rng.chance(0.5) {
    "{laps} = ask 2 0; {top}: if {laps} <= 0 goto {end}; {lap} goto {top};"
  } else {
    "{laps} = ask 2 0; {top}: {lap} if {laps} > 0 goto {top};"
  }
}

// For each of some orders, how many tests it takes once the rules are optimized.
fn tests_taken(seed: Int, places: [Place], orders: [Sample]) -> List<Int> {
  var writer = Writer { rng: random.new(seed), places }
  rules = writer.rules(2, "end")
  code = code_of("goto start; {writer.first} start: {rules} goto end; {writer.last} end:")
  program = bytecode.decode(
    if orders.is_empty() {
      shortcut.optimize(code, 1_000_000).code
    } else {
      shortcut.optimize_for(code, 1_000_000, orders, 9999).code
    }
  )
  List.filled_by(9, order => {
    run = model.run(program, [order / 3, order % 3, 0, 0], [0, 1, 2, 3], 9999)
    run.test_count(program)
  })
}

test "where a rare case is placed doesn't decide how many tests an order takes" {
  set_time_limit(120s)
  laps = List.filled(999, 2)
  orders = [sample([0, 1], 9, laps), sample([2, 2], 1, laps)][..each(0, 2)]
  for seed in 0..500 {
    in_line = tests_taken(seed, [:in_line], orders)
    expect tests_taken(seed, [:after_its_rule], orders) == in_line
    expect tests_taken(seed, [:after_all], orders) == in_line
    expect tests_taken(seed, Place.all, orders) == in_line
  }
}
