// A text form of the bytecode, with one instruction or label on each line. README.md lists them.

pub module

import ./bytecode {
  Action, Comparison, Condition, Instruction, Operand, Operation, Register, Statement, Target,
}

pub type Problem =
  | unknown_instruction
  | bad_register(Text)
  | bad_operand(Text)
  | bad_action(Text)
  | unknown_label(Text)
  | repeated_label(Text)

// Lines are counted from 1.
pub data SyntaxError { line: Size, problem: Problem }

SyntaxError is Shown {
  fn text(self) -> Text {
    reason = match @problem {
      :unknown_instruction => "this isn't an instruction"
      :bad_register(word) => "{word} isn't a register from r0 to r255"
      :bad_operand(word) => "{word} isn't a register or a signed 32-bit number"
      :bad_action(word) => "{word} isn't an action from 0 to 65535"
      :unknown_label(label) => "there's no label {label}"
      :repeated_label(label) => "there's already a label {label}"
    }

    "line {@line}: {reason}"
  }
}

pub fn assemble(source: Str) -> List<u8> fails SyntaxError {
  // A lone CR has to end a line too, or a comment would swallow the lines after it.
  plain_source = source.replace("\r\n", "\n").replace("\r", "\n")
  var labels = Map<Text, Target>(), lines = List<(Size, Str)>()
  for index, whole_line in plain_source.lines() {
    line = index + 1
    text = whole_line.cut('#').0.trim()
    if text.strip_suffix(":") is some(name) and name.words().list() is [label] {
      if labels.has(label) { fail SyntaxError { line, problem: :repeated_label(label) } }
      labels[label] = Target(lines.size)
    } else if not text.is_empty() {
      lines.push((line, text))
    }
  }

  var program = List<Instruction>()
  for at, (line, text) in lines {
    instruction = parse_instruction(text.words().list(), labels, Target(at + 1)) catch problem {
      fail SyntaxError { line, problem }
    }

    program.push(instruction)
  }

  bytecode.encode(program)
}

fn parse_instruction(words: [Str], labels: Map<Text, Target>, next: Target) -> Instruction {
  match words {
    ["stop"] => :stop
    ["goto", label] => :jump(find_label(label, labels))
    ["if", left, symbol, right, "goto", label] => {
      :test(parse_condition(left, symbol, right), find_label(label, labels), next)
    }
    ["if", left, symbol, right, "goto", if_true, "else", if_false] => {
      condition = parse_condition(left, symbol, right)
      :test(condition, find_label(if_true, labels), find_label(if_false, labels))
    }
    else => :statement(parse_statement(words))
  }
}

fn parse_statement(words: [Str]) -> Statement {
  match words {
    ["act", action, value] => :act(parse_action(action), parse_operand(value))
    [destination, "=", value] => :set(parse_register(destination), parse_operand(value))
    [destination, "=", "ask", action, value] => {
      :ask(parse_register(destination), parse_action(action), parse_operand(value))
    }
    [destination, "=", left, symbol, right] => {
      operation = Operation.all.first_where(known => known.symbol == symbol)
        else fail Problem.unknown_instruction
      :compute(parse_register(destination), parse_register(left), operation, parse_operand(right))
    }
    else => fail Problem.unknown_instruction
  }
}

fn parse_condition(left: Str, symbol: Str, right: Str) -> Condition {
  comparison = Comparison.all.first_where(known => known.symbol == symbol)
    else fail Problem.unknown_instruction
  Condition { left: parse_register(left), comparison, right: parse_operand(right) }
}

fn parse_operand(word: Str) -> Operand {
  if word.starts_with("r") { return :register(parse_register(word)) }
  if word.to_int() is some(number) and i32.of(number) is some(value) { return :constant(value) }
  fail Problem.bad_operand(word)
}

fn parse_register(word: Str) -> Register {
  register_named(word) else fail Problem.bad_register(word)
}

fn register_named(word: Str) -> Register? {
  digits = try word.strip_prefix("r")
  u8.of(try digits.to_u64())
}

fn parse_action(word: Str) -> Action {
  if word.to_u64() is some(number) and u16.of(number) is some(action) { return action }
  fail Problem.bad_action(word)
}

fn find_label(label: Str, labels: Map<Text, Target>) -> Target {
  labels.get(label) else fail Problem.unknown_label(label)
}

// Returns text that assembles to the same bytes. Each label is named for its offset in the code.
pub fn disassemble(code: [u8]) -> Text fails bytecode.Damaged {
  claim never panics

  program = bytecode.decode(code)
  offsets = bytecode.offsets_of(program)
  var has_label = List.filled(offsets.size, false)
  for at, instruction in program {
    if instruction is :jump(target) | :test(_, target, _) { has_label[target] = true }
    if instruction is :test(_, _, target) and target != at + 1 { has_label[target] = true }
  }

  var text = ""
  for at, offset in offsets {
    if has_label[at] { text.add("L{offset}:\n") }
    if program.get(at) is some(instruction) {
      text.add("  {instruction_text(instruction, at + 1, offsets)}\n")
    }
  }

  text
}

fn instruction_text(instruction: Instruction, next: Int, offsets: [Size]) -> Text {
  match instruction {
    :stop => "stop"
    :jump(target) => "goto L{offsets[target]}"
    :statement(statement) => statement_text(statement)
    :test(Condition { left, comparison, right }, if_true, if_false) => {
      text = "if r{left} {comparison.symbol} {operand_text(right)} goto L{offsets[if_true]}"
      if if_false == next { text } else { "{text} else L{offsets[if_false]}" }
    }
  }
}

fn statement_text(statement: Statement) -> Text {
  match statement {
    :set(destination, value) => "r{destination} = {operand_text(value)}"
    :compute(destination, left, operation, right) => {
      "r{destination} = r{left} {operation.symbol} {operand_text(right)}"
    }
    :act(action, value) => "act {action} {operand_text(value)}"
    :ask(destination, action, value) => "r{destination} = ask {action} {operand_text(value)}"
  }
}

fn operand_text(operand: Operand) -> Text {
  match operand {
    :register(register) => "r{register}"
    :constant(value) => "{value}"
  }
}
