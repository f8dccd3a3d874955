// A program as a list of basic blocks, in the order of their code. It starts at the first block.

import ../bytecode { Condition, Instruction, Statement, Target }

pub type BlockId = u32

// `fall` runs on into the block that followed in the input, with no instruction. `end` is the exit
// of an empty last block, which stands for the end of the code.
pub type Exit = fall(BlockId) | jump(BlockId) | test(Condition, BlockId, BlockId) | stop | end

// The body is the input's statements from start up to end, and the exit comes from the instruction
// at end. Blocks with the same start are versions of one block of the input.
pub data Block { start: Target, end: Target, body_size: u32, exit: Exit }

// For each instruction, origins has the position in the input of the one that it came from.
pub data Flattened { program: List<Instruction>, origins: List<Target> }

pub fn Block.has_body(self) -> Bool { @start < @end }

pub fn Block.byte_size(self) -> Size { @body_size + (@exit.instruction()?.byte_size() else 0) }

// Returns the statement at a position in some block's body.
pub fn statement_at(input: [Instruction], at: Int) -> Statement {
  :statement(statement) = input[at] else panic("a body has only statements")
  statement
}

fn Exit.instruction(self) -> Instruction? {
  match self {
    :jump(target) => :jump(target)
    :test(condition, if_true, if_false) => :test(condition, if_true, if_false)
    :stop => :stop
    :fall(_) | :end => none
  }
}

pub fn Exit.each_target(self, visit: fn(BlockId)) {
  if self is :fall(target) | :jump(target) | :test(_, target, _) { visit(target) }
  if self is :test(_, _, target) { visit(target) }
}

pub fn Exit.redirected(self, to: fn(BlockId) -> BlockId) -> Exit {
  match self {
    :fall(target) => :fall(to(target))
    :jump(target) => :jump(to(target))
    :test(condition, if_true, if_false) => :test(condition, to(if_true), to(if_false))
    :stop | :end => self
  }
}

pub fn divide(input: [Instruction]) -> List<Block> {
  var is_start = List.filled(input.size + 1, false)
  is_start[input.size] = true
  for instruction in input {
    if instruction is :jump(target) | :test(_, target, _) { is_start[target] = true }
    if instruction is :test(_, _, target) { is_start[target] = true }
  }

  // Until every block has its id, the exits hold positions in the input.
  var graph = List<Block>(), start: Target = 0, body_size: u32 = 0
  for at, instruction in input {
    next = Target(at + 1)
    exit: Exit = match instruction {
      :statement(_) => {
        body_size += u32(instruction.byte_size())
        if not is_start[next] { continue }
        :fall(next)
      }
      :jump(target) => :jump(target)
      :test(condition, if_true, if_false) => :test(condition, if_true, if_false)
      :stop => :stop
    }

    graph.push(Block {
      start,
      end: if exit is :fall(_) { next } else { Target(at) },
      body_size,
      exit,
    })

    (start, body_size) = (next, 0)
  }

  graph.push(Block { start, end: start, body_size: 0, exit: :end })

  var ids = List.filled(input.size + 1, BlockId(0))
  for id, block in graph { ids[block.start] = BlockId(id) }
  for edit block in graph {
    block.exit = block.exit.redirected(position => ids[position])
  }

  graph
}

// Writes the blocks out, leaving off any jump to the very next one.
pub fn flatten(graph: [Block], input: [Instruction]) -> Flattened {
  var positions = List<Target>(), position: Target = 0
  for id, block in graph {
    positions.push(position)
    position += block.end - block.start
    if needs_instruction(block.exit, id, graph.size) { position += 1 }
  }

  var output = Flattened { program: [], origins: [] }
  for id, block in graph {
    output.program.extend(input[block.start..block.end])
    for at in block.start..block.end { output.origins.push(Target(at)) }

    if needs_instruction(block.exit, id, graph.size) {
      exit = block.exit.redirected(target => positions[target])
      output.program.push(exit.instruction() else panic("this exit has an instruction"))
      output.origins.push(block.end)
    }
  }

  output
}

fn needs_instruction(exit: Exit, id: Int, block_count: Int) -> Bool {
  match exit {
    :fall(target) if target != id + 1 => panic("a block is followed by the one that it falls into")
    :end if id + 1 != block_count => panic("the end of the code comes last")
    :fall(_) | :end => false
    :jump(target) => target != id + 1
    :test(_, _, _) | :stop => true
  }
}
