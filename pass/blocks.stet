// A program as a list of basic blocks, in the order of their code. It starts at the first block.

part proofs/divide, proofs/flatten, proofs/flatten_copies, proofs/size

import ../behavior { Run, State, Steps }
import ../bytecode { Condition, Instruction, Statement, Target, offset_of }
import ./copies { among, block_pieces, instruction_pieces, largest_of }
import ./faithful { goes_to, is_body, is_boundary, is_faithful, is_version }

pub type BlockId = u32

// `fall` runs on into the block that followed in the input, with no instruction. `end` is the exit
// of an empty last block, which stands for the end of the code.
pub type Exit = fall(BlockId) | jump(BlockId) | test(Condition, BlockId, BlockId) | stop | end

// The body is the input's statements from start up to end, and the exit comes from the instruction
// at end. Blocks with the same start are versions of one block of the input.
pub data Block { start: Target, end: Target, body_size: u32, exit: Exit }

// One way out of a block. Only a test has a false side.
pub data Side { block: BlockId, is_false: Bool = false }

// For each instruction, origins has the position in the input of the one that it came from.
pub data Flattened { program: List<Instruction>, origins: List<Target> }

pub fn Block.has_body(self) -> Bool { @start < @end }

pub fn Block.byte_size(self) -> Size { @body_size + (@exit.instruction()?.byte_size() else 0) }

// No two sides have the same number.
pub fn Side.number(self) -> Size { 2 * Int(@block) + Int(@is_false) }

pub fn all_ids(block_count: Size) -> List<BlockId> {
  proved require block_count <= 1 << 32
  claim result.size == block_count and every at, id in result { id == at }

  List.filled_by(block_count, id => BlockId(id))
}

// Returns the statement at a position in some block's body.
pub fn statement_at(input: [Instruction], at: Int) -> Statement {
  :statement(statement) = input[at] else panic("a body has only statements")
  statement
}

fn Exit.instruction(self) -> Instruction? {
  match self {
    :jump(target) => :jump(target)
    :test(condition, if_true, if_false) => :test(condition, if_true, if_false)
    :stop => :stop
    :fall(_) | :end => none
  }
}

pub fn Exit.each_target(self, visit: fn(BlockId)) {
  if self is :fall(target) | :jump(target) | :test(_, target, _) { visit(target) }
  if self is :test(_, _, target) { visit(target) }
}

pub fn Exit.target(self, is_false: Bool) -> BlockId? {
  match self {
    :test(_, if_true, if_false) => if is_false { if_false } else { if_true }
    :fall(target) | :jump(target) if not is_false => target
    else => none
  }
}

pub fn Exit.redirected(self, to: fn(BlockId) -> BlockId) -> Exit {
  match self {
    :fall(target) => :fall(to(target))
    :jump(target) => :jump(to(target))
    :test(condition, if_true, if_false) => :test(condition, to(if_true), to(if_false))
    :stop | :end => self
  }
}

pub fn divide(input: [Instruction]) -> List<Block> {
  proved require bytecode.is_encodable(input)
  claim is_faithful(result, input) and faithful.is_laid_out(result)
  claim among(block_pieces(result)) == 0

  var graph = cut_at(input, find_labels(input))
  var ids = List.filled(input.size + 1, BlockId(0))
  for id, block in graph { ids[block.start] = BlockId(id) }

  spec pieces = graph
  for edit block in graph {
    block.exit = block.exit.redirected(position => ids[position])
  }

  proof division_is_faithful(input, pieces, ids, graph)
  proof copies.different_origins_have_no_copies(block_pieces(graph))
  graph
}

// Marks each position that a jump or a test leads to, and the end.
fn find_labels(input: [Instruction]) -> List<Bool> {
  proved require bytecode.is_encodable(input)
  claim marks_labels(result, input)

  var is_label = List.filled(input.size + 1, false)
  is_label[input.size] = true
  for instruction in input {
    if instruction is :jump(target) | :test(_, target, _) { is_label[target] = true }
    if instruction is :test(_, _, target) { is_label[target] = true }
  }

  is_label
}

// The blocks don't have their ids yet, so their exits hold positions in the input.
fn cut_at(input: [Instruction], is_label: [Bool]) -> List<Block> {
  proved require bytecode.is_encodable(input), marks_labels(is_label, input)
  claim covers(result, input, input.size + 1)

  var graph = List<Block>(), start: Target = 0, body_size: u32 = 0
  for at, instruction in input {
    invariant covers(graph, input, start) and is_body(input, start, at, body_size)
    invariant start == at or not is_boundary(input, at)

    proof bytecode.offsets_rise(input, at + 1, input.size)
    next = Target(at + 1)
    exit: Exit = match instruction {
      :statement(_) => {
        body_size += u32(instruction.byte_size())
        prove is_body(input, start, next, body_size)
        if not is_label[next] { continue }
        :fall(next)
      }
      :jump(target) => :jump(target)
      :test(condition, if_true, if_false) => :test(condition, if_true, if_false)
      :stop => :stop
    }

    block = Block { start, end: if exit is :fall(_) { next } else { Target(at) }, body_size, exit }
    graph.push(block)
    (start, body_size) = (next, 0)
  }

  last = Block { start, end: start, body_size: 0, exit: :end }
  graph.push(last)
  graph
}

// Writes the blocks out, leaving off any jump to the very next one.
pub fn flatten(graph: [Block], input: [Instruction]) -> Flattened {
  proved require is_faithful(graph, input), faithful.is_laid_out(graph)
  proved require size_of_blocks(graph) <= bytecode.max_code_size
  claim behavior.is_shortcut(result.program, result.origins, input)
  claim among(instruction_pieces(result.program, result.origins)) <= among(block_pieces(graph))
  claim every instruction in result.program { instruction.stays_within(result.program.size) }
  claim never panics

  proof positions_fit(graph, input, graph.size)
  var positions = List<Target>(), position: Target = 0
  for id, block in graph {
    invariant positions.size == id and position == position_of(graph, id)
    invariant every done in 0..id { positions[done] == position_of(graph, done) }

    prove position_of(graph, id + 1) <= bytecode.max_code_size
    positions.push(position)
    position += block.end - block.start
    if needs_instruction(block.exit, id, graph.size) { position += 1 }
  }

  var output = Flattened { program: [], origins: [] }
  for id, block in graph {
    invariant has_blocks(output, graph, input, id)

    spec before = output
    output.program.extend(input[block.start..block.end])
    for at in block.start..block.end {
      invariant output.origins.size == before.origins.size + at - block.start
      invariant every k in 0..output.origins.size {
        output.origins[k]
          == if k < before.origins.size {
            Int(before.origins[k])
          } else {
            block.start + k - before.origins.size
          }
      }

      output.origins.push(Target(at))
    }

    if needs_instruction(block.exit, id, graph.size) {
      exit = block.exit.redirected(target => positions[target])
      output.program.push(exit.instruction() else panic("this exit has an instruction"))
      output.origins.push(block.end)
    }

    prove has_block(output, graph, input, id)
    proof one_more_block(before, output, graph, input, id)
  }

  proof flattening_is_a_shortcut(output, graph, input)
  proof targets_stay_within(output, graph, input)
  proof flattening_adds_no_copies(output, graph, input, graph.size)
  output
}

fn needs_instruction(exit: Exit, id: Int, block_count: Int) -> Bool {
  match exit {
    :fall(target) if target != id + 1 => panic("a block is followed by the one that it falls into")
    :end if id + 1 != block_count => panic("the end of the code comes last")
    :fall(_) | :end => false
    :jump(target) => target != id + 1
    :test(_, _, _) | :stop => true
  }
}
