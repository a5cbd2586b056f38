// Sets of numbers that are packed 64 to a word, with no room spent on the words that are empty.

import masks

// A position in a list, so it's less than the largest Size. That's a multiple of 64, so every bit
// of every word stands for a Number.
pub type Number = Int where 0 <= it < Size.largest()

// Which word a number is in.
type Position = Int where 0 <= it < Size.largest() / 64

// The blocks are in ascending order, so that a number finds its word whenever it's added.
pub type PackedSet { blocks: List<Block> = [] }

// Bit n stands for the number 64 * position + n.
type Block { position: Position, bits: u64 }
  claim @bits != 0

pub spec fn PackedSet.has(self, number: Number) -> Bool {
  any block in @blocks { block.has(number) }
}

spec fn Block.has(self, number: Number) -> Bool {
  number / 64 == @position and has_bit(@bits, number % 64)
}

pub fn PackedSet.new() -> PackedSet {
  claim every number: Number { not result.has(number) }

  PackedSet {}
}

pub fn PackedSet.add(edit self, number: Number) {
  claim every other: Number { @has(other) == ((old self).has(other) or other == number) }

  block = Block.of(number)
  match @blocks.find_last_where(it => it.position <= block.position) {
    some(at) if @blocks[at].position == block.position => @blocks[at].bits |= block.bits
    some(at) => @blocks.insert(at + 1, block)
    none => @blocks.insert(0, block)
  }
}

fn Block.of(number: Number) -> Block {
  claim every other: Number { result.has(other) == (other == number) }

  Block { position: number / 64, bits: u64(1) << (number % 64) }
}

// Collects the numbers of many sets. It can be used again without a pass over all of its words.
pub type Union {
  words: List<u64> = [],
  // The positions of the words that aren't 0, each once.
  used: List<Position> = [],
}
  claim every position in @used { position < @words.size and @words[position] != 0 }
  claim every later in 0..@used.size {
    every at in 0..later { @used[at] != @used[later] }
  }
  claim every position: Position {
    if position < @words.size and @words[position] != 0 { @used.has(position) }
  }

pub spec fn Union.has(self, number: Number) -> Bool {
  number / 64 < @words.size and has_bit(@words[number / 64], number % 64)
}

pub fn Union.new() -> Union {
  claim every number: Number { not result.has(number) }

  Union {}
}

pub fn Union.add(edit self, number: Number) {
  claim every other: Number { @has(other) == ((old self).has(other) or other == number) }

  @add_block(Block.of(number))
}

pub fn Union.add_all(edit self, set: PackedSet) {
  claim every number: Number { @has(number) == ((old self).has(number) or set.has(number)) }

  for block in set.blocks { @add_block(block) }
}

fn Union.add_block(edit self, block: Block) {
  claim every number: Number {
    @has(number) == ((old self).has(number) or block.has(number))
  }

  @words.grow_to(block.position + 1, 0)
  if @words[block.position] == 0 { @used.push(block.position) }
  @words[block.position] |= block.bits
}

// Removes all the numbers, and returns them in ascending order.
pub fn Union.drain(edit self) -> List<Number> {
  claim never panics
  claim terminates
  claim every number: Number { result.has(number) == (old self).has(number) }
  claim every number: Number { not @has(number) }
  claim are_ascending(result)

  var numbers = List<Number>()
  @used.sort()
  for done, position in @used {
    invariant every number: Number {
      numbers.has(number)
        == ((old self).has(number) and (done == @used.size or number / 64 < @used[done]))
    }

    Block { position, bits: @words[position] }.unpack(edit numbers)
  }

  while @used.pop() is some(position) {
    decreases @used.size

    @words[position] = 0
  }

  numbers
}

// Appends a block's numbers to a list, in ascending order.
fn Block.unpack(self, edit numbers: List<Number>) {
  proved require are_ascending(numbers) and every number in numbers { number < 64 * @position }
  claim never panics
  claim terminates
  claim every number: Number {
    numbers.has(number) == ((old numbers).has(number) or @has(number))
  }

  claim are_ascending(numbers)

  var bits = @bits
  spec var from: Int = 0
  while bits != 0 {
    decreases bits
    invariant every bit in 0..64 { has_bit(bits, bit) == (bit >= from and has_bit(@bits, bit)) }
    invariant are_ascending(numbers) and every number in numbers { number < 64 * @position + from }
    invariant every number: Number {
      numbers.has(number) == ((old numbers).has(number) or (@has(number) and number % 64 < from))
    }

    first = masks.first_set_bit(bits)
    numbers.push(64 * @position + first)
    bits = masks.clear_first_set_bit(bits)
    spec from = first + 1
  }
}

pub spec fn are_ascending(numbers: [Number]) -> Bool {
  every later in 0..numbers.size {
    every at in 0..later { numbers[at] < numbers[later] }
  }
}
