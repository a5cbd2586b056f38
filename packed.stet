// Sets of numbers that are packed 64 to a word, with no room spent on the words that are empty.

import masks

pub type PackedSet { blocks: List<Block> = [] }

// Bit n stands for the number 64 * position + n.
type Block { position: Size, bits: u64 }

pub fn PackedSet.new() -> PackedSet { PackedSet {} }

// Numbers pack best if they're added in ascending order.
pub fn PackedSet.add(edit self, number: Size) {
  block = Block.of(number)
  if edit @blocks.last() is some(last) and last.position == block.position {
    last.bits |= block.bits
  } else {
    @blocks.push(block)
  }
}

fn Block.of(number: Size) -> Block {
  Block { position: number / 64, bits: u64(1) << (number % 64) }
}

// Collects the numbers of many sets. It can be used again without a pass over all of its words.
pub type Union {
  words: List<u64> = [],
  // The positions of the words that aren't 0.
  used: List<Size> = [],
}

pub fn Union.new() -> Union { Union {} }

pub fn Union.add(edit self, number: Size) { @add_block(Block.of(number)) }

pub fn Union.add_all(edit self, set: PackedSet) {
  for block in set.blocks { @add_block(block) }
}

fn Union.add_block(edit self, block: Block) {
  @words.grow_to(block.position + 1, 0)
  if @words[block.position] == 0 { @used.push(block.position) }
  @words[block.position] |= block.bits
}

// Removes all the numbers, and returns them in ascending order.
pub fn Union.drain(edit self) -> List<Size> {
  var numbers = List<Size>()
  @used.sort()
  for position in @used {
    var bits = replace(edit @words[position], 0)
    while bits != 0 {
      numbers.push(64 * position + masks.first_set_bit(bits))
      bits = masks.clear_first_set_bit(bits)
    }
  }

  @used.clear()
  numbers
}
