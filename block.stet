// The unit of allocation.

// A buffer of n bytes. It can't be copied, and freeing it gives it away, so the compiler refuses a
// second free and any use after the first. A block that's dropped goes back to the system's heap.
pub unique type Block<n> { memory: Box<[u8; n]> }

internal fn Block.new<n>() -> Block<n> {
  claim every block: Block<n> { identical(block, result) == block.is_zeroed() }

  Block { memory: Box.of([u8(0); n]) }
}

internal spec fn Block.is_zeroed<n>(self) -> Bool {
  every byte in @memory.value { byte == 0 }
}

// The block's memory, to read or to write. A reused block holds whatever its last owner left in it.
pub fn Block.bytes<n>(self) -> edit [u8; n] { @memory.value }

// Starts loading the block's first bytes, where a caller usually writes first, into this core's
// cache.
internal inline fn Block.prefetch<n>(self) { @memory.value.prefetch(0) }

// A stack of free blocks. Moving one moves a pointer, however many blocks it has.
internal type Magazine<n> = List<Block<n>>
