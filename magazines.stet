// A block allocator for threads.

pub module

import ./block

pub type Block<n> = block.Block<n>
