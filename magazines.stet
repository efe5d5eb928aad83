// A block allocator for threads. Each thread allocates from two magazines of its own, and trades
// full or empty ones with a locked depot.

pub module

part depot, cache

import tasks
import ./account { Account, Errand, Ticket }
import ./allowance { Allowance }
import ./block { Magazine }
import ./memo { Memo }
import ./meter { Meter }
import ./pair { Pair }
import ./settings
import ./statistics
import ./stock { Stock, blocks_in, copies_in }

pub type Block<n> = block.Block<n>
pub type Settings = settings.Settings
pub type BadSettings = settings.BadSettings
pub type CannotOpen = account.CannotOpen
pub type CannotSetAllowance = allowance.CannotSetAllowance
pub type Limit = meter.Limit
pub type Stats = statistics.Stats
pub type ThreadStats = statistics.ThreadStats
