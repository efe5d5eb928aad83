// A generic function's claims are proved for the sizes that it's used with. This makes every call
// at the odd sizes too, since those claims are quick to prove, unlike the laws on Program.
part of proved

locked port Tokens = Depot<0>
locked port Flags = Depot<1>
locked port Pages = Depot<4096>

pub fn call_at_other_sizes(settings: Settings, limit: Limit?, keep: Size)
    fails BadSettings | CannotOpen | CannotSetAllowance {
  with Tokens = Depot<0>.new(settings) { make_every_call(Tokens, limit, keep) }
  with Flags = Depot<1>.new(settings) { make_every_call(Flags, limit, keep) }
  with Pages = Depot<4096>.new(settings) { make_every_call(Pages, limit, keep) }
}

fn make_every_call<n>(depot: port Depot<n>, limit: Limit?, keep: Size)
    fails CannotOpen | CannotSetAllowance {
  magazines.set_limit(depot, limit)
  var cache = Cache.open(depot, 0)
  block = cache.allocate(depot)
  _ = cache.try_allocate(depot)
  cache.free(depot, block)
  _ = cache.try_with_block(depot, (edit _, edit _) => {})
  cache.checkpoint(depot)
  _ = cache.idle_bytes()
  cache.close(depot)
  magazines.trim(depot, keep)
  magazines.set_allowance(depot, depot.stats().granted)
}
