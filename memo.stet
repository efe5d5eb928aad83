// What a thread needs in order to refuse a try without the lock. It and the depot bring each other
// up to date at each opening, visit and checkpoint, and the depot hears once more at the close.

internal data Memo {
  // How far the total was then over the limit, or 0. A try has to leave this many blocks free.
  excess: Int,
  // The thread's refused tries so far, in all the caches that it has opened.
  refusals: Int,
}
