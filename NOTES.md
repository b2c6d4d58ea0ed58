# Notes

## Open questions
- **Does a redirected piece jump the whole queue?** The spec says that the network is redirected
  toward overdue shipments, unreadable pieces and rescans. Here they go ahead of the other pieces
  with the same due date, but not ahead of those that are due sooner. Otherwise one lost drive that
  isn't needed for a year could make everything else late.
- **What's the best plan when some specimens have to be late?** Here the earliest due date always
  goes first, which keeps the longest delay short. It doesn't give up on one specimen to save others.
- **May an older scan be thrown away?** Here it never is. Its files stay in the archive, apart from
  the newer scan's, until someone removes them.

## Rules that must always hold
1. Every piece that's still missing has a route: the wire, or a drive that's still expected.
2. No drive is given more than it holds.
3. An older scan never replaces a newer one, however late it arrives.
4. A piece counts as received only after its bytes have been read, checked against the museum's
   checksum and saved. Shipping or delivering a drive isn't enough.
5. A scan is reported complete once, when its last piece is received, and never before.
6. Whatever the server has confirmed is still there after a crash or a power failure.
