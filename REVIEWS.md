# Reviews

## 2027-01-09, of 5982c05
One small bug was found, and it loses nothing.

### What was tried
All of it was on the built server.
- **Races and restarts.** Twelve pairs of clients rescanned, uploaded, planned, read and rescued at
  once, through 40 kills and shutdowns. Every confirmed piece and all 2,627 reported scans had the
  right bytes, and no scan was reported twice. Also 300 rescans at once with 1,500 watchers, and 120
  with only 256 file descriptors.
- **Rescans** whose client hung up, whose copy couldn't be saved, and whose older files were moved,
  damaged, linked or replaced by a pipe.
- **Files.** An archive reached through a link, a store cut short, and a second server on one store.
- **Odd input.** The ends of the calendar, a leap second, the longest names and scan numbers,
  malformed lines, and a request from the wrong role.
- **The limits.** A million pieces in five shapes, with up to 6,000 drives, and with rescans going on
  during PLAN and RESCUE. RESCUE always beat PLAN, at worst by 39 seconds to 49. Also the largest
  batch that a rescue can save, and 10,000 drives.

### Bugs
1. **A piece of an older scan gets `ERR down` instead of `ERR stale` if its folder is deleted while
   it's being sent.** This is minor, and the newer scan is unharmed.
   - Input: announce scan 1 of `trex` with `skull`, `spine` and `tail`, and upload `skull`. On a
     second connection send `PUT trex 1 1`, wait for `SEND 5`, and send just `sp`. On the first,
     announce scan 2 with `skull`, `ribs` and `tail`. After its `OK`, run `rm -r archive/trex@1`. Then
     send `ine` on the second. A desk's READ does the same.
   - Right answer: `ERR stale`, with the connection left open, as when the folder is left or moved.
     NOTES.md says that a piece of the older scan that's still being sent is stale, and README.md that
     the older folder may be deleted once the SCAN is answered. A 1 GiB piece on a slow wire is in
     flight for long enough.
   - What it did: replied `ERR down`, closed the connection, and logged `can't use the archive:
     "archive/trex@1/0001": it's busy`, though nothing was wrong with the archive. Sending the PUT again
     got `ERR stale`.

### For the owner to decide
Each of these was seen. None is counted as a bug, but each could hurt a user.
1. **A rescan that's cut short can't be finished, and its repeat says `OK`.** A rescan of 3,000
   unchanged pieces was killed after 158. The repeat got `OK` with 2,842 missing, and a newer scan kept
   no more, though all 3,000 were whole in the archive. A copy that can't be saved, as on a full disk,
   does the same. The ticket allows it, but a museum that takes that `OK` as leave to delete the older
   folder loses its only copy there. Should a repeat go on keeping?
2. **A PLAN during a rescan fills drives with pieces that are about to be kept.** One drive got 2,000
   of them, all received seconds later, and a piece that was really missing found no room. README.md
   says to wait, but another client can't tell that a rescan is under way. Should PLAN wait for it?
3. **A PLAN can undo a rescue.** After README.md's `RESCUE 10`, offering another 60-second drive and
   sending `PLAN 1` made the specimen late again. PLAN's count does show it.
4. **Bytes that are sent without waiting for `SEND` are run as requests.** A duplicate PUT of a piece
   that reads `CLOSE van` closed that drive. Kept pieces make duplicates far more common.
5. **A link in a scan's folder stops the scan from completing.** With one received file moved
   elsewhere and linked back, the last piece gets `ERR down`. With an older folder moved out of the
   archive and linked back, a rescan says `OK` and keeps nothing. Only the log says why.
6. **The wire's time is rounded up to a whole second before it's compared.** One byte at 1 GB a
   second, due in 0.9 seconds, is `late`. With the wire done in 59.1 seconds and a drive in 59.7,
   FORECAST names the wire. That errs on the safe side and a test expects it, but NOTES.md says that
   FORECAST "rounds only to print".
7. **A crash can leave a hidden part of a piece in a complete scan's folder for good,** if two clients
   were sending that piece. It's named like `.0000.….saving~`, and could be nearly 1 GiB.

Earlier tickets settled these, and they still do as README.md and NOTES.md say:
- A file that's damaged but keeps its size gets `OK complete`. A rescan does notice it.
- One specimen that can't be on time makes a small one late, and a small piece can take the room that a
  large one needed.
- A late SHIP takes an overdue drive's pieces back off the wire.
- After 10,000 drives, even closed ones, every new DRIVE gets `ERR full`.
