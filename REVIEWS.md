# Reviews

## 2027-01-09, of 5982c05
One small bug was found, and it loses nothing.

### What was tried
All of it was on the built server.
- **Races and restarts.** Twelve pairs of clients rescanned, uploaded, planned, read and rescued at
  once, through 40 kills and shutdowns. Every confirmed piece and all 2,627 reported scans had the
  right bytes, and no scan was reported twice. Also 300 rescans at once with 1,500 watchers, and 120
  with only 256 file descriptors.
- **Rescans** whose client hung up, whose copy couldn't be saved, and whose older files were moved,
  damaged, linked or replaced by a pipe.
- **Files.** An archive reached through a link, a store cut short, and a second server on one store.
- **Odd input.** The ends of the calendar, a leap second, the longest names and scan numbers,
  malformed lines, and a request from the wrong role.
- **The limits.** A million pieces in five shapes, with up to 6,000 drives, and with rescans going on
  during PLAN and RESCUE. RESCUE always beat PLAN, at worst by 39 seconds to 49. Also the largest
  batch that a rescue can save, and 10,000 drives.

### Bugs
1. **A piece of an older scan gets `ERR down` instead of `ERR stale` if its folder is deleted while
   it's being sent.** This is minor, and the newer scan is unharmed.
   - Input: announce scan 1 of `trex` with `skull`, `spine` and `tail`, and upload `skull`. On a
     second connection send `PUT trex 1 1`, wait for `SEND 5`, and send just `sp`. On the first,
     announce scan 2 with `skull`, `ribs` and `tail`. After its `OK`, run `rm -r archive/trex@1`. Then
     send `ine` on the second. A desk's READ does the same.
   - Right answer: `ERR stale`, with the connection left open, as when the folder is left or moved.
     NOTES.md says that a piece of the older scan that's still being sent is stale, and README.md that
     the older folder may be deleted once the SCAN is answered. A 1 GiB piece on a slow wire is in
     flight for long enough.
   - What it did: replied `ERR down`, closed the connection, and logged `can't use the archive:
     "archive/trex@1/0001": it's busy`, though nothing was wrong with the archive. Sending the PUT again
     got `ERR stale`.

### For the owner to decide
Each of these was seen. None is counted as a bug, but each could hurt a user.
1. **A rescan that's cut short can't be finished, and its repeat says `OK`.** A rescan of 3,000
   unchanged pieces was killed after 158. The repeat got `OK` with 2,842 missing, and a newer scan kept
   no more, though all 3,000 were whole in the archive. A copy that can't be saved, as on a full disk,
   does the same. The ticket allows it, but a museum that takes that `OK` as leave to delete the older
   folder loses its only copy there. Should a repeat go on keeping?
2. **A PLAN during a rescan fills drives with pieces that are about to be kept.** One drive got 2,000
   of them, all received seconds later, and a piece that was really missing found no room. README.md
   says to wait, but another client can't tell that a rescan is under way. Should PLAN wait for it?
3. **A PLAN can undo a rescue.** After README.md's `RESCUE 10`, offering another 60-second drive and
   sending `PLAN 1` made the specimen late again. PLAN's count does show it.
4. **Bytes that are sent without waiting for `SEND` are run as requests.** A duplicate PUT of a piece
   that reads `CLOSE van` closed that drive. Kept pieces make duplicates far more common.
5. **A link in a scan's folder stops the scan from completing.** With one received file moved
   elsewhere and linked back, the last piece gets `ERR down`. With an older folder moved out of the
   archive and linked back, a rescan says `OK` and keeps nothing. Only the log says why.
6. **The wire's time is rounded up to a whole second before it's compared.** One byte at 1 GB a
   second, due in 0.9 seconds, is `late`. With the wire done in 59.1 seconds and a drive in 59.7,
   FORECAST names the wire. That errs on the safe side and a test expects it, but NOTES.md says that
   FORECAST "rounds only to print".
7. **A crash can leave a hidden part of a piece in a complete scan's folder for good,** if two clients
   were sending that piece. It's named like `.0000.….saving~`, and could be nearly 1 GiB.

Earlier tickets settled these, and they still do as README.md and NOTES.md say:
- A file that's damaged but keeps its size gets `OK complete`. A rescan does notice it.
- One specimen that can't be on time makes a small one late, and a small piece can take the room that a
  large one needed.
- A late SHIP takes an overdue drive's pieces back off the wire.
- After 10,000 drives, even closed ones, every new DRIVE gets `ERR full`.

## 2027-01-09, second review, of 5db7013
Two small bugs were found, and neither loses anything. The code is the same as in the review above.

### What was tried
It was on the built server, except for the clock, which was moved in a simulation.
- **Answers against README.md.** 400 random histories of 150 steps, with kills, tied due dates and
  time zones. PLAN, NEXT, FORECAST's pages and RESCUE were worked out by brute force from ROUTES and
  DRIVES. All agreed, through 573 rescued specimens, and so did the 1,884 reports and their files.
- **Upgrades.** Stores from before each of the last three tickets, both shut down and killed.
- **Slow and odd clients.** An upload that took 700 seconds, one that stalled, the limits on silence,
  clients that close their sending side, and 300,000 pipelined requests beside another client.
- **Running out.** Writes to the store and the archive that fail and then work again, and full memory.
- **The clock.** A delivered drive's 24 hours, across a power failure, and a clock that's a year fast.
- **Places.** The archive inside the store and the reverse, odd paths, names such as `nul` and `a..`,
  a missing archive, and a new store over an old archive.

### Bugs
1. **WATCH stops after 1,000 reports, with no error, if the client has closed its sending side.** A
   script that pipes in its requests can do that, as with `nc -N`.
   - Input: announce and upload 1,001 specimens of one piece each. On a new connection, send
     `HELLO demo-loading-desk-token` and `WATCH 0`, call `shutdown(SHUT_WR)`, and read to the end.
   - Right answer: all 1,001 reports, since README.md says that WATCH sends each one after that
     number. Such a client does get them all when there are up to 1,000, and gets the whole reply to a
     PLAN, a rescan, or 300,000 lines of LIST.
   - What it did: sent `OK` and reports 1 to 1,000, and closed the connection normally, 10 times out
     of 10. With 2,500 reports it also sent 1,000. Nothing shows that the list is cut short, so a
     script that worked for the first 1,000 would never see another. A client that stays open gets all.
2. **A second copy of a piece gets `ERR down` instead of `OK duplicate` if its complete scan is moved
   to another disk meanwhile.** It's like the bug in the review above, but needs no rescan.
   - Input: announce scan 1 of `trex` with just `skull`. Send `DRIVE van 100 1`, `PLAN 1` and
     `ARRIVE van`. From the museum send `PUT trex 1 0`, wait for `SEND 5`, and send just `sk`. From the
     desk, READ that piece, which gets `OK complete`. Then `mv archive/trex@1` to another file system,
     and send `ull`.
   - Right answer: `OK duplicate`, with the connection left open, as after a move within one file
     system. README.md says that a complete scan's files may be moved away, and an upload races the
     desk whenever a rescued or overdue piece's drive turns up.
   - What it did: replied `ERR down`, closed the connection, and logged that the file was busy. The
     moved folder also had the upload's hidden `.0000.….saving~`. Another PUT got `OK duplicate`.

### For the owner to decide
Each of these was seen. None is counted as a bug, but each could hurt a user.
1. **A missing archive is replaced by an empty one, with no warning.** I restarted the server with
   the archive moved aside, as when its disk isn't mounted. One scan's last piece made all its others
   `lost`, and a rescan kept nothing. Those pieces stayed on the wire once the archive was back, though
   their files were whole. Another scan got `OK complete`, and its file isn't in the real archive and
   can't be sent again without a rescan. Should a server with received pieces refuse to start without
   its archive?
2. **A new store writes over an old archive.** With `DATA` mistyped, the server starts empty, with a
   warning in its log. Where `trex@1` held `skull`, `spine` and `tail`, and scan 2 had replaced it,
   another scan 1 of `claw` and `rib` got `OK complete`. The folder then read `clawribtail`.
   `DATA_THERE=1` is meant to prevent such a start, but README.md doesn't mention it.
3. **An ARRIVE for the wrong drive hides a late specimen, for up to a day.** A drive that was only
   packed was accepted, as NOTES.md says. Its specimen went from `late` in 7,200 seconds to `on-time` in
   0, RESCUE moved nothing, and the real SHIP got `ERR stage`. No command puts the drive back.
4. **A piece on a delivered drive can be shown as waiting for another.** `van` was overdue, so a PLAN
   put its piece on the slower `barge`. After `ARRIVE van`, FORECAST still had the specimen `late` by
   `barge`, though the desk could read it at once. NOTES.md allows it.
5. **Packing lists are never freed, and no limit covers them.** Each million lines took about 20 MB,
   even with the drive closed and the scans replaced. With `STET_MEMORY=512M`, the fifteenth plan of a
   million pieces got `ERR down`, and so did a scan's last PUT, even after a restart. README.md's
   figures for memory are for one such plan.
6. **A clock that was fast leaves its mark.** A drive that was shipped while the clock was a year ahead
   was still expected for a year after it was put right, and a report stayed `late`. FORECAST did show
   the delay.
