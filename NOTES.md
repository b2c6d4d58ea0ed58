# Notes

## Open questions
There are none.

## Rules that must always hold
1. Every missing piece has a route: the wire, or a drive that's still expected.
2. No drive is given more than it holds.
3. An older scan never replaces a newer one, however late it arrives.
4. A piece counts as received only after its bytes have been read, checked against the museum's
   checksum and saved. Shipping or delivering a drive isn't enough. Nor does a rescan ever keep a
   piece whose size or checksum has changed, or whose older file is gone or damaged.
5. A scan is reported complete once, and only after all of its pieces were received and all of its
   files were found in the archive, even when its last pieces arrive together.
6. Whatever the server has confirmed is still there after a crash or a power failure.
7. A received piece becomes missing again only if its file is absent, or has another size, when its
   scan's last missing piece is received.
8. PLAN never says that nothing is late while a missing piece is expected after its due date.
9. FORECAST never shows a specimen as on time while one of its missing pieces is expected after its
   due date.
10. RESCUE never makes an on-time specimen late, and a specimen is on time once it's rescued. That's
    judged at the given rate, at the moment of the move, whatever other clients are doing.
11. A specimen's stranded pieces move all together or not at all, even in a crash.
12. Nothing is rescued without a RESCUE, and a RESCUE changes no drive and no other piece's route.
13. With a million pieces, in few specimens or many, neither FORECAST nor RESCUE takes longer than a
    PLAN that packs them all. slow/rescue_times.stet checks this.

    **There's one known miss.** With a million specimens of one piece each, RESCUE took 13.1 seconds
    to PLAN's 11.9, so that check can fail. The owner accepts this, and wants no tuning.
14. The server never alters or removes an older scan's files, even in a rescan.
15. Once a rescan is answered `OK`, deleting the older folder loses no piece that it could have kept.
16. A server with no scan on record never starts on an archive that has scans.
17. While the archive's folder is absent, no piece is received or lost. That folder is never made
    once a scan is on record.

## Other rules
These are the ones that neither README.md nor PROTOCOL.md gives.

### Connections
- A client has 30 seconds to sign in, and may then be silent for 10 minutes, or forever in a WATCH.
- NEXT reserves nothing, so several uploaders have to divide its list among themselves.
- Repeating a DRIVE or a SCAN with different details gets `ERR conflict`, whatever the drive's stage.
  So a due date can only be moved by a rescan, and each trip needs a new name for its drive.

### Plans
- The earliest due date goes first, even when some specimens must be late. So one that can't be on
  time may make many small ones late.
- A plan doesn't look ahead. Each piece takes its quickest route, even if the wire would be in time,
  so a small piece can take the room that a large one needed.
- A packed drive's list never changes, and room that a rescan or an upload frees isn't used again.
- A plan that's cut short leaves drives `packing`, and they can't be listed or shipped until another
  PLAN finishes them. Such a drive is overdue once its courier's time has passed since it got its
  first piece. That PLAN then routes its pieces afresh, and all of them stay on its list.
- PLAN's count of late pieces is of one moment, just after it has chosen the routes. So it includes a
  piece that was announced or redirected during a long plan, even if the other two numbers don't.

### Drives
- Closed drives count toward the limit of 10,000.
- A packed drive is overdue once its courier's time has passed since the plan. SHIP starts that time
  again, once. Plans allow nothing for copying or reading, so include those in the courier's time.
- A delivered drive is overdue a day after its ARRIVE, or after the desk last sent a piece's bytes
  from it or reported one unreadable. A piece of an older scan doesn't count.
- Without a RESCUE, the wire doesn't race a drive that isn't overdue, even if it's idle or the drive
  will miss a due date. A late SHIP even takes an overdue drive's pieces back off the wire.
- ARRIVE is accepted without a SHIP, and reopens a drive that was closed. The drive then gets back
  its missing pieces, apart from those that were unreadable, lost, rescued or put on another drive.
- A READ that has been told to SEND goes on even if the drive is closed meanwhile. A good copy is
  received, a corrupt one counts as unreadable, and the drive stays closed.

### Forecasts and rescues
- Drives' times are compared exactly, so two that are a fraction of a second apart aren't tied.
- Each page of a FORECAST is of its own moment, and goes on from the named specimen's newest scan.
- FORECASTs take turns with one another. So do PLANs and RESCUEs.
- An overdue or closed drive's pieces are already on the wire, so they aren't stranded, and RESCUE
  leaves their reason alone.
- A very large RESCUE is saved in batches of whole specimens, each judged afresh as it's moved, and
  other clients' writes wait for one batch at most. If it's cut short, the batches that were saved
  stay, and another RESCUE goes on from there. Its count of late specimens is of the last batch's
  moment.

### Receiving pieces
- A good copy of a missing piece is accepted from the wire, or from any drive that it was packed on.
- A piece that's replaced or received while it's being sent isn't saved, and a good copy gets
  `ERR stale` or `OK duplicate`, whatever has happened to the archive. If it couldn't be written as
  far as its last byte, it isn't checked either.
- A lost piece is treated as an unreadable one: it counts as redirected, and a plan may pack it.
- The check of a scan's files includes the piece that was just sent. If that file is already gone,
  the reply is still `OK received`, and the piece is lost. A folder in a file's place counts as
  absent. If the disk can't say whether a file is there, the reply is `ERR down`, and no record
  changes.

### Rescans
- Which pieces can be kept is settled when the rescan is recorded. One of the older scan that's still
  being sent then is stale.
- A piece that a rescan has yet to keep may be sent by a PUT, or packed by a PLAN. A packed one is
  still kept, and stays on its drive's list.
- One specimen's SCANs take turns. So a repeat, or a newer scan, waits for a rescan that's under way.
- A rescan gets `ERR down`, and is cut short there, if it can't save a kept piece, or can't read an
  older file just for now, as when the server has too many files open. The scan stays announced.
- A repeat of an unfinished rescan also copies a received piece again if its new file is absent or
  has another size, unless the scan is complete.
- A rescan that was cut short by a build from before unfinished rescans were recorded counts as
  finished.

### The archive
- A name is like a scan's folder if it's a valid specimen's name, `@`, and a number from 1, even if
  it's a file's or an empty folder's.
- The archive's folder is looked for just before a piece is recorded. So a piece that was already safe
  in it may still be received in the moment after it goes.
- A first scan, a rescan with nothing to keep and a PUT of a piece that isn't wanted don't need the
  archive, so they work while it's absent.
