# By Wire or by Courier

This is a TCP server for a museum that has more fossil scans to send than its network connection can
carry. The server decides what to upload and what to ship on drives, and checks everything that
arrives. When a drive is late or damaged, it asks for the missing data to be uploaded instead. It
reports each specimen as soon as all of its scan has arrived.

The museum cuts each *scan* into *pieces*, and announces their sizes, their checksums and a due
date. Each piece then travels either on a drive or by *wire*, which means that the museum uploads
it. The *desk* is the loading desk, which takes in the drives and sends their pieces to the server.
The server saves the pieces that it has checked in a folder called the *archive*.

## Running it
Build the server, and start it with a token for the museum and one for the desk:

    stet build
    TOKENS=museum:demo-museum-token,desk:demo-loading-desk-token tmp/main --listen 127.0.0.1:9000

Then run this in another bash, in the same folder. It plays the museum on descriptor 3 and the desk
on 4, and the comments show the replies. One piece goes by wire and two by drive. One of those
arrives damaged, so the museum uploads it after all.

```bash
exec 3<>/dev/tcp/127.0.0.1/9000 4<>/dev/tcp/127.0.0.1/9000
say() { printf "$2" >&$1; timeout 0.3 cat <&$1; }
piece() { echo "${#1} $(printf $1 | sha256sum | cut -c-64)"; }

# The museum announces scan 1 of trex, and offers a drive of 100 bytes that's 5 seconds away.
say 3 'HELLO demo-museum-token\n'         # OK museum
say 3 "SCAN trex 1 2099-01-01T00:00:00Z 3\n$(piece skull)\n$(piece spine)\n$(piece tail)\n"  # OK
say 3 'DRIVE van 100 5\n'                 # OK

# At one byte a second, the plan has two pieces by drive, one by wire and none late.
say 3 'PLAN 1\n'                          # OK 2 1 0
say 3 'PUT trex 1 0\n'; say 3 skull       # SEND 5, OK received
say 3 'SHIP van\n'                        # OK

# The desk reads the drive, whose copy of the tail is damaged.
say 4 'HELLO demo-loading-desk-token\n'   # OK desk
say 4 'ARRIVE van\n'                      # OK
say 4 'READ van trex 1 1\n'; say 4 spine  # SEND 5, OK received
say 4 'READ van trex 1 2\n'; say 4 tall   # SEND 4, ERR corrupt

# The museum asks what to upload next.
say 3 'NEXT 10\n'                         # OK 1, trex 1 2 4 wire unreadable
say 3 'PUT trex 1 2\n'; say 3 tail        # SEND 4, OK complete
cat archive/trex@1/*                      # skullspinetail
```

The server can also forecast which specimens will be late, *rescue* them by moving their pieces from
slow drives to the wire, and keep the unchanged pieces when a specimen is rescanned.
**[PROTOCOL.md](PROTOCOL.md) has every request, the limits, and the warnings for a client.**

## Using it for real
Make each token from 16 random bytes, and use a tunnel, since the protocol isn't encrypted.

The server keeps its records in the folder `DATA` (./data by default), and the pieces in `ARCHIVE`
(./archive), as `SPECIMEN@SCAN/0000` and so on. The two belong together. So the server exits with 2,
and changes no record and nothing in the archive, if:
- no scan is on record, but the archive holds anything named like `SPECIMEN@SCAN`, or
- a scan is on record, but the archive's folder is absent.

If that folder goes while the server runs, a PUT, READ or rescan that needs it gets `ERR down`, and
no piece is received or lost. Put it back, and send the request again.

**Any existing folder is taken as the archive, even an empty one,** since complete scans may be
moved away. A disk that isn't mounted leaves just such a folder at its mount point. So make
`ARCHIVE` a folder inside the disk, such as /mnt/fossils/archive, and not the mount point itself.
Mount the disk before the first start, too, or that folder is made under the mount point.

After the first start, set `DATA_THERE=1`. The server then exits with 2 if `DATA` has no store,
instead of making an empty one. That catches a mistyped or unmounted `DATA` even when the archive
has no scans. A start without it leaves an empty store in the mistyped folder, even if it's refused,
so delete that.

**Guard the archive's files yourself.** The server only checks their sizes as a scan becomes
complete, and won't tell you of any damage after that. When a specimen is rescanned, keep the older
scan's folder until the SCAN is answered `OK`.

**The archive mustn't contain links,** though `ARCHIVE` itself may be one. A link in place of a
scan's folder or file can stop the scan from completing, or a rescan from keeping its pieces.

A crash can leave a hidden partial file in a scan's folder, whose name starts with a dot and ends in
`.saving~`. It's never part of the scan. It's safe to delete while the server is stopped, or once
that scan is complete or replaced. At other times it may be a piece that's still being saved.

## What's proved
These hold for the server's records after any series of requests, if the records started empty and
the library that stores them works as it says. Reading a request, wording a reply and working out
each drive's deadline are only tested.

- **Every missing piece has a route.** It's the wire, unless the piece is on the packing list of a
  drive that's neither closed nor overdue. The wire's queue is never empty while a piece needs the
  wire, and it starts with the most urgent one. The rest of it is in order and skips nothing, given
  that the store's index finds each next piece. That's only tested, and so is that no piece is
  listed twice.
- **No drive is given more than it holds.** A drive's load is the total of its pieces' announced
  sizes, and the planner only chooses a drive with room. That the load fits is also checked whenever
  a piece is packed. A drive stays as it was offered, and its list never changes once it's packed.
- **An older scan never replaces a newer one.** Announcing one, or receiving a piece of one, changes
  no record. That two scans' files never share a path is only tested.
- **A piece is received only after a check.** One that's sent passes only if its SHA-256 matched,
  its file was saved and the archive was still there. That it passed under its own name and checksum
  is checked on every call. That the hashed bytes are the ones sent and saved is only tested.
- **A rescan sets out to keep just the unchanged pieces** that the scan before it had received. It
  removes no file, and saves only pieces of its own. That it then hashes, saves and receives just
  those pieces is only tested, and so is that a repeat finishes the job.
- **A scan is reported once, when it's complete.** That's when all of its pieces have been received,
  and a list of its files has each at the announced size. Just the pieces whose files are absent or
  of another size go back to the wire. That the list is of the right scan is checked on every call.
  That it's true to the disk is only tested, and so are the report's time and that WATCH sends it
  once.
- **The planner gives each piece its quickest route,** given the pieces before it. That doesn't make
  it the best plan for all of them. Feeding it the right pieces and drives is only tested.
- **FORECAST shows a specimen as late** exactly when one of its missing pieces is expected after its
  due date. PLAN's count of late pieces isn't 0 while a drive is expected to bring one late. The
  wire's part of that count is only tested, and so are the rest of both replies, and which specimens
  FORECAST lists.
- **A rescue makes no on-time specimen late,** and a rescued one is on time, at that moment and at
  the given rate. It moves all of a specimen's pieces that drives would bring late, or none of them,
  and changes nothing else. That it rescues every specimen that it can is only tested, and so are
  its counts, and that a rescued piece stays on the wire.
- **A request is only carried out for a client that has signed in,** and whose role has passed the
  check for it. Which tokens and requests pass is only tested.

## What's only tested
Everything else is only tested. That includes that what's confirmed survives a crash or a power
failure, the refusals to start, and that no piece is lost while the archive is absent.

Random histories of requests are compared with a plain model of the server. They include damaged
files, crashes, a vanishing archive and rescans that are cut short. Simulations try races between
clients, and faults in the middle of a request. The scripts in test/ run the built server at its
limits, and `stet test --scripts` runs them with all the other tests.

Speed isn't proved. slow/rescue_times.stet, which is run by hand, checks that FORECAST and RESCUE
take no longer than PLAN for a million pieces. RESCUE is known to miss that when each piece is a
specimen of its own, where it took 13.1 seconds to PLAN's 11.9.
