# By Wire or by Courier

A TCP server that receives a collection of fossil scans too large for the museum's connection. It
decides what to upload and what to put on each shipped drive, checks every piece that arrives by
either route, and turns the network to whatever the drives fail to bring. It reports each specimen
as it becomes complete.

## Running it

    stet build
    TOKENS=museum:demo-museum-token,desk:demo-loading-desk-token tmp/main --listen 127.0.0.1:9000

`TOKENS` has a token for each of the two roles. Outside a demo, make them from 16 random bytes, and
use a tunnel, since the protocol isn't encrypted. The server keeps its records in the folder `DATA`
(./data by default), and the pieces in `ARCHIVE` (./archive), as `SPECIMEN@SCAN/0000` and so on.

In another bash, in the same folder, this plays the museum on descriptor 3 and the desk on 4:

```bash
exec 3<>/dev/tcp/127.0.0.1/9000 4<>/dev/tcp/127.0.0.1/9000
say() { printf "$2" >&$1; timeout 0.3 cat <&$1; }
piece() { echo "${#1} $(printf $1 | sha256sum | cut -c-64)"; }

say 3 'HELLO demo-museum-token\n'         # OK museum
say 3 "SCAN trex 1 2099-01-01T00:00:00Z 3\n$(piece skull)\n$(piece spine)\n$(piece tail)\n"  # OK
say 3 'DRIVE van 100 5\n'                 # OK           100 bytes, 5 seconds away
say 3 'PLAN 1\n'                          # OK 2 1 0     two by drive, one by wire, none late
say 3 'PUT trex 1 0\nskull'               # SEND 5, OK received
say 3 'SHIP van\n'                        # OK

say 4 'HELLO demo-loading-desk-token\n'   # OK desk
say 4 'ARRIVE van\n'                      # OK
say 4 'READ van trex 1 1\nspine'          # SEND 5, OK received
say 4 'READ van trex 1 2\ntall'           # SEND 4, ERR corrupt

say 3 'NEXT 10\n'                         # OK 1, trex 1 2 4 wire unreadable
say 3 'PUT trex 1 2\ntail'                # SEND 4, OK complete
say 4 'WATCH 0\n'                         # OK, COMPLETE 1 trex 1 on-time …
cat archive/trex@1/*                      # skullspinetail

say 3 "SCAN trex 2 2099-01-01T00:00:00Z 3\n$(piece skull)\n$(piece ribs)\n$(piece tail)\n"  # OK
say 3 'NEXT 10\n'                         # OK 1, trex 2 1 4 wire rescanned     two were kept
say 3 'PUT trex 2 0\n'                    # OK duplicate
rm -r archive/trex@1
say 3 'PUT trex 2 1\nribs'                # SEND 4, OK complete
cat archive/trex@2/*                      # skullribstail

soon=$(date -u -d '+30 seconds' +%FT%TZ)
say 3 "SCAN moa 1 $soon 1\n$(piece $(printf %0100d 0))\n"  # OK
say 3 'DRIVE barge 100 60\n'              # OK
say 3 'PLAN 1\n'                          # OK 1 0 1     the barge is quicker, but too slow
say 3 'FORECAST 10 5\n'                   # OK 1, moa 1 late … 60 100 drive barge
say 3 'RESCUE 10\n'                       # OK 1 1 0     one specimen, one piece, none late
say 3 'FORECAST 10 5\n'                   # OK 1, moa 1 on-time … 10 100 wire
say 3 'NEXT 10\n'                         # OK 1, moa 1 0 100 wire rescued
```

## The records and the archive
`DATA` and `ARCHIVE` belong together. The server exits with 2 before it listens, and changes no record
and nothing in the archive, if:
- no scan is on record, but the archive holds anything named like `SPECIMEN@SCAN`, or
- a scan is on record, but the archive's folder is absent. It's only made while there's none.

If that folder goes while the server runs, a PUT, READ or rescan that needs it gets `ERR down`, and no
piece is received or lost. Put it back, and send the request again.

**Any existing folder is taken as the archive, even an empty one,** since complete scans may be moved
away. A disk that isn't mounted leaves just such a folder at its mount point. So make `ARCHIVE` a folder
inside the disk, such as /mnt/fossils/archive, and not the mount point itself. Mount the disk before
the first start, too, or that folder is made under the mount point.

After the first start, set `DATA_THERE=1`. The server then exits with 2 if `DATA` has no store, instead
of making an empty one. That catches a mistyped or unmounted `DATA` even when the archive has no scans.
A start without it leaves an empty store in the mistyped folder, even if it's refused, so delete that.

**The archive mustn't contain links,** though `ARCHIVE` itself may be one. A link in place of a scan's
folder or file can stop the scan from completing, or a rescan from keeping its pieces.

A crash can leave a hidden partial file in a scan's folder, whose name starts with a dot and ends in
`.saving~`. It's never part of the scan. It's safe to delete while the server is stopped, or once that
scan is complete or replaced. At other times it may be a piece that's still being saved.

## How it plans
The museum cuts each scan into pieces, and they all start out on the wire. PLAN goes through the
wire's pieces by due date, and gives each the route that would bring it first: the wire, behind what
it already has, or a spare drive with room. So offer all the drives that you have, and then plan.

A drive goes from `spare` through `packing`, `packed`, `shipped` and `delivered` to `closed`. Its
missing pieces go to the wire if it's closed, and for as long as it's overdue. A later PLAN may put
them on another drive. The wire takes the earliest due date first, and among equals, the pieces that
were redirected, rescued or rescanned.

Once the routes are chosen, PLAN counts the missing pieces that will be late. One on the wire is
expected when the wire has carried it and all that's ahead of it, rounded up to a whole number of
seconds from now. One on a drive is expected the courier's time from now if the drive hasn't been
shipped, at its deadline if it has, and now if it has been delivered. Exactly at the due date is on
time.

## Late specimens
FORECAST and RESCUE expect each piece just as PLAN's count does. A specimen is expected when its last
missing piece is, and is late if that's after its due date. **Both commands trust the rate that
they're given, and allow no margin.** They suppose that the museum uploads NEXT's list in order, at
that rate, from that moment on. So if the wire may be slower, or may pause, give a lower rate.

FORECAST lists the incomplete specimens by due date and then by name. Each line has the seconds until
the specimen is expected, rounded up, the size of its missing pieces, and the route that brings the
last of them. In a tie that's the wire, or else the first drive by name. The wire's time is rounded up
to a whole second before it's compared, with the due date or with a drive's time. So a piece that's
due in less than a second is late by wire at any rate.

A piece is *stranded* if its route is a drive, and it's expected after its due date. RESCUE goes
through the specimens in the same order, and moves all of one's stranded pieces to the wire if the
whole specimen is then on time, and no specimen that was on time becomes late. Otherwise it moves none
of them. A specimen that's late anyway may be delayed further.

A rescued piece stays on its drive's packing list, so the desk can still read it, and the first good
copy is received. Whatever becomes of that drive, the piece stays on the wire as `rescued`, until a
later PLAN puts it on a drive.

**A mistaken ARRIVE can hide lateness for a day.** A delivered drive's pieces are expected now, so
FORECAST shows them on time and RESCUE leaves them, until the drive is overdue. ARRIVE can't be taken
back, but CLOSE sends that drive's missing pieces to the wire.

**Deadlines and reports trust the clock.** A deadline that was set, or a report that was made, while
the server's clock was wrong stays as it is once the clock is put right.

## When a scan is complete
When a scan's last missing piece is received, the server looks for each of its files in the archive.
Any that's absent, or isn't the size that was announced, makes its piece missing again, on the wire
as `lost`. The reply is then `OK received`, there's no report, and the check is made again when the
last of them comes back.

The bytes aren't read again, so **damage that keeps a file's size isn't noticed.** And that's the
only check: **once a scan is reported complete, the server never checks its files again.** They
may be moved away, and the scan stays complete, so only a rescan lets them be sent again.

## Rescans
A rescan *keeps* each piece that the scan it replaces had received with the same index, size and
checksum. No earlier scan is compared. A kept piece is received without a PUT or a READ, and every
other piece goes on the wire as `rescanned`. If all of them are kept, the scan is complete at once,
and is reported as on time or late by its own due date.

The server copies each one's file to the new scan's folder, and checks the bytes against the checksum
as it does. So the archive needs room for both scans, and **the older folder has to stay until the
SCAN is answered `OK`.** After that it may be deleted. A piece whose older file is gone, damaged or
unreadable isn't kept, and the last of those is logged.

Other clients are served during the copying, and see the pieces that are yet to be kept as missing.
So wait for the `OK` before you upload or plan.

If a rescan is cut short, by a crash, a shutdown or `ERR down`, repeat the SCAN. By its `OK`, it has
kept each piece that's still missing and that the first would have kept, with the same checks.
Repeating a finished one changes nothing. **Repeat it before you announce a newer scan,** which is only
compared with the unfinished one, and so keeps only what that had received.

## The protocol
A request is a line of words. The reply is `OK …` or `ERR word`, and a listing is `OK n` followed by
n lines. PIECE stands for three words: the specimen, the scan's number and the piece's index, from
0. Sizes are in bytes, and times are in RFC 3339.

| Request | From | What it does |
|-|-|-|
| `HELLO token` | either | Signs in. It has to come first. |
| `SCAN specimen number due count` | museum | Announces a scan. `count` lines of `size sha256-in-hex` follow, one for each piece. A higher number is a rescan, which keeps the unchanged pieces. |
| `DRIVE name capacity seconds` | museum | Offers a drive for one trip, with its courier's time. A repeat gets `ERR stage` once the drive is shipped, delivered or closed. |
| `PLAN bytes-per-second` | museum | Fills the spare drives. Replies `OK by-drive by-wire late`. The first two count the pieces that were on the wire, and `late` counts every missing piece that's expected after its due date. |
| `FORECAST bytes-per-second n [specimen]` | either | Lists n incomplete specimens, after that one, as `specimen scan on-time\|late due seconds bytes` and then `wire` or `drive name`. |
| `RESCUE bytes-per-second` | museum | Moves stranded pieces to the wire. Replies `OK specimens pieces late`: the specimens rescued, the pieces moved, and all the specimens that are still late. |
| `PUT PIECE` | museum | Uploads a piece. |
| `SHIP drive` | museum | Says that the courier has it. |
| `ARRIVE drive` | desk | Says that it was delivered. |
| `READ drive PIECE` | desk | Sends a piece that was read from it. A corrupt one goes to the wire. |
| `UNREADABLE drive PIECE` | desk | Gives a piece up to the wire. |
| `CLOSE drive` | either | Says that it's finished, lost or withdrawn. |
| `NEXT n` | either | Lists the next n pieces to upload, as `PIECE size wire reason`. The reason is `planned`, `rescanned`, `unreadable`, `lost`, `rescued`, `overdue` or `unread` (its drive was closed). |
| `ROUTES specimen` | either | Lists all of its pieces, as `PIECE size` and then `wire reason`, `drive name` or `received`. |
| `STATUS specimen` | either | Replies `OK complete\|incomplete scan missing pieces due`. |
| `LIST drive n [PIECE]` | either | Lists n lines of its packing list, after PIECE, as `PIECE size missing\|received\|stale`. |
| `DRIVES` | either | Lists `name stage load capacity`, with `expected\|overdue deadline` unless it's spare or closed. |
| `WATCH after` | either | Sends `COMPLETE number specimen scan on-time\|late time` for each report after that number, and then as they happen. It takes over the connection. A client that closes its sending side gets at least the reports so far, and then the connection closes. |

PUT and READ answer `SEND size` if the piece is wanted. The client should wait for that, and then
send exactly that many bytes, since any that weren't asked for are read as requests. The final reply
is `OK received`, `OK complete` if it completes its scan, `OK duplicate`, `ERR stale` for an older
scan, or `ERR corrupt`. An older or complete scan's folder may be deleted or moved while one of its
pieces is still being sent, and a good copy then gets `ERR stale` or `OK duplicate` as usual.

src/refusal.stet explains each error but `down`, which means that the server couldn't save, or
couldn't look in the archive. The connection is closed after `syntax`, `denied`, `busy` and `down`.
After `down` or a lost reply, it's safe to send the request again.

The limits are 1 GiB for a piece, 10,000 pieces for a scan, a million pieces in the newest scans,
10,000 drives of up to 1 PiB and 366 days each, 100 GB a second, and 10,000 lines for a listing. A
name is up to 64 of `a-z 0-9 - _ .`, and can't start with a dot. Packing lists are never freed, even
once their drives are closed, and take about 20 MB of memory for each million lines.

## What's proved
These are about the server's records. They hold for a store that started empty, after any series of
commands, given that the store's library works as it says. Parsing a request, turning the records into
a reply, and when each drive's deadline falls are only tested.

- **Routes.** A missing piece's route is the wire, unless it's on the packing list of a drive that's
  neither closed nor past its deadline. The queue behind NEXT is never empty while a piece needs the
  wire, and no such piece is more urgent than its first one.
- **The rest of the queue.** It has only pieces that need the wire, in order, and leaves one out only
  if it's full of more urgent ones. That proof takes it as given that the store's index finds the
  piece after a given one, which is only tested. So is that no piece is listed twice.
- **Capacity.** The sizes on a packing list are the ones that were announced for its pieces. Their
  total is the drive's load, and the capacity stays as it was offered. A packed drive's list never
  changes. The planner chooses only a drive with room. That the load is within the capacity is checked
  whenever a piece is packed, and whenever the drive's record is read from disk.
- **Offers.** A DRIVE is accepted only if that drive is then on record with those details, and isn't
  shipped, delivered or closed. Offering a name that's on record changes nothing. Which offers are
  refused, and with what error, is otherwise only tested.
- **Older scans.** No change takes a specimen back to an older scan. Announcing one, or receiving a
  piece of one, is refused and changes no record. A specimen has all of its newest scan's pieces and
  no others, and their checksums and due date stay as they were announced. A newer scan is only
  refused if its pieces and those on record come to over a million. That an older piece never
  overwrites a newer one's file is only tested.
- **Rescans.** A rescan puts on record, to be kept, exactly those pieces that the scan before it had
  received with the same index, size and checksum. Announcing it again, or announcing another specimen,
  leaves that list as it is. In the archive, a SCAN removes no file, and saves only pieces with its own
  scan number. That just the listed pieces are then received is only tested, and so are that a repeat
  finishes the list, and that two scans' files never share a path.
- **Verification.** A piece starts out missing, and is received only once it has passed a check. A
  piece that's sent by PUT or READ passes only if its SHA-256 matched, its file was saved, and the
  check for the archive's folder then passed. **That a kept piece is hashed and saved too is only
  tested,** and so is that the bytes which are hashed are the ones sent and saved. A piece of the
  newest scan that has passed is never refused. That it passed under its own name and checksum is
  checked on every call.
- **Lost files.** Before it receives a scan's last piece, the server lists the scan's files. The scan
  becomes complete only if that list has each file at its announced size. Just the pieces whose files
  are absent or of another size go back to the wire, as `lost`. A received piece becomes missing only
  as `lost`, and only when its scan lacks exactly one piece. That the list is of the right scan is
  checked on every call. That it's true to the disk is only tested.
- **Reports.** A specimen's count of missing pieces is exact. Its newest scan has a report if all of
  its pieces have been received, and otherwise has none. No scan has two. A report is added in the
  change that receives the last piece, gets the next number, and is never altered. Its time, and so
  whether it says `on-time` or `late`, is only tested. So is that WATCH sends each one once.
- **Planning.** Given the pieces before it, no route would bring a piece sooner than the one that the
  planner chooses. That doesn't make it the best plan for all of them. Feeding it the right pieces
  and drives is only tested, and so is finishing a plan that was cut short.
- **Lateness.** The count of late pieces isn't 0 while a drive that's still expected would bring one
  of its missing pieces after the due date. The exact number is only tested, and so are the wire's
  part of it and PLAN's other two counts.
- **Forecasts.** A listed specimen is shown as late exactly when one of its missing pieces is expected
  after its due date, by drive or by wire. Which specimens are listed, and the rest of each line, are
  only tested.
- **Rescues.** At its own moment and rate, each change that a RESCUE makes leaves every on-time
  specimen on time, and any specimen whose pieces it moves is then on time. It moves all of a
  specimen's stranded pieces or none, and changes no other piece, and no drive or packing list. That
  it rescues every specimen that it can, in order, is only tested, and so are its three counts, and
  that a rescued piece then stays on the wire.
- **Roles.** No request is carried out unless the client has signed in, and its role has passed the
  check for that request. Which tokens and requests are accepted is only tested.

src/validity.stet says what's always true of the records. The rules on a change, in src/state.stet,
are all proved. They're also checked at every write, and nothing is saved if one is broken.

## What's only tested
Besides the gaps above, it's only tested that what's confirmed survives a crash. So are the two refusals
to start, that an absent archive is noticed and loses no piece, and the replies to a piece whose folder
has gone. The compiler does check that only starting up can make a folder along with those above it.

Random histories of the commands, in which files are also deleted, resized and garbled, are compared with a
plain model, on each reply and on NEXT, ROUTES, STATUS, DRIVES and LIST after each step. They run on
the logic alone, and through the whole server with crashes and power failures, where WATCH and the
archive's files are compared too. On the logic alone, so is FORECAST. Some of the histories are rushes,
with tight due dates and slow couriers, and for RESCUE the model tries each move to see what it does.
Others, only through the whole server, take the archive away, cut rescans short and repeat them.

Small plans with pieces of one size are compared with every other possible plan. Other histories cut
plans short, and check the next plan's routes and counts. Simulations try races, and faults in the
middle of a PUT, a READ, a rescan, a PLAN or a RESCUE, and other histories have clients act between a
rescue's batches. test/largest.stet runs the built server with a million pieces and 10,000 drives,
where a plan took about 10 seconds, and the server about 150 MB. It also loses all but one of a scan's
10,000 files, which took about a tenth of a second to find and record. With the longest names the
server takes about 550 MB.

test/largest_rescan.stet keeps 10,000 pieces, one of them of 1 GiB. That took 7 to 21 seconds, a
little less than uploading them from the same machine, and another client's STATUS never waited for
more than about 15 ms. Other scripts kill the built server during a rescan of 3,000 pieces, pipe a
WATCH of 2,500 reports, and read its log after a folder is deleted under two uploads.

test/largest_rescue.stet rescues a million pieces, and slow/rescue_times.stet, which the gate
doesn't run, checks that FORECAST and RESCUE are quicker than the PLAN that packs them. Where that
plan took 10 seconds, a forecast took about half a second, and rescuing all of them 7 or 8. A rescue
is saved in batches of about 128,000 pieces, and other clients' writes wait for each, though their
reads don't. That was about a second, and the rescue took about 200 MB more. With a million
specimens of the longest names and scattered due dates, it was 5 seconds and 400 MB, and 31 seconds
in all against the plan's 57. With a million specimens of short names and one due date, the rescue is
slower than the plan, at 13.1 seconds to 11.9, so that check can fail.
