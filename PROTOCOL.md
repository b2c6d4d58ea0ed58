# The protocol
This page is for someone who writes a client. It lists the requests, the errors and the limits, and
then says how the server plans, forecasts, completes scans and handles rescans.
[README.md](README.md) explains the terms, and [NOTES.md](NOTES.md) has the finer rules.

## Requests
A request is a line of words. The reply is `OK …` or `ERR word`, and a listing is `OK n` followed by
n lines. PIECE stands for three words: the specimen, the scan's number and the piece's index, from
0. Sizes are in bytes, and times are in RFC 3339.

| Request | From | What it does |
|-|-|-|
| `HELLO token` | either | Signs in. It has to come first. |
| `SCAN specimen number due count` | museum | Announces a scan. `count` lines of `size sha256-in-hex` follow, one for each piece. A higher number is a rescan, which keeps the unchanged pieces. |
| `DRIVE name capacity seconds` | museum | Offers a drive for one trip, with its courier's time. A repeat gets `ERR stage` once the drive is shipped, delivered or closed. |
| `PLAN bytes-per-second` | museum | Fills the spare drives. Replies `OK by-drive by-wire late`. The first two count the pieces that were on the wire, and `late` counts every missing piece that's expected after its due date. |
| `FORECAST bytes-per-second n [specimen]` | either | Lists n incomplete specimens, after that one, as `specimen scan on-time\|late due seconds bytes` and then `wire` or `drive name`. |
| `RESCUE bytes-per-second` | museum | Moves stranded pieces to the wire. Replies `OK specimens pieces late`: the specimens rescued, the pieces moved, and all the specimens that are still late. |
| `PUT PIECE` | museum | Uploads a piece. |
| `SHIP drive` | museum | Says that the courier has it. |
| `ARRIVE drive` | desk | Says that it was delivered. |
| `READ drive PIECE` | desk | Sends a piece that was read from it. A corrupt one goes to the wire. |
| `UNREADABLE drive PIECE` | desk | Gives a piece up to the wire. |
| `CLOSE drive` | either | Says that it's finished, lost or withdrawn. |
| `NEXT n` | either | Lists the next n pieces to upload, as `PIECE size wire reason`. The reason is `planned`, `rescanned`, `unreadable`, `lost`, `rescued`, `overdue` or `unread` (its drive was closed). |
| `ROUTES specimen` | either | Lists all of its pieces, as `PIECE size` and then `wire reason`, `drive name` or `received`. |
| `STATUS specimen` | either | Replies `OK complete\|incomplete scan missing pieces due`. |
| `LIST drive n [PIECE]` | either | Lists n lines of its packing list, after PIECE, as `PIECE size missing\|received\|stale`. |
| `DRIVES` | either | Lists `name stage load capacity`, with `expected\|overdue deadline` unless it's spare or closed. |
| `WATCH after` | either | Sends `COMPLETE number specimen scan on-time\|late time` for each report after that number, and then as they happen. It takes over the connection. A client that closes its sending side gets at least the reports so far, and then the connection closes. |

## Sending a piece
PUT and READ answer `SEND size` if the piece is wanted. **Wait for that, and then send exactly that
many bytes,** since any that weren't asked for are read as requests. The final reply is
`OK received`, `OK complete` if it completes its scan, `OK duplicate`, `ERR stale` for an older
scan, or `ERR corrupt`. An older or complete scan's folder may be deleted or moved while one of its
pieces is still being sent, and a good copy then gets `ERR stale` or `OK duplicate` as usual.

## Errors
| Word | What it means |
|-|-|
| `syntax` | It isn't a request, or an argument is malformed or out of range. |
| `denied` | The token is wrong, or the request isn't for this client's role. |
| `busy` | There are too many connections, or too many wrong tokens from this address. |
| `down` | The server couldn't save, or couldn't look in the archive. |
| `stale` | The specimen has a newer scan. |
| `conflict` | That was already announced, with different details. |
| `unknown` | There's no such specimen, scan, piece, drive or report. |
| `full` | There would be too many pieces or drives. |
| `stage` | The drive isn't at the right stage of its trip for that. |
| `corrupt` | The bytes don't match the piece's checksum. |

The connection is closed after `syntax`, `denied`, `busy` and `down`. After `down` or a lost reply,
it's safe to send the request again.

## Limits
- A piece has up to 1 GiB, a scan has up to 10,000 pieces, and the newest scans have up to a million
  between them.
- There can be 10,000 drives. Each holds up to 1 PiB, and its courier takes up to 366 days.
- A rate is up to 100 GB a second, and a request can ask for up to 10,000 lines of a listing.
- A name is up to 64 of `a-z 0-9 - _ .`, and can't start with a dot.

With a million pieces, the server needs about 150 MB of memory, or 550 MB with the longest names,
and a RESCUE needs up to 400 MB more. Packing lists are never freed, even once their drives are
closed, and take about 20 MB for each million lines.

Give large requests time. A PLAN or a RESCUE of a million pieces takes from about ten seconds to a
minute. Other clients' writes can wait a few seconds for a RESCUE, though their reads don't.

## How it plans
The museum cuts each scan into pieces, and they all start out on the wire. PLAN goes through the
wire's pieces by due date, and gives each the route that would bring it first: the wire, behind what
it already has, or a spare drive with room. So offer all the drives that you have, and then plan.

A drive goes from `spare` through `packing`, `packed`, `shipped` and `delivered` to `closed`. Its
missing pieces go to the wire if it's closed, and for as long as it's overdue. A later PLAN may put
them on another drive. The wire takes the earliest due date first, and among equals, the pieces that
were redirected, rescued or rescanned.

Once the routes are chosen, PLAN counts the missing pieces that will be late. One on the wire is
expected when the wire has carried it and all that's ahead of it, rounded up to a whole number of
seconds from now. One on a drive is expected the courier's time from now if the drive hasn't been
shipped, at its deadline if it has, and now if it has been delivered. Exactly at the due date is on
time.

## Late specimens
FORECAST and RESCUE expect each piece just as PLAN's count does. A specimen is expected when its
last missing piece is, and is late if that's after its due date. **Both commands trust the rate that
they're given, and allow no margin.** They suppose that the museum uploads NEXT's list in order, at
that rate, from that moment on. So if the wire may be slower, or may pause, give a lower rate.

FORECAST lists the incomplete specimens by due date and then by name. Each line has the seconds
until the specimen is expected, rounded up, the size of its missing pieces, and the route that
brings the last of them. In a tie that's the wire, or else the first drive by name. The wire's time
is rounded up to a whole second before it's compared, with the due date or with a drive's time. So a
piece that's due in less than a second is late by wire at any rate.

A piece is *stranded* if its route is a drive, and it's expected after its due date. RESCUE goes
through the specimens in the same order, and moves all of one's stranded pieces to the wire if the
whole specimen is then on time, and no specimen that was on time becomes late. Otherwise it moves
none of them. A specimen that's late anyway may be delayed further.

A rescued piece stays on its drive's packing list, so the desk can still read it, and the first good
copy is received. Whatever becomes of that drive, the piece stays on the wire as `rescued`, until a
later PLAN puts it on a drive. That can make its specimen late again, which PLAN's count then shows.

**A mistaken ARRIVE can hide lateness for a day.** A delivered drive's pieces are expected now, so
FORECAST shows them on time and RESCUE leaves them, until the drive is overdue. ARRIVE can't be
taken back, but CLOSE sends that drive's missing pieces to the wire.

**Deadlines and reports trust the clock.** A deadline that was set, or a report that was made, while
the server's clock was wrong stays as it is once the clock is put right.

## When a scan is complete
When a scan's last missing piece is received, the server looks for each of its files in the archive.
Any that's absent, or isn't the size that was announced, makes its piece missing again, on the wire
as `lost`. The reply is then `OK received`, there's no report, and the check is made again when the
last of them comes back.

The bytes aren't read again, so **damage that keeps a file's size isn't noticed.** And that's the
only check: **once a scan is reported complete, the server never checks its files again.** They
may be moved away, and the scan stays complete, so only a rescan lets them be sent again.

## Rescans
A rescan *keeps* each piece that the scan it replaces had received with the same index, size and
checksum. No earlier scan is compared. A kept piece is received without a PUT or a READ, and every
other piece goes on the wire as `rescanned`. If all of them are kept, the scan is complete at once,
and is reported as on time or late by its own due date.

The server copies each one's file to the new scan's folder, and checks the bytes against the
checksum as it does. So the archive needs room for both scans, and **the older folder has to stay
until the SCAN is answered `OK`.** After that it may be deleted. A piece whose older file is gone,
damaged or unreadable isn't kept, and the last of those is logged.

Other clients are served during the copying, and see the pieces that are yet to be kept as missing.
So wait for the `OK` before you upload or plan.

If a rescan is cut short, by a crash, a shutdown or `ERR down`, repeat the SCAN. By its `OK`, it has
kept each piece that's still missing and that the first would have kept, with the same checks.
Repeating a finished one changes nothing. **Repeat it before you announce a newer scan,** which is
only compared with the unfinished one, and so keeps only what that had received.
