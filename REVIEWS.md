# Reviews

## 2027-01-07, at 086fc46
**No bug found.** These were tried on the built server, over real sockets:
- 400,000 random registrations, removals, caps and estimates, with layers, holds, ties, copies, late
  datagrams and a stranger who has the token. Every reply matched a separate model, which hands out
  one bit or layer at a time.
- The edges of numbers, rates and datagram sizes, bytes that aren't UTF-8, names such as `none` and
  `held`, IPv6, a restart, and five real minutes of silence.
- 20,000 caps racing with estimates from another socket. Each answer kept the latest accepted cap.
- 256 streams of 8 layers, answered in under a millisecond. With the log going to a file, 500
  estimates that paused them all lost no line.
- Servers of 16, 24 and 64 MB that were filled, changed, sent bursts of estimates and emptied, with
  the log unread. No estimate or cap was refused or lost, and closed senders' room was used again.
- Every limit at once under `STET_MEMORY=3G`, with all 20,000 senders growing side by side. Nothing
  was refused. It used 1.3 GB, and 2.2 GB once every stream was swapped, as README.md says.

A large answer wasn't tried on a path that has to fragment it.

### For the owner to decide
NOTES.md gives each of these as deliberate, but each could hurt a call.
1. **A cap below `MIN` is refused, so the stream isn't capped at all.** After registering
   `camera 1 150000 2500000 1`, a cap of 100000 is a `bad_request`, and the camera gets all 2000000
   of the next estimate. The ticket says that a cap is answered `ok`. An app that doesn't check the
   reply wastes the most on its smallest thumbnails.
2. **A cap can block a change of speaker.** With that camera capped at 200000, registering
   `camera 5 300000 4000000 1` is a `bad_request`, so it keeps its old priority too. That also
   happens if the registration overtakes the `cap … none` sent just before it. The same datagram is
   accepted once the cap is lifted, but the app can't tell that from a malformed request.
3. **A higher `MIN` skips a hold.** A camera with `layers=150000,500000,1500000 hold=5` has been held
   once at 150000. Registered again with a `MIN` of 500000 and `layers=500000,1500000 hold=5`, it gets
   `500000 running` from the next estimate of 600000. Rule 11 doesn't mention that exception.
4. **A plain stream ignores its hold when its cap is lifted.** With `hold=5`, a camera went from
   200000 to 2500000 in one answer. That follows the earlier ticket's meaning of a rise, but this one
   says that a rise after a cap is lifted "waits for the stream's hold like any other".

These were also seen, and the owner has already accepted them: a stream that's held paused can leave
a whole estimate unused, and 5,000 copies of one `open` lock out their address until they expire.

## 2027-01-07, a second review, at 0ddee0e
**One bug found.** It's minor unless the server has a small memory limit.

### 1. After a crowd has left, an empty server can refuse every `open` until it's restarted
**Input.** Run `STET_MEMORY=16M tmp/main --listen 0.0.0.0:9000`. Send `open 0` once from each of
many addresses (127.1.0.1 and upward will do), until one is refused. 18,433 are accepted. Send each
its `close`, so that every token gets `unknown_sender`. Then send `open 1` from any address.

**The right answer** is `ok open 1 TOKEN`. README.md gives `out_of_memory` for a server that has no
room for the `open`, and this one has no sender and no stream. It has to serve again once its
callers have gone.

**What it did.** It answered `error open 1 out_of_memory`, and went on doing so for the 7 minutes
that I tried, with nothing in the log. That happened in every run, and with `[::]` too.

With other settings it still accepts an `open`, but much of its room doesn't come back. This is how
many streams it takes, with 8 layers and 64-character names, after 20,000 senders with no streams
have opened and closed:

| `STET_MEMORY` | The crowd's addresses | A fresh server | After the crowd has closed |
|-|-|-|-|
| 16M | 4 | 34,720 | about 3,600 |
| 20M | 20,000 | 46,534 | 395 |
| 32M | 20,000 | 82,079 | 35,742 |
| 64M, listening on one address | 20,000 | 178,373 | 141,452 |

If the 18,433 senders above expire instead of closing, there's room for 233 such streams. The loss
looks to be at most about 10 MB, so a server with 3G wouldn't notice.

### What else was tried
These are places where the first review didn't look. All were tried on the built server, and were
right:
- Listening on every address, with requests to several of them, IPv4 callers on an IPv6 socket, and
  a second server on the same port, which is refused.
- Callers that vanish before their reply, empty and 65 KB datagrams, and stopping and resuming the
  process. 30,000 registrations and estimates, sent 100 at a time, were answered in order.
- The log of 20,000 random estimates, through a pipe: all 94,976 lines agreed with the answers. A
  log on a full disk or a closed pipe cost no reply.
- 20,000 calls of three streams. One client had 22,000 estimates a second answered, and each was
  logged.
- Full servers of 16 and 64 MB whose streams lost layers or were removed in turn, that were refilled
  with senders of other sizes, or that opened more senders when nearly full. No estimate was lost or
  wrong.
- 19,904 senders expiring on a full 16 MB server, beside a live call whose slowest answer took 7 ms.
- README.md's examples, run in bash as they're written.

A path that has to fragment a large answer still hasn't been tried. The four cases above are still
for the owner to decide.
