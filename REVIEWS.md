# Reviews

## 2027-01-07, at 086fc46
**No bug found.** These were tried on the built server, over real sockets:
- 400,000 random registrations, removals, caps and estimates, with layers, holds, ties, copies, late
  datagrams and a stranger who has the token. Every reply matched a separate model, which hands out
  one bit or layer at a time.
- The edges of numbers, rates and datagram sizes, bytes that aren't UTF-8, names such as `none` and
  `held`, IPv6, a restart, and five real minutes of silence.
- 20,000 caps racing with estimates from another socket. Each answer kept the latest accepted cap.
- 256 streams of 8 layers, answered in under a millisecond. With the log going to a file, 500
  estimates that paused them all lost no line.
- Servers of 16, 24 and 64 MB that were filled, changed, sent bursts of estimates and emptied, with
  the log unread. No estimate or cap was refused or lost, and closed senders' room was used again.
- Every limit at once under `STET_MEMORY=3G`, with all 20,000 senders growing side by side. Nothing
  was refused. It used 1.3 GB, and 2.2 GB once every stream was swapped, as README.md says.

A large answer wasn't tried on a path that has to fragment it.

### For the owner to decide
NOTES.md gives each of these as deliberate, but each could hurt a call.
1. **A cap below `MIN` is refused, so the stream isn't capped at all.** After registering
   `camera 1 150000 2500000 1`, a cap of 100000 is a `bad_request`, and the camera gets all 2000000
   of the next estimate. The ticket says that a cap is answered `ok`. An app that doesn't check the
   reply wastes the most on its smallest thumbnails.
2. **A cap can block a change of speaker.** With that camera capped at 200000, registering
   `camera 5 300000 4000000 1` is a `bad_request`, so it keeps its old priority too. That also
   happens if the registration overtakes the `cap … none` sent just before it. The same datagram is
   accepted once the cap is lifted, but the app can't tell that from a malformed request.
3. **A higher `MIN` skips a hold.** A camera with `layers=150000,500000,1500000 hold=5` has been held
   once at 150000. Registered again with a `MIN` of 500000 and `layers=500000,1500000 hold=5`, it gets
   `500000 running` from the next estimate of 600000. Rule 11 doesn't mention that exception.
4. **A plain stream ignores its hold when its cap is lifted.** With `hold=5`, a camera went from
   200000 to 2500000 in one answer. That follows the earlier ticket's meaning of a rise, but this one
   says that a rise after a cap is lifted "waits for the stream's hold like any other".

These were also seen, and the owner has already accepted them: a stream that's held paused can leave
a whole estimate unused, and 5,000 copies of one `open` lock out their address until they expire.
