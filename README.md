# Priority Bandwidth Splitter

A conferencing app sends audio, camera video and a shared screen over one path whose capacity keeps
changing. This UDP service tells it how much each of those streams may send. The app registers its
streams, sends each new estimate of the path's capacity, and gets back a rate for every stream.

Every stream gets its minimum first. The rest goes to the highest priority until that can use no
more, then to the next, and by weight within a priority. If the minimums don't fit, the lowest
priorities are paused, so an app that wants its audio kept gives it the highest. A video stream can
list the layers that its encoder makes, and can be held steady on a wavering path. Any stream can be
capped while it needs less.

## Running it

Build the server and start it:

    stet build
    tmp/main --listen 127.0.0.1:9000

Then make a call from bash, in another terminal:

    exec 3<>/dev/udp/127.0.0.1/9000
    ask() { printf %s "$*" >&3; dd bs=65535 count=1 status=none <&3; }
    token=$(ask open 1 | cut -d' ' -f4)
    ask register 1 $token audio 2 32000 64000 1
    ask register 2 $token camera 1 150000 2500000 1
    ask register 3 $token screen 1 300000 4000000 3
    ask estimate 1 $token 2064000
    ask estimate 2 $token 400000

Each registration is answered with `ok`, and the two estimates with:

    ok estimate 1 2064000
    audio 64000 running
    camera 500000 running
    screen 1500000 running
    ok estimate 2 400000
    audio 64000 running
    camera 336000 running
    screen 0 paused

The server logs each division and each paused stream to standard error. It keeps everything in
memory, and its traffic isn't encrypted, so run it on a network that you trust. There's no limit on
pace either: **one caller who floods it, or opens all of its senders, can crowd out the rest.**

## The protocol

A request is one datagram of words, and so is its reply. `N` is a number that the app chooses.

| Request | Reply |
|-|-|
| `open N` | `ok open N TOKEN`. The token works from any port of the same IP address |
| `register N TOKEN NAME PRIORITY MIN MAX WEIGHT [layers=R,R,...] [hold=H]` | `ok register N`. It replaces any stream of that name |
| `remove N TOKEN NAME` | `ok remove N`, whether or not the stream was there |
| `cap N TOKEN NAME RATE` | `ok cap N`. It replaces any cap that the stream has |
| `cap N TOKEN NAME none` | `ok cap N`. It lifts the stream's cap, if it has one |
| `estimate N TOKEN RATE` | `ok estimate N RATE`, then a line for each stream: `NAME RATE running` or `NAME 0 paused`, followed by `held` if it is |
| `close N TOKEN` | `ok close N`, whether or not the sender was open |

Rates are whole bits per second, up to 10^12. A priority is 0 to 255, and **a larger one is more
important**. A weight is 1 to 1000. A name is 1 to 64 ASCII letters, digits, `-`, `_` and `.`.

If no reply comes, send the same datagram again. Count `N` upward for a sender's changes, which are
its registrations, removals and caps, and separately for its estimates. A copy of the latest one
gets the same reply, even if the streams have changed since.

Registering a name again replaces all that its last registration said, including any layers and
hold. The stream keeps its place, its cap, its last rate and its run of held answers. Removing it
forgets them.

A refusal is `error VERB N REASON`, and changes nothing:

| Reason | Meaning |
|-|-|
| `bad_request` | A word is missing, extra or out of range, `MIN` is above `MAX`, or the layers don't rise from `MIN` to `MAX`. The same words will never be accepted |
| `stale` | This `N` or a later one has been used. If the request is still wanted, send it with a new `N` |
| `unknown_sender` | The sender was closed, or had no request accepted for 5 minutes, or the server restarted. Open and register again |
| `unknown_stream` | A `cap` names a stream that the sender doesn't have |
| `cap_below_min` | A `cap` or a registration would leave the stream's cap below its `MIN`. See [Caps](#caps) for what to do |
| `too_many_streams` | A sender can have 256 streams |
| `too_many_senders` | There can be 20,000 senders, and 5,000 at one IP address |
| `out_of_memory` | The server has no room for this `open`, for a stream with a new name, or for more layers than a stream has. See [Memory](#memory) |

### Layers and holds

A registration may end with either of these words or both, in either order.

**`layers=R,R,...`** gives the only rates that the stream can use: 1 to 8 of them, strictly rising,
from `MIN` to `MAX`. Within a priority, what's left after the minimums goes in steps, of one bit for
a plain stream and one layer for a layered one. The step that leaves its stream with the least for
its weight goes first. If a step doesn't fit, that stream stays where it is, and the bandwidth goes
to the others, to a lower priority, or unused.

**`hold=H`** makes the stream wait for `H` answers before it rises. `H` is 0 to 1000, and 0 if it's
left out. To rise is to resume after a pause, or to step to a layer above the last answer's rate.
When a rise fits, the stream is held instead, unless each of its last `H` answers held it, and then
it rises as far as it can. A held stream stays paused or at its layer, and others may use the
bandwidth, so a later stream of its priority may run in its place. Nothing runs below one that's
held paused, even if the estimate covers every minimum.

A fall, a pause, a running plain stream's rate and a stream's first answer never wait, and a copy of
an estimate doesn't count. A running stream that's registered again with a higher `MIN` gets that
without waiting too, and only the layers above it are held.

This example uses `ask` from [Running it](#running-it). Each comment gives the camera's line.

    token=$(ask open 1 | cut -d' ' -f4)
    ask register 1 $token camera 1 150000 1500000 1 layers=150000,500000,1500000 hold=1
    ask estimate 1 $token 200000   # camera 150000 running       It's the highest layer that fits.
    ask estimate 2 $token 600000   # camera 150000 running held  The next one fits, but has to wait.
    ask estimate 3 $token 2000000  # camera 1500000 running      It rises as far as it can.
    ask estimate 4 $token 100000   # camera 0 paused             A pause doesn't wait.
    ask estimate 5 $token 600000   # camera 0 paused held        Resuming does.
    ask estimate 6 $token 600000   # camera 500000 running       It has waited.

### Caps

From the next new estimate on, a capped stream is divided as if its maximum were the lower of `MAX`
and its cap, and the bandwidth goes to the others. It keeps its place, its last rate and its run of
held answers. A layered stream doesn't step to a layer above its cap, and isn't held for one. A fall
to a cap doesn't wait. When a cap is raised or lifted, a running plain stream rises at once, and a
step to a higher layer waits for the stream's hold like any other.

This example also uses `ask` from [Running it](#running-it), and opens a sender of its own.

    token=$(ask open 1 | cut -d' ' -f4)
    ask register 1 $token camera 1 150000 1500000 1 layers=150000,500000,1500000 hold=1
    ask cap 2 $token camera 499999
    ask estimate 1 $token 2000000  # camera 150000 running       The next layer is above the cap.
    ask cap 3 $token camera none
    ask estimate 2 $token 2000000  # camera 150000 running held  The cap is gone, but not the hold.
    ask estimate 3 $token 2000000  # camera 1500000 running      It has waited.

**A cap can't be below the stream's `MIN`.** A `cap` or a registration that would make it so is
refused with `cap_below_min`, and the stream keeps its old terms and its old cap.
- If it was a `cap`, cap the stream at its `MIN` instead, or first register it with a lower `MIN`.
- If it was a registration, raise or lift the cap, and then register again with a later `N` than
  that `cap`'s. Or keep the cap, and register with a `MIN` that's within it.

## Memory

The server's memory limit is `STET_MEMORY`, or else the container's or the machine's. Its senders
may take up to 3.7 MB short of 70% of that. It then refuses an `open`, a new name or more layers,
but nothing else, so an estimate gets the same answer however full the server is. src/memory.stet
explains how it counts.

With as many senders and streams as the limits allow, it uses 0.8 GB, or 1.1 GB if every stream has
8 layers. If every sender has also swapped all of its streams since its last estimate, those become
1.5 GB and 1.9 GB. `STET_MEMORY=3G` is enough for that. Caps add nothing.

Within 15 seconds of a sender being closed, by `close` or by silence, its room is there for others.
The server then takes at least 90% as many streams as a fresh one that has only the remaining
senders. But answering estimates comes first, so a very small server may take fewer new senders
while a crowd's last few stay. **For thousands of senders, give it at least `STET_MEMORY=24M`.**

## What's proved

- **Rates.** An answer lists each of the sender's streams once, and its rates add up to no more than
  the estimate. A running stream gets at least its minimum, at most its maximum, and exactly one of
  its layers if it has any. No new answer gives a stream more than its cap.
- **Pauses.** A stream is only paused if it's held, if one of a higher priority is paused, or if its
  minimum doesn't fit beside those of the running streams. Nothing runs below a paused stream. If
  the estimate covers every minimum, nothing is paused but a held stream and those below it.
- **Sharing.** What's left after the minimums goes by priority and then by weight, in the steps that
  are described above, rounded as NOTES.md says. Nothing is left over that a running stream could
  use, unless that stream is held.
- **Holds.** A stream with a hold of `H` only rises after `H` answers in a row have held it, and
  isn't held for longer. This leaves out the rise to a higher `MIN`, which doesn't wait.
- **Changes.** A registration, removal or cap changes just the stream that it names, as this page
  says. A late or repeated request changes no stream, and a copy of the latest gets the same reply
  while its sender is open.
- **Refusals.** A refused request changes nothing, and the reason that it's given is true. An open
  sender's valid, new estimate is never refused, and no `cap` is refused for lack of memory.
- **Senders.** A request only reaches the sender that has both its token and its address, and leaves
  the others as they were. Apart from whether memory is short, its reply doesn't depend on their
  streams. The limits on senders and streams are kept, and a check for silent senders closes exactly
  those that have been silent for too long.
- **Text.** A request is read just as it was written, is carried out once, and has one reply sent to
  where it came from. An app that splits an answer into lines and words finds just what was divided.
  No request can make the parsing or the division overflow, or read out of range.

The proofs are about one request at a time, and only about requests that finish. A few assumptions,
such as that a sender is still open at the end of its request, are checked on every call and not
proved. A request that broke one would get no reply.

They believe a datagram's source address, and don't hide how busy the server is. They also allow two
inexact reasons: a damaged token may get `unknown_sender` in place of `bad_request`, and an `open`
whose 16 random bytes matched a token in use would get `too_many_senders`.

## What's only tested

The tests compare the replies to generated requests with those of a slow, plain model, and run the
server on both simulated and real sockets. Only they check these things:
- Requests that race are answered as if they came one at a time.
- The limits, and the characters of a name, are the ones on this page.
- An answer's lines are in the right order, which decides ties and pauses within a priority.
- A stream that's waiting to resume is held just when its minimum fits at its turn.
- A datagram's bytes are passed on from the socket, a long one is dropped, and the reply to `open`
  has the right text.
- The server notices when memory is short, refuses an `open`, and still has the memory to answer.
- The check for silent senders runs, and a crowd's room comes back once it has left.
- The log's text is right, and a log that isn't read doesn't hold up answers.

## Running the checks

    stet prove --thorough
    stet test --thorough --scripts
    stet build && PROGRAM=tmp/main stet run slow/crowds.stet  # This takes about six minutes.

The scripts need Linux, and listen on loopback alone. So **listening on every address isn't tested
on real sockets unless you ask for it.** To ask, set `WILDCARD_HOST`, which opens ports to your
whole network while the scripts run. `stet test` doesn't pass that on, so run them like this:

    stet build
    for script in test/closed_crowds.stet test/drawn_crowds.stet slow/crowds.stet; do
      WILDCARD_HOST=0.0.0.0 PROGRAM=tmp/main stet run $script
    done
