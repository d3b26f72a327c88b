# Priority Bandwidth Splitter

A UDP service that divides each congestion estimate among a sender's media streams. Every stream
gets its minimum first. The rest goes to the highest priority up to its maximums, then to the next,
and by weight within a priority. If the minimums don't fit, the lowest priorities are paused. A
video stream can list the layers that its encoder makes, and can be held steady on a wavering path.
Any stream can be capped while it needs less.

## Running it

    stet build
    tmp/main --listen 127.0.0.1:9000

Then, in bash:

    exec 3<>/dev/udp/127.0.0.1/9000
    ask() { printf %s "$*" >&3; dd bs=65535 count=1 status=none <&3; }
    token=$(ask open 1 | cut -d' ' -f4)
    ask register 1 $token audio 2 32000 64000 1
    ask register 2 $token camera 1 150000 2500000 1
    ask register 3 $token screen 1 300000 4000000 3
    ask estimate 1 $token 2064000
    ask estimate 2 $token 400000

The two estimates are answered with:

    ok estimate 1 2064000
    audio 64000 running
    camera 500000 running
    screen 1500000 running
    ok estimate 2 400000
    audio 64000 running
    camera 336000 running
    screen 0 paused

The server logs each division and each paused stream to standard error. It keeps everything in
memory, and its traffic isn't encrypted, so run it on a network that you trust. There's no limit on
pace either: **one caller who floods it, or opens all of its senders, can crowd out the rest.**

## The protocol

A request is one datagram of words, and so is its reply. `N` is a number that the app chooses.

| Request | Reply |
|-|-|
| `open N` | `ok open N TOKEN`. The token works from any port of the same IP address |
| `register N TOKEN NAME PRIORITY MIN MAX WEIGHT [layers=R,R,...] [hold=H]` | `ok register N`. It replaces any stream of that name |
| `remove N TOKEN NAME` | `ok remove N`, whether or not the stream was there |
| `cap N TOKEN NAME RATE` | `ok cap N`. It replaces any cap that the stream has |
| `cap N TOKEN NAME none` | `ok cap N`. It lifts the stream's cap, if it has one |
| `estimate N TOKEN RATE` | `ok estimate N RATE`, then a line for each stream: `NAME RATE running` or `NAME 0 paused`, followed by `held` if it is |
| `close N TOKEN` | `ok close N`, whether or not the sender was open |

Rates are whole bits per second, up to 10^12. A priority is 0 to 255, and **a larger one is more
important**. A weight is 1 to 1000. A name is 1 to 64 ASCII letters, digits, `-`, `_` and `.`.

If no reply comes, send the same datagram again. Count `N` upward for a sender's changes, which are
its registrations, removals and caps, and separately for its estimates. A copy of the latest one
gets the same reply.

A refusal is `error VERB N REASON`, and changes nothing:

| Reason | Meaning |
|-|-|
| `bad_request` | A word is missing, extra or out of range, `MIN` is above `MAX`, or the layers don't rise from `MIN` to `MAX`. The same words will never be accepted |
| `stale` | This `N` or a later one has been used. If the request is still wanted, send it with a new `N` |
| `unknown_sender` | The sender was closed or silent for 5 minutes, or the server restarted. Open and register again |
| `unknown_stream` | A `cap` names a stream that the sender doesn't have |
| `cap_below_min` | A `cap` or a registration would leave the stream's cap below its `MIN`. See [Caps](#caps) for what to do |
| `too_many_streams` | A sender can have 256 streams |
| `too_many_senders` | There can be 20,000 senders, and 5,000 at one IP address |
| `out_of_memory` | The server has no room for this `open`, for a stream with a new name, or for more layers than a stream has |

No other request is refused for lack of memory, so an estimate gets the same answer however full the
server is. Its memory limit is `STET_MEMORY`, or else the container's or the machine's, and its
senders may take up to 3.7 MB short of 70% of that. With every limit above reached it uses 0.8 GB,
or 1.1 GB if every stream has 8 layers. If every sender has also swapped all of its streams since
its last estimate, those become 1.5 GB and 1.9 GB. `STET_MEMORY=3G` is enough for that. Caps add
nothing.

Within 15 seconds of a sender being closed, by `close` or by silence, its room is there for others.
The server then takes at least 90% as many streams as a fresh one that has only the remaining
senders. NOTES.md has the one exception, for thousands of new senders on a very small server.

### Layers and holds

A registration may end with either of these words or both, in either order. Registering a name again
replaces both.

**`layers=R,R,...`** gives the only rates that the stream can use: 1 to 8 of them, strictly rising,
from `MIN` to `MAX`. Within a priority, what's left after the minimums goes in steps, of one bit for
a plain stream and one layer for a layered one. The step that leaves its stream with the least for
its weight goes first. If a step doesn't fit, that stream stays where it is, and the room goes to
the others, to a lower priority, or unused.

**`hold=H`** makes the stream wait for `H` answers before it rises. `H` is 0 to 1000, and 0 if it's
left out. To rise is to resume after a pause, or to step to a layer above the last answer's rate.
When a rise fits, the stream is held instead, unless each of its last `H` answers held it, and then
it rises as far as it can. A held stream stays paused or at its layer, and others may use the room.
Nothing runs below one that's held paused, even if the estimate covers every minimum. A fall, a
pause, a running plain stream's rate and a stream's first answer never wait, and a copy of an
estimate doesn't count. A running stream that's registered again with a higher `MIN` gets that
without waiting too, and only the layers above it are held.

    token=$(ask open 1 | cut -d' ' -f4)
    ask register 1 $token camera 1 150000 1500000 1 layers=150000,500000,1500000 hold=1

| Request | The camera's line | Why |
|-|-|-|
| `ask estimate 1 $token 200000` | `camera 150000 running` | It's the highest layer that fits |
| `ask estimate 2 $token 600000` | `camera 150000 running held` | The next layer fits, but has to wait |
| `ask estimate 3 $token 2000000` | `camera 1500000 running` | It has waited, so it rises as far as it can |
| `ask estimate 4 $token 100000` | `camera 0 paused` | A pause doesn't wait |
| `ask estimate 5 $token 600000` | `camera 0 paused held` | Resuming does |
| `ask estimate 6 $token 600000` | `camera 500000 running` | It has waited |

### Caps

From the next new estimate on, a capped stream is divided as if its maximum were the lower of `MAX`
and its cap, and the room goes to the others. A layered stream doesn't step to a layer above its
cap, and isn't held for one. A fall to a cap doesn't wait. When a cap is raised or lifted, a step to
a higher layer waits for the stream's hold like any other.

A stream keeps its place, its last rate and its run of held answers when it's capped. Registering
its name again keeps the cap, and removing it forgets the cap.

**A cap can't be below the stream's `MIN`.** A `cap` or a registration that would make it so is
refused with `cap_below_min`, and the stream keeps its old terms and its old cap.
- If it was a `cap`, cap the stream at its `MIN` instead, or first register it with a lower `MIN`.
- If it was a registration, raise or lift the cap, and then register again with a later `N` than
  that `cap`'s. Or keep the cap, and register with a `MIN` that's within it.

| Request | The camera's line in the next answer to 2000000 |
|-|-|
| `ask cap 2 $token camera 499999` | `camera 150000 running` |
| `ask cap 3 $token camera none` | `camera 150000 running held`, and then `camera 1500000 running` |

## What's proved

For every division:
- The rates add up to no more than the estimate. If any is left over, no running stream could use
  it: each is at its maximum, is held, or needs more for its next layer.
- Each running stream gets at least its minimum and at most its maximum, and a layered one gets
  exactly one of its layers.
- If the estimate covers every minimum, nothing is paused but a held stream and those below it. A
  stream is only paused if it's held, if one of a higher priority is paused, or if its minimum
  doesn't fit beside those of the running streams. No stream runs or is held while one of a higher
  priority is paused.
- While a running plain stream is below its maximum, no lower priority gets more than its minimums.
  Another stream of its own priority only gets more for its weight if that's its minimum, give or
  take 1 bit per second in each rate.
- Within a priority, steps take turns. The one that leaves its stream with the least for its weight
  goes first, rounded as NOTES.md says, and a tie goes to the stream that's listed first.
- A running stream only stops short of its next layer if that didn't fit at its turn, or if it did
  and the stream is held.
- A stream with a hold of `H` only rises after `H` answers in a row have held it, and an answer only
  holds it if that makes at most `H` in a row. So a first answer, or a hold of 0, never holds one.
  This leaves out a running stream that's registered again with a higher `MIN`, which gets that
  without waiting, even if it's a higher layer.

For caps:
- While a stream has a cap, no new answer gives it more than that.
- A capped stream keeps the rules above, with its cap as its maximum if that's lower, and without
  any layers above it. A stream with no cap is divided on just the terms that were last registered.
- Setting or lifting a cap changes nothing else about any stream, and an estimate changes no cap.
- A new, well-formed `cap` from an open sender is only refused if the stream isn't there or the cap
  is below its minimum, and so never for lack of memory.

For every request:
- It's read just as it was written. Words that fit a row of the protocol's table are read as that
  request, and no other words are.
- It's carried out once, for the address that it came from, and its one reply is addressed there.
- It only reaches the sender that has both its token and its address. Apart from whether memory is
  short, nothing that it learns from the table of senders depends on another sender's streams. A
  token is 16 random bytes.
- An open sender's new estimate is never refused, even if memory is short, and is divided among the
  streams that it has, each exactly once. That division is passed to the log once, and each stream
  remembers what it got.
- A registration or a removal that's accepted changes just the stream that it names. A name that's
  registered again keeps its cap, its last rate and its run of held answers, and a new one has none
  of them.
- A change or an estimate whose number isn't above the last of its kind changes no stream. A copy of
  the last gets the same reply while its sender is open. Any other is refused.
- A refusal changes nothing. An accepted change or estimate ends a sender's silence, and a refused
  one doesn't.
- It's only refused for a reason that's true. For `out_of_memory`, that means that memory was short,
  and that it was an `open`, registered a name that its sender didn't have, or gave a stream more
  layers than it had. A random token that's already in use would count as `too_many_senders`.
- It's a `bad_request` just when its own words fit no row of the protocol's table, whatever streams
  and caps its sender has.
- An app that splits an answer into lines and words finds each stream's name, rate and state, and
  whether it's held, as they were divided. Those rates add up to no more than the estimate.

For the table of senders:
- It keeps both limits on senders, and only turns a new token away if one of them has been reached.
- A new sender has no streams. A sender is found just as it was last saved, and a closed one isn't.
- Opening, changing or closing one sender leaves the others as they were, and so does giving back
  the room of closed ones.
- It counts only the blocks of memory that its open senders were given, and counts no memory as in
  use once they've all gone.
- A sweep closes exactly the senders that have been silent for too long by the server's clock.

No request can make the parsing or the division overflow, or read out of range.

### Where the proofs stop

- They're about one request, or one change to the table. That nothing comes between finding a sender
  and saving it rests on an `atomic` block.
- They're about requests that finish, and one that crashed would get no reply. Five things that
  would crash it are checked on every call, and not proved: that a sender is still open when it's
  saved, that its size fits in its count of blocks, that it can be unpacked at all, that a stream is
  still there when it's changed, and that each stream's line is found when an answer is stored.
- They take each limit, and the characters of a name, from the code. Tests compare those with the
  numbers on this page.
- They read a datagram after any bytes that aren't UTF-8 have been replaced, and take any word of 32
  bytes as a token. So a damaged token may be treated as unknown, and not as a `bad_request`.
- They believe a datagram's source address. They don't hide how busy the server is, which shows in
  `too_many_senders`, `out_of_memory` and how long a reply takes.

## What's only tested

src/model.tests compares the replies to generated requests with those of a slow, plain model. It and
the other tests cover:
- That requests which race are answered as if they came one at a time.
- The order of an answer's lines, and so which of two streams of one priority is paused or wins a
  tie.
- That a stream which is waiting to resume is held just when its minimum fits at its turn.
- That a datagram's bytes are passed on from the socket, that a long one is dropped, and the text of
  the reply to `open`.
- Noticing that memory is short, and that an `open` is then refused. That the requests which are
  still accepted don't make a sender larger, apart from the name and layers in its last change,
  and that a full server still has room to reply.
- That a crowd's room really comes back. test/closed_crowds.stet and test/drawn_crowds.stet compare
  the built server with a fresh one. slow/crowds.stet has the longer cases, and says how to run
  them.
- That the sweep for silent senders runs.
- The text of the log, and that a log which isn't read doesn't hold up answers.
