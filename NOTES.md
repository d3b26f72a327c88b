# Notes

## Rules that must always hold
1. The rates in an answer never add up to more than its estimate.
2. A stream is either paused, or runs between its minimum and its maximum, and at exactly one of its
   layers if it has any. While it has a cap, no new answer gives it more than that. Lifting the cap
   leaves it with just the terms that I last registered.
3. If my estimate covers every minimum, nothing is paused but a held stream and those below it.
   That's the one exception to this promise, here and in SPEC.md.
4. No stream runs while one of a higher priority is paused, even if its minimum would fit or is 0,
   and even if the whole estimate then goes unused.
5. Bandwidth that a running stream could use isn't left over. It goes to higher priorities first,
   and by weight within a priority. A stream can't use it if that would take it above its cap, or if
   its next layer doesn't fit or is held.
6. A stream with a hold of `H` only rises after `H` answers in a row have held it, and is never held
   more than `H` times in a row unless I lower its hold. But a running stream that I register again
   with a higher `MIN` gets that without waiting, and only the layers above it are held.
7. An answer lists each of my streams exactly once, and says which are paused. A registration,
   removal or cap is wholly in a division or wholly out of it.
8. A late or repeated datagram never undoes a newer one.
9. A request that's refused changes nothing. It's only a `bad_request` for what's in its own words,
   whatever streams and caps I have.
10. Nobody else can see or change my streams. While my sender is open it gets the same answers,
    whoever else comes and goes. Others can only affect whether there's memory for a new name or
    more layers.
11. However full the server gets, and for as long as my sender is open, each of my valid, new
    estimates is divided among the streams that it has accepted, and no `cap` is refused for lack of
    memory.
12. Senders that have gone don't use up the server's room. Within 15 seconds, it takes at least 90%
    as many streams as a fresh one that has only the remaining senders. The one exception is that
    answering estimates comes first, so a very small server may take fewer new senders while a
    crowd's last few stay.

## Other rules
### Dividing an estimate
- Within a priority, the earlier stream has the first right to run, even if a rising estimate then
  pauses a later one. Each stream runs if its minimum fits beside those registered before it, so a
  small late stream may run while a large early one is paused. Weights play no part in that.
- Weights set whole rates, and a minimum only lifts a stream whose share would be smaller. Two
  streams of equal weight with minimums of 0 and 100 split 1000 as 500 and 500.
- Within a priority, a bit that doesn't divide evenly goes to the stream that would then have the
  least for its weight, rounded up to a thousandth of a bit. Only a tie goes to the stream that was
  registered first, as it does among equal weights. So weights of 1 and 3 split 5 as 1 and 4, and a
  heavy stream can get a spare bit from each light one, which is about 200 bits a second at most. A
  step to a layer is rounded and tied in the same way, by the rate that it leads to.
- A stream with a minimum of 0 can be `running` at a rate of 0.
- Each estimate is divided afresh, so a paused stream with no hold resumes as soon as it fits.
- A rise is only held if it fits at its turn, and any answer that doesn't hold a stream ends its
  run. So a stream that's paused below a held one only begins its own wait once that one has
  resumed.
- If a held stream is capped below its next layer, the next answer doesn't hold it, and so ends its
  run. A cap that's lifted again before the next new estimate has no effect on any answer.
- A cap above a stream's maximum is kept, and applies if the stream is registered with a higher one.

### Requests and replies
- There are no accounts, and an `open` needn't be confirmed. Anyone who can reach the port may open
  a sender, and a repeated `open` opens a second one.
- A `close` is honoured whatever its number, even if it arrives after a request that was sent later.
  Rule 8 takes it that an app doesn't use a token once it has sent `close`.
- A refusal isn't remembered and doesn't use up its number, so a later copy may be accepted.
- An answer lists the running streams and then the paused ones, each by falling priority and then in
  the order that they were first registered.
- A name that has been removed is new if it's registered again. So it goes last, and is refused when
  memory is short.
- In deciding whether a registration gives a stream more layers than it has, a plain stream has
  none, and layers above a cap count.
- A datagram gets no reply if it's over 1,024 bytes, or doesn't begin with a verb and a number from
  0 to 2^56.
- An answer is always one datagram, of up to 23 KB. One that's larger than the path's MTU relies on
  IP fragmentation.
- Silent senders are looked for every 10 seconds.

### The log
- It names a sender by its address and the first 8 characters of its token. A repeated estimate
  isn't logged again.
- If it isn't read fast enough, lines are dropped and counted.
- It gives each paused stream one of three reasons: it's `held paused`, it's
  `paused below a held stream`, or else it's `paused for lack of capacity`. A stream that's held at
  a layer has no line of its own.
