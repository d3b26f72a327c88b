# Notes

## Open questions about the spec
- **May a very small server take fewer new senders while a crowd's last few stay?** The room that
  senders with streams leave can be used for other streams. But while some of them stay, it may be
  no use for the table that lists senders. If that table then grows by over 1 MB, rule 17 clashes
  with rule 9, which wins: the server only grows while the runtime shows 3.1 MB to spare. With 16M
  and one in twenty of a full server staying, that meant 7,700 new senders at their own addresses,
  or 10,600 at four, where a fresh server takes over 19,700. With 24M or more, none was refused.

## Rules that must always hold
1. The rates in an answer never add up to more than its estimate.
2. No stream gets more than its maximum, and none runs below its minimum.
3. If my estimate covers every minimum, nothing is paused but a held stream and those below it.
   That's the one exception to this promise, here and in SPEC.md. The answer names each paused
   stream, and no stream runs while one of a higher priority is paused.
4. Capacity that a running stream could use isn't left over. It goes to higher priorities first, and
   by weight within a priority. A stream can't use it if that would take it above its cap, or if its
   next layer doesn't fit or is held.
5. An answer lists each of my streams exactly once. A registration, removal or cap is wholly in a
   division or wholly out of it.
6. A late or repeated datagram never undoes a newer one.
7. Nobody else can see or change my streams.
8. A request that's refused changes nothing.
9. Once the server has accepted my streams, each of my valid, new estimates is divided among them,
   however full it gets, for as long as my sender is open.
10. A layered stream is always paused or at exactly one of its layers.
11. A stream with a hold of `H` only rises after `H` answers in a row have held it, and is never
    held more than `H` times in a row unless I lower its hold. But a running stream that I register
    again with a higher `MIN` gets that without waiting, and only the layers above it are held.
12. A sender that never uses `layers=`, `hold=` or `cap` gets exactly the answers that it got before
    them.
13. While a stream has a cap, no new answer gives it more than that.
14. Lifting a cap leaves the stream with just the terms that I last registered.
15. A `cap` is never refused for lack of memory.
16. A request is only a `bad_request` for what's in its own words, whatever streams and caps I have.
17. Senders that have gone don't use up the server's room. Within 15 seconds, it takes at least 90%
    as many streams as a fresh one that has only the remaining senders, except as asked above.
18. While my sender is open it gets the same answers, whoever else comes and goes. Others can only
    affect whether there's memory for a new name or more layers.

## Other rules
- Nothing runs below a paused stream, even a stream whose minimum would fit or is 0, and even if the
  whole estimate then goes unused. An app that wants its audio kept gives it the highest priority.
- Within a priority, the earlier stream has the first right to run, even if a rising estimate then
  pauses a later one. Each stream runs if its minimum fits beside those registered before it, so a
  small late stream may run while a large early one is paused. Weights play no part in that.
- Weights set whole rates, and a minimum only lifts a stream whose share would be smaller. Two
  streams of equal weight with minimums of 0 and 100 split 1000 as 500 and 500.
- What's left after the minimums goes strictly by priority: to the highest, up to its maximums, and
  only then to the next. What a priority's layers can't use goes to the next too.
- There are no accounts. Anyone who can reach the port may open a sender, and whoever has its token
  at the same IP address acts for it.
- A `close` is honoured whatever its number, even if it arrives after a request that was sent later.
  Rule 6 takes it that an app doesn't use a token once it has sent `close`.
- A refusal isn't remembered and doesn't use up its number, so a later copy may be accepted.
- There's no limit on pace, and an `open` needn't be confirmed. The service is for a trusted network.
- An answer lists the running streams and then the paused ones, each by falling priority and then in
  the order that they were first registered. Registering a name again keeps its place.
- Within a priority, a bit that doesn't divide evenly goes to the stream that would then have the
  least for its weight, rounded up to a thousandth of a bit. Only a tie goes to the stream that was
  registered first, as it does among equal weights. So weights of 1 and 3 split 5 as 1 and 4, and a
  heavy stream can get a spare bit from each light one, which is about 200 bits a second at most.
- A step to a layer is compared and tied as a spare bit is, by the rate that it leads to. If it
  doesn't fit in what's left at its turn, that stream stays where it is and the others go on.
- A stream with a minimum of 0 can be `running` at a rate of 0.
- Each estimate is divided afresh, so a paused stream with no hold resumes as soon as one has room
  for it.
- A rise is only held if it fits at its turn, and any answer that doesn't hold a stream ends its
  run. So a stream that's paused below a held one only begins its own wait once that one has
  resumed.
- A stream that's held paused takes no room, so a later one of its priority may run in its place.
- Registering a name again keeps its last rate and its run of held answers, even if it gains or
  loses its layers or its hold. Removing it forgets them.
- A running plain stream never waits, so it rises at once when its cap is raised or lifted.
- If a held stream is capped below its next layer, the next answer doesn't hold it, and so ends its
  run. A cap that's lifted again before the next new estimate has no effect on any answer.
- A cap above a stream's maximum is kept, and applies if the stream is registered with a higher one.
- A repeated estimate gets its first answer even if the streams have changed since, and isn't logged
  again. A repeated `open` opens a second sender.
- A datagram gets no reply if it's over 1,024 bytes, or doesn't begin with a verb and a number from
  0 to 2^56.
- An answer is always one datagram, of up to 23 KB. One that's larger than the path's MTU relies on
  IP fragmentation.
- Only an accepted request ends a sender's silence. Silent senders are looked for every 10 seconds.
- A name that has been removed is new if it's registered again. So it goes last, and is refused when
  memory is short. So is a registration that gives a stream more layers than it has, where a plain
  stream has none. Layers above its cap count.
- The log names a sender by its address and the first 8 characters of its token. If the log isn't
  read fast enough, lines are dropped and counted, and answers aren't held up.
- The log gives each paused stream one of three reasons: it's `held paused`, it's
  `paused below a held stream`, or else it's `paused for lack of capacity`. A stream that's held at
  a layer has no line of its own.
