# Notes

## Open questions about the spec
- **May a small stream run while a more important one is paused?** The spec only speaks of pausing
  "lower-priority streams", so no: once a stream is paused, so is every stream of a lower priority,
  even one whose minimum would fit or is 0. Some of the estimate may then go unused.
- **Is a weighted share counted on top of the minimum?** Here it isn't. Weights set the whole rates,
  and a minimum only lifts a stream whose share would be smaller. Two streams of equal weight with
  minimums of 0 and 100 split 1000 as 500 and 500.
- **Who gets what is left after the minimums?** The highest priority, up to its maximums, and only
  then the next.
- **Who is a sender?** The spec has no accounts, so anyone who can reach the port may open a sender,
  and whoever has its token at the same IP address acts for it.

## Rules that must always hold
1. The rates in an answer never add up to more than its estimate.
2. No stream gets more than its maximum, and none runs below its minimum.
3. If my estimate covers every minimum, nothing is paused. If it doesn't, the answer names each
   paused stream, and no stream runs while one of a higher priority is paused.
4. Capacity that a stream could use isn't left over. It goes to higher priorities first, and by
   weight within a priority.
5. An answer lists each of my streams exactly once. A registration or removal is wholly in a
   division or wholly out of it.
6. A late or repeated datagram never undoes a newer one.
7. Nobody else can see or change my streams.
