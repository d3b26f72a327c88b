// Proves that a request can't learn about another sender's streams. Nothing calls this code.
//
// By the claims on `service.handle`, all that a request learns from the table is what `find` and
// `open` return for its own key.
import ./registry { Registry, SenderKey }
import ./sender { Sender }

fn seen_by(key: SenderKey, take registry: Registry, now: MonotonicTime) -> (Sender?, Bool) {
  found = registry.find(key)
  (found, registry.open(key, now))
}

// Whatever becomes of the owner's streams and estimates, any other key sees the same.
pub fn other_senders_are_hidden(
  edit registry: Registry,
  key: SenderKey,
  owner: SenderKey,
  changed: Sender,
  now: MonotonicTime,
) -> Bool {
  claim result

  if key == owner or registry.find(owner) is none { return true }
  before = seen_by(key, registry, now)
  registry.save(owner, changed, now)
  before == seen_by(key, registry, now)
}
