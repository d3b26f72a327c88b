// The table of open senders, which all requests share.
import addr { Addr }
import ./memory { BlockTally, Usage }
import ./sender { KeptSender, Sender }

pub const max_senders = 20_000
const max_senders_per_address = 5_000
const max_silence = 5m

// A sender's secret, in hex.
pub type Token = Text where it.size == 32

// A token only works from the address that it was sent to. So a request with a forged address
// can't aim a large reply at someone else.
pub data SenderKey { address: Addr, token: Token }

pub shared port Senders = Registry { open, find, save, close, close_silent, refit, memory_usage }

data Entry { kept: KeptSender, heard_at: MonotonicTime }

pub type Registry {
  senders: Map<SenderKey, Entry>,
  counts: Map<Addr, Int>,
  blocks: BlockTally,
  free_slots: Size,  // how many more senders the maps are sure to hold without growing
  last_saved: SenderKey?,
}
  claim @blocks.count == @senders.values().sum(entry => entry.kept.block_count)
  claim @blocks.count <= @blocks.peak <= max_senders * u32.max_value()
  claim every key, entry in @senders { @last_saved == key or entry.kept.is_packed() }
  claim @senders.size <= max_senders
  claim every _, count in @counts { 0 < count <= max_senders_per_address }
  claim every address: Addr { (@counts.get(address) else 0) == count_at(@senders, address) }

spec fn count_at(senders: Map<SenderKey, Entry>, address: Addr) -> Int {
  senders.entry_list().count(entry => entry.key.address == address)
}

// The sender that has this key, whether or not it's packed, and when it was last heard from.
spec fn Registry.at(self, key: SenderKey) -> (Sender, MonotonicTime)? {
  entry = try @senders.get(key)
  (entry.kept.sender, entry.heard_at)
}

// No sender was opened, changed or closed, apart from the one that has this key.
spec fn Registry.differs_only_at(self, key: SenderKey, before: Registry) -> Bool {
  every other: SenderKey { other == key or @at(other) == before.at(other) }
}

pub fn Registry.new() -> Registry {
  Registry { senders: Map(), counts: Map(), blocks: BlockTally {}, free_slots: 0, last_saved: none }
}

pub fn Registry.memory_usage(self) -> Usage {
  claim if @senders.is_empty() { result.used == 0 }

  Usage.of(@blocks, sender_count: @senders.size, address_count: @counts.size)
}

// Returns false if either limit on senders has been reached, or if the key is in use.
pub fn Registry.open(edit self, key: SenderKey, now: MonotonicTime) -> Bool {
  spec is_within_limits = old @senders.size < max_senders
    and count_at(old @senders, key.address) < max_senders_per_address
  claim result == (is_within_limits and not (old @senders).has(key))
  claim result or identical(self, old self)
  claim if result { @at(key) == (Sender.new(), now) }
  claim @differs_only_at(key, old self)

  if @senders.has(key) { return false }
  count = @counts.get(key.address) else 0
  if @senders.size >= max_senders or count >= max_senders_per_address { return false }
  if @free_slots == 0 { @refit() }
  @free_slots -= 1
  var kept = KeptSender(Sender.new())
  kept.pack()
  @blocks.recount(before: 0, after: kept.block_count)
  @senders[key] = Entry { kept, heard_at: now }
  @counts[key.address] = count + 1
  true
}

pub fn Registry.find(self, key: SenderKey) -> Sender? { (try @senders.get(key)).kept.get() }

// Requests come in bursts, so a sender is only packed when another one is saved.
pub fn Registry.save(edit self, key: SenderKey, take sender: Sender, now: MonotonicTime) {
  claim @at(key) == (sender, now)
  claim @find(key) == sender
  claim @differs_only_at(key, old self)

  if @last_saved != key {
    if @last_saved is some(other) and edit @senders.get(other) is some(earlier) {
      earlier.kept.pack()
    }

    @last_saved = key
  }

  edit entry = @senders.get(key) else panic("only a sender that was just found is saved")
  kept = KeptSender(sender)
  @blocks.recount(before: entry.kept.block_count, after: kept.block_count)
  entry = Entry { kept, heard_at: now }
}

// Does nothing if the sender isn't open.
pub fn Registry.close(edit self, key: SenderKey) {
  claim not @senders.has(key) and @find(key) is none
  claim @differs_only_at(key, old self)
  claim never panics

  entry = @senders.swap_remove(key) else return
  @blocks.recount(before: entry.kept.block_count, after: 0)
  edit count = @counts.get(key.address) else panic("each open sender is counted")
  count -= 1
  if count == 0 { @counts.swap_remove(key.address) }
}

// An app that crashes never closes its sender.
pub fn Registry.close_silent(edit self, now: MonotonicTime) {
  claim every key: SenderKey {
    if (old @senders).get(key) is some(entry) and now - entry.heard_at < max_silence {
      @senders.get(key) == entry
    } else {
      not @senders.has(key)
    }
  }

  var silent = List<SenderKey>()
  for key, entry in @senders {
    invariant every other: SenderKey {
      silent.has(other)
        == (not _rest.has(other)
          and @senders.get(other) is some(found)
          and now - found.heard_at >= max_silence)
    }

    if now - entry.heard_at >= max_silence { silent.push(key) }
  }

  for at, key in silent {
    invariant every other: SenderKey {
      @senders.get(other) == if silent[..at].has(other) { none } else { (old @senders).get(other) }
    }

    @close(key)
  }
}

// Leaves each map with just a few free slots. Left alone, a map keeps the slots of the entries that
// it has lost, and doubles when it's full. This takes time for each open sender, so it isn't done
// at every close.
pub fn Registry.refit(edit self) {
  claim @senders == old @senders and @counts == old @counts and @free_slots > 0

  @free_slots = @senders.size / 16 + 1
  rebuild(edit @senders, @free_slots)
  rebuild(edit @counts, @free_slots)
}

fn rebuild<K: Key + Owned, V: Owned>(edit map: Map<K, V>, free_slots: Size) {
  claim identical(map.entry_list(), (old map).entry_list())

  entries = replace(edit map, Map()).into_list()
  map.reserve(entries.size + free_slots)
  for at, (key, value) in take entries {
    invariant identical(map.entry_list(), (old map).entry_list()[..at])

    _ = map.put(key, value)
  }
}
