// The table of open senders, which all requests share.
import addr { Addr }
import ./blocks
import ./sender { KeptSender, Sender }

pub const max_senders = 20_000
const max_senders_per_address = 5_000
const max_silence = 5m

// A sender's secret, in hex.
pub type Token = Text where it.size == 32

// A token only works from the address that it was sent to. So a request with a forged address
// can't aim a large reply at someone else.
pub data SenderKey { address: Addr, token: Token }

pub shared port Senders = Registry {
  open,
  find,
  save,
  close,
  close_silent,
  refit,
  memory_used,
  memory_in_holes,
}

data Entry { kept: KeptSender, heard_at: MonotonicTime }

// The bytes of memory that each of these takes, as measured, with its share of a page or a map.
const memory_per_block = blocks.block_size + 8
const memory_per_entry = 128
const memory_per_address = 48

pub type Registry {
  senders: Map<SenderKey, Entry>,
  counts: Map<Addr, Int>,
  block_count: Int,
  most_blocks: Int,  // the highest that `block_count` has been
  spare: Size,       // how many more senders the maps are sure to have room for
  last_saved: SenderKey?,
}
  claim @block_count == @senders.values().sum(entry => entry.kept.block_count)
  claim @block_count <= @most_blocks <= max_senders * u32.max_value()
  claim every key, entry in @senders { @last_saved == key or entry.kept.is_packed() }
  claim @senders.size <= max_senders
  claim every _, count in @counts { 0 < count <= max_senders_per_address }
  claim every address: Addr { (@counts.get(address) else 0) == count_at(@senders, address) }

spec fn count_at(senders: Map<SenderKey, Entry>, address: Addr) -> Int {
  senders.entry_list().count(entry => entry.key.address == address)
}

// The sender that has this key, whether or not it's packed, and when it was last heard from.
spec fn Registry.at(self, key: SenderKey) -> (Sender, MonotonicTime)? {
  entry = try @senders.get(key)
  (entry.kept.sender, entry.heard_at)
}

// No sender was opened, changed or closed, apart from the one that has this key.
spec fn Registry.differs_only_at(self, key: SenderKey, before: Registry) -> Bool {
  every other: SenderKey { other == key or @at(other) == before.at(other) }
}

pub fn Registry.new() -> Registry {
  Registry {
    senders: Map(),
    counts: Map(),
    block_count: 0,
    most_blocks: 0,
    spare: 0,
    last_saved: none,
  }
}

// It depends only on the senders that are open, and not on who has come and gone.
pub fn Registry.memory_used(self) -> Int {
  claim if @senders.is_empty() { result == 0 }

  @block_count * memory_per_block
    + @senders.size * memory_per_entry
    + @counts.size * memory_per_address
}

// The most that freed blocks could still be taking, in pages that other blocks keep in use.
pub fn Registry.memory_in_holes(self) -> Int { (@most_blocks - @block_count) * memory_per_block }

// Returns false if there's no room for another sender, or if the key is in use.
pub fn Registry.open(edit self, key: SenderKey, now: MonotonicTime) -> Bool {
  spec has_room = old @senders.size < max_senders
    and count_at(old @senders, key.address) < max_senders_per_address
  claim result == (has_room and not (old @senders).has(key))
  claim result or identical(self, old self)
  claim if result { @at(key) == (Sender.new(), now) }
  claim @differs_only_at(key, old self)

  if @senders.has(key) { return false }
  count = @counts.get(key.address) else 0
  if @senders.size >= max_senders or count >= max_senders_per_address { return false }
  if @spare == 0 { @refit() }
  @spare -= 1
  var kept = KeptSender(Sender.new())
  kept.pack()
  @block_count += kept.block_count
  @most_blocks = max(@most_blocks, @block_count)
  @senders[key] = Entry { kept, heard_at: now }
  @counts[key.address] = count + 1
  true
}

pub fn Registry.find(self, key: SenderKey) -> Sender? { (try @senders.get(key)).kept.get() }

// Requests come in bursts, so a sender is only packed when another one is saved.
pub fn Registry.save(edit self, key: SenderKey, take sender: Sender, now: MonotonicTime) {
  claim @at(key) == (sender, now)
  claim @find(key) == sender
  claim @differs_only_at(key, old self)

  if @last_saved != key {
    if @last_saved is some(other) and edit @senders.get(other) is some(earlier) {
      earlier.kept.pack()
    }

    @last_saved = key
  }

  edit entry = @senders.get(key) else panic("only a sender that was just found is saved")
  kept = KeptSender(sender)
  @block_count += Int(kept.block_count) - entry.kept.block_count
  @most_blocks = max(@most_blocks, @block_count)
  entry = Entry { kept, heard_at: now }
}

// Does nothing if the sender isn't open.
pub fn Registry.close(edit self, key: SenderKey) {
  claim not @senders.has(key) and @find(key) is none
  claim @differs_only_at(key, old self)
  claim never panics

  entry = @senders.swap_remove(key) else return
  @block_count -= entry.kept.block_count
  edit count = @counts.get(key.address) else panic("each open sender is counted")
  count -= 1
  if count == 0 { @counts.swap_remove(key.address) }
}

// An app that crashes never closes its sender.
pub fn Registry.close_silent(edit self, now: MonotonicTime) {
  claim every key: SenderKey {
    if (old @senders).get(key) is some(entry) and now - entry.heard_at < max_silence {
      @senders.get(key) == entry
    } else {
      not @senders.has(key)
    }
  }

  var silent = List<SenderKey>()
  for key, entry in @senders {
    invariant every other: SenderKey {
      silent.has(other)
        == (not _rest.has(other)
          and @senders.get(other) is some(found)
          and now - found.heard_at >= max_silence)
    }

    if now - entry.heard_at >= max_silence { silent.push(key) }
  }

  for at, key in silent {
    invariant every other: SenderKey {
      @senders.get(other) == if silent[..at].has(other) { none } else { (old @senders).get(other) }
    }

    @close(key)
  }
}

// Gives each map a little more room than it needs. Left alone, a map keeps the room of the entries
// that it has lost, and doubles when it's full. This takes time for each open sender, so it isn't
// done at every close.
pub fn Registry.refit(edit self) {
  claim @senders == old @senders and @counts == old @counts and @spare > 0

  @spare = @senders.size / 16 + 1
  rebuild(edit @senders, @spare)
  rebuild(edit @counts, @spare)
}

fn rebuild<K: Key + Owned, V: Owned>(edit map: Map<K, V>, spare: Size) {
  claim identical(map.entry_list(), (old map).entry_list())

  entries = replace(edit map, Map()).into_list()
  map.reserve(entries.size + spare)
  for at, (key, value) in take entries {
    invariant identical(map.entry_list(), (old map).entry_list()[..at])

    _ = map.put(key, value)
  }
}
