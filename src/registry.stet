// The table of open senders, which all requests share.
import addr { Addr }
import ./sender { PackedSender, Sender }

pub const max_senders = 20_000
const max_senders_per_address = 5_000
const max_silence = 5m

// A sender's secret, in hex.
pub type Token = Text where it.size == 32

// A token only works from the address that it was sent to. So a request with a forged address
// can't aim a large reply at someone else.
pub data SenderKey { address: Addr, token: Token }

pub shared port Senders = Registry { open, find, save, close, close_silent, shrink }

data Entry { packed: PackedSender, heard_at: MonotonicTime }

pub type Registry { senders: Map<SenderKey, Entry>, counts: Map<Addr, Int> }
  claim @senders.size <= max_senders
  claim every _, count in @counts { 0 < count <= max_senders_per_address }
  claim every address: Addr { (@counts.get(address) else 0) == count_at(@senders, address) }

spec fn count_at(senders: Map<SenderKey, Entry>, address: Addr) -> Int {
  senders.entry_list().count(entry => entry.key.address == address)
}

// The table has this sender, and last heard from it at this time.
spec fn Registry.keeps(self, key: SenderKey, sender: Sender, heard_at: MonotonicTime) -> Bool {
  @senders.get(key) is some(entry) and entry.packed.sender == sender and entry.heard_at == heard_at
}

// No sender was opened, changed or closed, apart from the one that has this key.
spec fn Registry.differs_only_at(self, key: SenderKey, before: Registry) -> Bool {
  every other: SenderKey {
    other == key or @senders.get(other) == before.senders.get(other)
  }
}

pub fn Registry.new() -> Registry { Registry { senders: Map(), counts: Map() } }

// Returns false if there's no room for another sender, or if the key is in use.
pub fn Registry.open(edit self, key: SenderKey, now: MonotonicTime) -> Bool {
  spec has_room = old @senders.size < max_senders
    and count_at(old @senders, key.address) < max_senders_per_address
  claim result == (has_room and not (old @senders).has(key))
  claim result or identical(self, old self)
  claim if result { @keeps(key, Sender.new(), now) }
  claim @differs_only_at(key, old self)

  if @senders.has(key) { return false }
  count = @counts.get(key.address) else 0
  if @senders.size >= max_senders or count >= max_senders_per_address { return false }
  @senders[key] = Entry { packed: Sender.new().pack(), heard_at: now }
  @counts[key.address] = count + 1
  true
}

pub fn Registry.find(self, key: SenderKey) -> Sender? { (try @senders.get(key)).packed.unpack() }

pub fn Registry.save(edit self, key: SenderKey, take sender: Sender, now: MonotonicTime) {
  claim @keeps(key, sender, now)
  claim @find(key) == sender
  claim @differs_only_at(key, old self)

  edit entry = @senders.get(key) else panic("only a sender that was just found is saved")
  entry = Entry { packed: sender.pack(), heard_at: now }
}

// Does nothing if the sender isn't open.
pub fn Registry.close(edit self, key: SenderKey) {
  claim not @senders.has(key) and @find(key) is none
  claim @differs_only_at(key, old self)
  claim never panics

  if @senders.swap_remove(key) is none { return }
  edit count = @counts.get(key.address) else panic("each open sender is counted")
  count -= 1
  if count == 0 { @counts.swap_remove(key.address) }
}

// An app that crashes never closes its sender.
pub fn Registry.close_silent(edit self, now: MonotonicTime) {
  claim every key: SenderKey {
    if (old @senders).get(key) is some(entry) and now - entry.heard_at < max_silence {
      @senders.get(key) == entry
    } else {
      not @senders.has(key)
    }
  }

  var silent = List<SenderKey>()
  for key, entry in @senders {
    invariant every other: SenderKey {
      silent.has(other)
        == (not _rest.has(other)
          and @senders.get(other) is some(found)
          and now - found.heard_at >= max_silence)
    }

    if now - entry.heard_at >= max_silence { silent.push(key) }
  }

  for at, key in silent {
    invariant every other: SenderKey {
      @senders.get(other) == if silent[..at].has(other) { none } else { (old @senders).get(other) }
    }

    @close(key)
  }
}

// A map keeps the room of the entries that it has lost. This takes time for each open sender, so
// it isn't done at every close.
pub fn Registry.shrink(edit self) {
  claim self == old self

  @senders.shrink_to_fit()
  @counts.shrink_to_fit()
}
