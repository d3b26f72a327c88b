// The table of open senders, which all requests share.
import addr { Addr }
import ./sender { Sender }

const max_senders = 20_000
const max_senders_per_address = 5_000
const max_silence = 5m

// A sender's secret, in hex.
pub type Token = Text where it.size == 32

// A token only works from the address that it was sent to. So a request with a forged address
// can't aim a large reply at someone else.
pub data SenderKey { address: Addr, token: Token }

pub shared port Senders = Registry { open, find, save, close, close_silent }

data Entry { sender: Sender, heard_at: MonotonicTime }

pub type Registry { senders: Map<SenderKey, Entry>, counts: Map<Addr, Int> }

pub fn Registry.new() -> Registry { Registry { senders: Map(), counts: Map() } }

// Returns false if there's no room for another sender.
pub fn Registry.open(edit self, key: SenderKey, now: MonotonicTime) -> Bool {
  claim result or identical(self, old self)

  count = @counts.get(key.address) else 0
  if @senders.size >= max_senders or count >= max_senders_per_address { return false }
  @senders[key] = Entry { sender: Sender.new(), heard_at: now }
  @counts[key.address] = count + 1
  true
}

pub fn Registry.find(self, key: SenderKey) -> Sender? { @senders.get(key)?.sender }

pub fn Registry.save(edit self, key: SenderKey, take sender: Sender, now: MonotonicTime) {
  edit entry = @senders.get(key) else panic("only a sender that was just found is saved")
  entry = Entry { sender, heard_at: now }
}

// Does nothing if the sender isn't open.
pub fn Registry.close(edit self, key: SenderKey) {
  if @senders.swap_remove(key) is none { return }
  edit count = @counts.get(key.address) else panic("each open sender is counted")
  count -= 1
  if count == 0 { @counts.swap_remove(key.address) }
}

// An app that crashes never closes its sender.
pub fn Registry.close_silent(edit self, now: MonotonicTime) {
  var silent = List<SenderKey>()
  for key, entry in @senders {
    if now - entry.heard_at >= max_silence { silent.push(key) }
  }

  for key in silent { @close(key) }
}
