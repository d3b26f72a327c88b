// The table of open senders, which all requests share.
import addr { Addr }
import ./sender { Sender }

const max_senders = 20_000
const max_senders_per_address = 5_000

// A sender's secret, in hex.
pub type Token = Text where it.size == 32

// A token only works from the address that it was sent to. So a request with a forged address
// can't aim a large reply at someone else.
pub data SenderKey { address: Addr, token: Token }

pub shared port Senders = Registry { open, find, save, close }

pub type Registry { senders: Map<SenderKey, Sender>, counts: Map<Addr, Int> }

pub fn Registry.new() -> Registry { Registry { senders: Map(), counts: Map() } }

// Returns false if there's no room for another sender.
pub fn Registry.open(edit self, key: SenderKey) -> Bool {
  count = @counts.get(key.address) else 0
  if @senders.size >= max_senders or count >= max_senders_per_address { return false }
  @senders[key] = Sender.new()
  @counts[key.address] = count + 1
  true
}

pub fn Registry.find(self, key: SenderKey) -> Sender? { @senders.get(key) }

pub fn Registry.save(edit self, key: SenderKey, take sender: Sender) {
  edit saved = @senders.get(key) else panic("only a sender that was just found is saved")
  saved = sender
}

// Does nothing if the sender isn't open.
pub fn Registry.close(edit self, key: SenderKey) {
  if @senders.swap_remove(key) is none { return }
  edit count = @counts.get(key.address) else panic("each open sender is counted")
  count -= 1
  if count == 0 { @counts.swap_remove(key.address) }
}
