// The table of open senders, which all requests share.
import addr { Addr }

const max_senders = 20_000
const max_senders_per_address = 5_000

// A sender's secret, in hex.
pub type Token = Text where it.size == 32

// A token only works from the address that it was sent to. So a request with a forged address
// can't aim a large reply at someone else.
pub data SenderKey { address: Addr, token: Token }

pub shared port Senders = Registry { open }

pub type Registry { senders: Set<SenderKey>, counts: Map<Addr, Int> }

pub fn Registry.new() -> Registry { Registry { senders: Set(), counts: Map() } }

// Returns false if there's no room for another sender.
pub fn Registry.open(edit self, key: SenderKey) -> Bool {
  count = @counts.get(key.address) else 0
  if @senders.size >= max_senders or count >= max_senders_per_address { return false }
  @senders.add(key)
  @counts[key.address] = count + 1
  true
}
