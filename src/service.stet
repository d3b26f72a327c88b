// Carries out requests.
import addr { Addr }
import codec
import ./protocol { Reply, Request }
import ./registry { SenderKey, Senders }

pub fn handle(address: Addr, request: Request) -> Reply {
  match request.command else return :refused(:bad_request) {
    :open => open(address)
  }
}

fn open(address: Addr) -> Reply {
  key = SenderKey { address, token: codec.hex(Random.bytes(16)) }
  if Senders.open(key) { :opened(key.token) } else { :refused(:too_many_senders) }
}
