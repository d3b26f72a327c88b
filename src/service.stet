// Carries out requests.
import addr { Addr }
import codec
import tasks
import server/config
import ./division_log
import ./protocol { Reply, Request }
import ./registry { SenderKey, Senders }
import ./sender { Refusal, Sender }

const sweep_interval = 10s

// Runs until it's canceled.
pub fn close_silent_senders() {
  while tasks.sleep(sweep_interval) is :woke { Senders.close_silent(Clock.monotonic()) }
}

pub fn handle(address: Addr, request: Request) -> Reply {
  carry_out(address, request) catch refusal { :refused(refusal) }
}

fn carry_out(address: Addr, request: Request) -> Reply fails Refusal {
  command = request.command else fail :bad_request
  match command {
    :open => {
      if not config.has_memory_for_growth() { fail :out_of_memory }
      key = SenderKey { address, token: codec.hex(Random.bytes(16)) }
      if not Senders.open(key, Clock.monotonic()) { fail :too_many_senders }
      :opened(key.token)
    }
    :change(token, change) => {
      with_sender(SenderKey { address, token }, sender => sender.apply(request.number, change))
      :done
    }
    :estimate(token, estimate) => {
      key = SenderKey { address, token }
      answer = with_sender(key, sender => sender.divide(request.number, estimate))
      if not answer.is_repeat { division_log.record(key, request.number, answer.division) }
      :divided(answer.division)
    }
    :close(token) => {
      Senders.close(SenderKey { address, token })
      :done
    }
  }
}

// Reads a sender's streams, works on them and saves them as one step, so no other request can come
// in between. If `work` fails, nothing is saved.
fn with_sender<T: Owned>(key: SenderKey, work: pure fn(edit Sender) -> T fails Refusal) -> T
    fails Refusal {
  may_grow = config.has_memory_for_growth()
  atomic Senders {
    var sender = Senders.find(key) else fail :unknown_sender
    footprint = sender.footprint()
    outcome = work(edit sender)
    if sender.footprint() > footprint and not may_grow { fail :out_of_memory }
    Senders.save(key, sender, Clock.monotonic())
    outcome
  }
}
