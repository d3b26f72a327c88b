// Carries out requests.
import addr { Addr }
import codec
import tasks
import ./division_log
import ./protocol { Reply, Request }
import ./registry { SenderKey, Senders }
import ./sender { Refusal, Sender }

const sweep_interval = 10s

// Closes silent senders, and frees the slots of all closed ones, until it's canceled.
pub fn keep_sweeping() {
  claim before Senders.close_silent(now) { last Clock.monotonic returned now }

  while tasks.sleep(sweep_interval) is :woke {
    Senders.close_silent(Clock.monotonic())
    Senders.refit()
  }
}

spec fn is_named(key: SenderKey, address: Addr, request: Request) -> Bool {
  key.address == address
    and request.command is some(:change(token, _) | :estimate(token, _) | :close(token))
    and key.token == token
}

spec fn refusal_by(sender: Sender, request: Request, may_grow: Bool) -> Refusal? {
  match request.command {
    some(:change(_, change)) => sender.refusal_of_change(request.number, change, may_grow)
    some(:estimate(_, estimate)) => sender.refusal_of_estimate(request.number, estimate)
    else => none
  }
}

spec fn is_outcome(request: Request, found: Sender, saved: Sender, reply: Reply) -> Bool {
  match (request.command, reply) {
    (some(:change(_, change)), :done) => saved.follows_change(found, request.number, change)
    (some(:estimate(_, estimate)), :divided(answer)) =>
      saved.follows_estimate(found, request.number, estimate, answer)
    else => false
  }
}

// The request is an `open`, or registers a new name or more layers.
spec fn asks_for_more(request: Request) -> Bool {
  match request.command {
    some(:open) => true
    some(:change(_, change)) => last Senders.find returned some(found) and found.would_grow(change)
    else => false
  }
}

spec fn is_true_reason(refusal: Refusal, request: Request, may_grow: Bool) -> Bool {
  match refusal {
    // It's down to the request's own words, whatever streams and caps its sender has.
    :bad_request => request.command is none
    :unknown_sender => last Senders.find returned none
    :stale | :unknown_stream | :cap_below_min | :too_many_streams =>
      last Senders.find returned some(found) and refusal_by(found, request, may_grow) == refusal
    :too_many_senders => Senders.open returned false
    :out_of_memory => not may_grow and asks_for_more(request)
  }
}

// `may_grow` is false when memory is short.
pub fn handle(address: Addr, request: Request, may_grow: Bool) -> Reply {
  // A request only reaches the sender that has both its token and its address.
  claim never uses Senders except [Senders.open, Senders.find, Senders.save, Senders.close]
  claim before Senders.find(key) { is_named(key, address, request) }
  claim before Senders.save(key, _, _) { is_named(key, address, request) }
  claim before Senders.close(key) {
    is_named(key, address, request) and request.command is some(:close(_))
  }

  // A new sender belongs to the address that asked for it, and its token is 16 random bytes.
  claim before Senders.open(key, _) {
    request.command is some(:open)
      and key.address == address
      and any Random.bytes(size) returned bytes { size == 16 and key.token == codec.hex(bytes) }
  }

  claim if result is :opened(token) {
    any Senders.open(key, _) returned true { key.token == token }
  }

  // A refusal changes nothing, not even when the sender was last heard from.
  claim if result is :refused(_) {
    not (Senders.save called or Senders.close called or Senders.open returned true)
  }

  // A change or an estimate that's accepted is saved, which ends the sender's silence. What's saved
  // and answered is what that request makes of the sender that was found.
  claim if result is not :refused(_) and request.command is some(:change(_, _) | :estimate(_, _)) {
    Senders.save.calls.size == 1
      and last Senders.find returned some(found)
      and refusal_by(found, request, may_grow) is none
      and any Senders.save(_, saved, _) returned _ { is_outcome(request, found, saved, result) }
  }

  // A silence is timed from the request that began it.
  claim before Senders.open(_, now) { last Clock.monotonic returned now }
  claim before Senders.save(_, _, now) { last Clock.monotonic returned now }

  // A request is only refused for a reason that's true, and a `close` never is.
  claim if result is :refused(refusal) { is_true_reason(refusal, request, may_grow) }
  claim if request.command is none { result == :refused(:bad_request) }
  claim if request.command is some(:open) { result is :opened(_) | :refused(_) }
  claim if request.command is some(:close(_)) { result is :done and Senders.close called }

  // Only its sender can refuse a change or an estimate, so a copy of the latest is always accepted.
  claim if last Senders.find returned some(found) and refusal_by(found, request, may_grow) is none {
    result is not :refused(_)
  }

  // However full the server is, an open sender's new estimate is divided among all of its streams.
  claim if request.command is some(:estimate(_, estimate)) {
    Senders.find called
      and if last Senders.find returned some(found)
          and (found.last_estimate is not some(last) or request.number > last.number) {
            result is :divided(answer) and found.is_divided_by(answer, estimate)
          }
  }

  // A new division is logged once, as it's answered. A repeat or a refusal isn't.
  claim before division_log.record(key, number, _) {
    is_named(key, address, request) and number == request.number
  }

  claim every division_log.record(_, _, logged) returned _ { result == :divided(logged.answer()) }
  claim division_log.record.calls.size == Int(
    result is :divided(_)
      and last Senders.find returned some(found)
      and found.last_estimate?.number != request.number
  )

  carry_out(address, request, may_grow) catch refusal { :refused(refusal) }
}

fn carry_out(address: Addr, request: Request, may_grow: Bool) -> Reply fails Refusal {
  command = request.command else fail :bad_request
  match command {
    :open => {
      if not may_grow { fail :out_of_memory }
      key = SenderKey { address, token: codec.hex(Random.bytes(16)) }
      if not Senders.open(key, Clock.monotonic()) { fail :too_many_senders }
      :opened(key.token)
    }
    :change(token, change) => {
      key = SenderKey { address, token }
      with_sender(key, sender => sender.apply(request.number, change, may_grow))
      :done
    }
    :estimate(token, estimate) => {
      key = SenderKey { address, token }
      response = with_sender(key, sender => sender.divide(request.number, estimate))
      if response.division is some(division) { division_log.record(key, request.number, division) }
      :divided(response.answer)
    }
    :close(token) => {
      Senders.close(SenderKey { address, token })
      :done
    }
  }
}

// Reads a sender's streams, works on them and saves them as one step, so no other request can come
// in between. If it fails, nothing is saved.
fn with_sender<T: Owned>(key: SenderKey, work: pure fn(edit Sender) -> T fails Refusal) -> T
    fails Refusal {
  atomic Senders {
    var sender = Senders.find(key) else fail :unknown_sender
    outcome = work(edit sender)
    Senders.save(key, sender, Clock.monotonic())
    outcome
  }
}
