// Compares the text of each reply with a slow model, which is written from README.md and NOTES.md
// and shares no code with the service.
import addr { Addr }
import tasks
import ./registry { Registry, Senders }
import ./replies
import ./requests
import ./service

with Senders = Registry.new()

type Name = audio | camera | screen | slides | chat
type Priority = Int where 0 <= it <= 2
type Small = Int where 0 <= it <= 12
type Hold = Int where 0 <= it <= 3
type Cap = Int where 0 <= it <= 25
type Estimate = Int where 0 <= it <= 60
type Weight = Int where 1 <= it <= 1000

// A layered stream has a layer at each limit, and at each of these offsets that lies between them.
data Stream {
  name: Name,
  priority: Priority,
  minimum: Small,
  span: Small,
  weight: Weight,
  offsets: [Small; 6]?,
  hold: Hold?,
}

fn Stream.layers(self) -> List<Int> {
  offsets = @offsets else return []
  List
    .filled_by(@span + 1, offset => offset)
    .filter(offset => offset == 0 or offset == @span or offsets.any(other => other == offset))
    .map(offset => @minimum + offset)
}

// The rate that its next step leads to.
fn Stream.rate_after(self, rate: Int) -> Int? {
  if @offsets is not none { return try @layers().first_where(layer => layer > rate) }
  if rate < @minimum + @span { rate + 1 } else { none }
}

fn Stream.words(self) -> Text {
  var words = "{@name.name} {@priority} {@minimum} {@minimum + @span} {@weight}"
  if @offsets is not none {
    words.add(" layers={@layers().map(rate => "{rate}").join(",")}")
  }

  if @hold is some(hold) { words.add(" hold={hold}") }
  words
}

type Ask = register(Stream) | remove(Name) | cap(Name, Cap?) | estimate(Estimate) | close

data Numbered { number: Int, ask: Ask }

// What one answer said of one stream. `rate` is none if it was paused.
data Said { name: Name, rate: Int?, is_held: Bool }

fn Said.line(self) -> Text {
  state = if @rate is some(rate) { "{rate} running" } else { "0 paused" }
  "{@name.name} {state}{if @is_held { " held" } else { "" }}\n"
}

// `past` is all that answers have said of the stream since it was last removed.
fn Stream.has_waited(self, past: [Said]) -> Bool {
  hold = @hold else 0
  past.size >= hold and past.last_items(hold).all(said => said.is_held)
}

data ModelSender {
  token: Text,
  is_open: Bool = true,
  silence: Duration = 0s,
  streams: List<Stream> = [],
  caps: Map<Name, Int> = Map(),
  last_change: Numbered? = none,
  last_estimate: Numbered? = none,
  last_answer: Text = "",
  history: List<Said> = [],
}

fn Ask.verb(self) -> Str {
  match self {
    :register(_) => "register"
    :remove(_) => "remove"
    :cap(_, _) => "cap"
    :estimate(_) => "estimate"
    :close => "close"
  }
}

fn Numbered.datagram(self, token: Str) -> Text {
  arguments = match @ask {
    :register(stream) => stream.words()
    :remove(name) => "{name.name}"
    :cap(name, some(rate)) => "{name.name} {rate}"
    :cap(name, none) => "{name.name} none"
    :estimate(estimate) => "{estimate}"
    :close => ""
  }

  "{@ask.verb()} {@number} {token} {arguments}"
}

// What an answer says of each stream, in the order of its lines.
fn divided(streams: [Stream], caps: Map<Name, Int>, history: [Said], estimate: Int) -> List<Said> {
  var running = List<Stream>(), paused = List<Said>(), left = estimate
  for priority in [2, 1, 0] {
    is_outranked = not paused.is_empty()
    for stream in streams.filter(stream => stream.priority == priority) {
      past = history.filter(said => said.name == stream.name)
      is_rise = past.last() is some(last) and last.rate is none
      if is_outranked or stream.minimum > left {
        paused.push(Said { name: stream.name, rate: none, is_held: false })
      } else if is_rise and not stream.has_waited(past) {
        paused.push(Said { name: stream.name, rate: none, is_held: true })
      } else {
        running.push(stream)
        left -= stream.minimum
      }
    }
  }

  var rates = running.map(stream => Int(stream.minimum))
  var stopped = Set<Int>(), held = Set<Int>()
  loop {
    steps = List
      .filled_by(running.size, at => at)
      .filter(at => not stopped.has(at))
      .filter_map(at => running[at].rate_after(rates[at]).map(rate => (at, rate)))
      .filter(((at, to)) => caps.get(running[at].name) is not some(cap) or to <= cap)
    (next, rate) = steps.min_by(
      ((at, to)) => (-running[at].priority, (1000 * to).ceil_div(running[at].weight), at)
    ) else break
    past = history.filter(said => said.name == running[next].name)
    is_rise =
      running[next].offsets is not none and past.last() is some(last) and rate > (last.rate else 0)
    if rate - rates[next] > left {
      stopped.add(next)
    } else if is_rise and not running[next].has_waited(past) {
      stopped.add(next)
      held.add(next)
    } else {
      left -= rate - rates[next]
      rates[next] = rate
    }
  }

  List.filled_by(running.size, at => Said {
    name: running[at].name,
    rate: rates[at],
    is_held: held.has(at),
  }) + paused
}

fn ModelSender.reply(edit self, request: Numbered, is_owner: Bool, may_grow: Bool) -> Text {
  subject = "{request.ask.verb()} {request.number}"
  if request.ask is :close {
    if is_owner { @is_open = false }
    return "ok {subject}\n"
  }

  if not (is_owner and @is_open) { return "error {subject} unknown_sender\n" }
  last = if request.ask is :estimate(_) { @last_estimate } else { @last_change }
  if last != request {
    if last is some(used) and request.number <= used.number { return "error {subject} stale\n" }
    if @fault_in(request.ask) is some(reason) { return "error {subject} {reason}\n" }
    if @needs_memory(request.ask) and not may_grow { return "error {subject} out_of_memory\n" }
    @carry_out(request)
  }

  @silence = 0s
  :estimate(estimate) = request.ask else return "ok {subject}\n"
  "ok {subject} {estimate}\n{@last_answer}"
}

fn ModelSender.fault_in(self, ask: Ask) -> Text? {
  if ask is :cap(name, cap) {
    known = @streams.first_where(stream => stream.name == name) else return "unknown_stream"
    if cap is some(rate) and rate < known.minimum { return "cap_below_min" }
  }

  if ask is :register(stream) and @caps.get(stream.name) is some(rate) and rate < stream.minimum {
    return "cap_below_min"
  }

  none
}

fn ModelSender.needs_memory(self, ask: Ask) -> Bool {
  :register(stream) = ask else return false
  known = @streams.first_where(other => other.name == stream.name) else return true
  stream.layers().size > known.layers().size
}

fn ModelSender.carry_out(edit self, request: Numbered) {
  match request.ask {
    :register(stream) => match @streams.find_where(other => other.name == stream.name) {
      some(at) => @streams[at] = stream
      none => @streams.push(stream)
    }
    :remove(name) => {
      @streams.retain(stream => stream.name != name)
      @history.retain(said => said.name != name)
      @caps.swap_remove(name)
    }
    :cap(name, some(rate)) => @caps[name] = rate
    :cap(name, none) => { @caps.swap_remove(name) }
    :estimate(estimate) => {
      answer = divided(@streams, @caps, @history, estimate)
      @last_answer = answer.map(said => said.line()).join("")
      @history.append(answer)
    }
    :close => {}
  }

  if request.ask is :estimate(_) { @last_estimate = request } else { @last_change = request }
}

const home: Addr = :v4(1)
const elsewhere: Addr = :v6(0, 1)

fn send(address: Addr, datagram: Str, may_grow: Bool = true) -> Text {
  request = requests.parse(datagram) else panic("the tests send only requests")
  replies.format(request, service.handle(address, request, may_grow))
}

fn open() -> ModelSender {
  ModelSender { token: send(home, "open 0").trim().trim_prefix("ok open 0 ") }
}

// Sends a request that nothing should stop.
fn expect_agreement(edit sender: ModelSender, request: Numbered) {
  expected = sender.reply(request, is_owner: true, may_grow: true)
  expect send(home, request.datagram(sender.token)) == expected
}

test "every estimate is divided as the model divides it" (streams: List<Stream>) {
  var sender = open()
  for number, stream in streams {
    expect_agreement(edit sender, Numbered { number, ask: :register(stream) })
  }

  for estimate in 0..=60 {
    expect_agreement(edit sender, Numbered { number: estimate, ask: :estimate(estimate) })
  }
}

// Each estimate is sent a few times over, so that holds run out, and a change may come between.
test "a wavering path is divided as the model divides it" (
  streams: List<Stream>,
  path: List<(Estimate, Hold, Ask?)>,
) {
  var asks = streams.map(stream => Ask.register(stream))
  for (estimate, repeats, between) in path {
    for _ in 0..=repeats { asks.push(:estimate(estimate)) }
    if between is some(ask) and ask is not :close { asks.push(ask) }
  }

  var sender = open()
  for number, ask in asks { expect_agreement(edit sender, Numbered { number, ask }) }
}

// Each cap is for a stream that's there, so most of them bear on the estimate that follows.
test "streams whose caps keep changing are divided as the model divides them" (
  streams: List<Stream>,
  path: List<(Small, Small?, Estimate)>,
) {
  if streams.is_empty() { return }
  var asks = streams.map(stream => Ask.register(stream))
  for (pick, above_minimum, estimate) in path {
    stream = streams[pick % streams.size]
    asks.push(:cap(stream.name, above_minimum.map(offset => Cap(stream.minimum + offset))))
    asks.append([:estimate(estimate), :estimate(60)])
  }

  var sender = open()
  for number, ask in asks { expect_agreement(edit sender, Numbered { number, ask }) }
}

// What befalls a request. One that's `late` has an earlier number, and `copy_of` sends an earlier
// datagram in its place.
type Fate = on_time | late(Small) | copy_of(Small) | stolen | short_of_memory

type Step = request(is_first_sender: Bool, ask: Ask, fate: Fate) | wait

test "two senders' replies are the model's, whatever befalls their requests" (steps: List<Step>) {
  var senders = [open(), open()], sent = List<Numbered>()
  for turn, step in steps {
    :request(is_first_sender, ask, fate) = step else {
      _ = tasks.sleep(150s)
      Senders.close_silent(Clock.monotonic())
      Senders.refit()
      for edit sender in senders {
        sender.silence += 150s
        if sender.silence >= 5m { sender.is_open = false }
      }

      continue
    }

    request = match fate {
      :late(turns) => Numbered { number: max(turn - turns, 0), ask }
      :copy_of(back) if back < sent.size => sent[sent.size - 1 - back]
      else => Numbered { number: turn, ask }
    }

    sent.push(request)
    edit sender = senders[if is_first_sender { 0 } else { 1 }]
    (is_owner, may_grow) = (fate is not :stolen, fate is not :short_of_memory)
    reply = send(if is_owner { home } else { elsewhere }, request.datagram(sender.token), may_grow)
    expect reply == sender.reply(request, is_owner, may_grow)

    // A sender that has been seen to be closed is opened again, so that later steps still count.
    if is_owner and reply.ends_with(" unknown_sender\n") { sender = open() }
  }

  for edit sender in senders {
    expect_agreement(edit sender, Numbered { number: steps.size, ask: :estimate(40) })
  }
}
