// How a script sends requests. It can send from many loopback addresses, as Linux allows.
import net
import tasks
import ./servers { loopback, max_streams }

pub type Caller { socket: net.Socket, server: net.Port }

// It sends from the loopback address that has this number.
pub fn Caller.new(server: net.Port, address: Int = 0) -> Caller {
  host = net.any_host("127.1.{address / 250}.{1 + address % 250}")
  :ok(socket) = Udp.listen(host, 0) else panic("couldn't open a socket")
  Caller { socket, server }
}

pub fn Caller.ask(self, request: Str) -> Text {
  if Udp.send(@socket, loopback, @server, request) is not :sent { panic("couldn't send {request}") }

  var reply = List<u8>()
  :ok(_, peer) = tasks.limit_waits(20s, () => Udp.receive(@socket, edit reply, 65_000))
    else panic("no reply to {request}")

  // An app's connected socket wouldn't hear a reply from anywhere else.
  if peer.endpoint() is not some(source) or "{source}" != "{loopback}:{@server}" {
    panic("the reply to {request} came from another socket")
  }

  reply.utf8_lossy()
}

pub fn Caller.expect_reply(self, request: Str, expected: Str) {
  reply = @ask(request)
  if reply != expected { panic("{request} was answered with {reply}") }
}

// The server accepted the first `stream_count` of its streams.
pub data Sender { token: Text, stream_count: Size }

// Opens a sender, and registers as many of the streams as there's room for, numbered from 0.
// Returns none if it couldn't be opened.
pub fn Caller.add_sender(self, streams: [Text]) -> Sender? {
  opened = @ask("open 0")
  if opened == "error open 0 out_of_memory\n" { return none }
  token = opened.trim().strip_prefix("ok open 0 ") else panic("open was answered with {opened}")
  for at, stream in streams {
    reply = @ask("register {at} {token} {stream}")
    if reply == "error register {at} out_of_memory\n" { return Sender { token, stream_count: at } }
    if reply != "ok register {at}\n" { panic("registering {stream} was answered with {reply}") }
  }

  Sender { token, stream_count: streams.size }
}

// Adds a sender and returns its token, or none unless there was room for all of the streams.
pub fn Caller.try_open(self, streams: [Text] = []) -> Text? {
  sender = try @add_sender(streams)
  if sender.stream_count == streams.size { sender.token } else { none }
}

pub fn Caller.open(self, streams: [Text] = []) -> Text {
  @try_open(streams) else panic("there was no room for a sender")
}

// Adds senders that have these streams, until the first `out_of_memory`. The last may lack some.
pub fn Caller.fill(self, streams: [Text]) -> List<Sender> {
  var senders = List<Sender>()
  while @add_sender(streams) is some(sender) {
    senders.push(sender)
    if sender.stream_count < streams.size { break }
  }

  if senders.is_empty() { panic("there was no room for any sender") }
  senders
}

// As many streams as a sender can have. Each is named for its position, in all 64 characters.
pub fn long_named_streams(terms: Str) -> List<Text> {
  List.filled_by(max_streams, at => "{at.zero_pad(64)} {terms}")
}

// The lines of an answer that gives each of those streams the same outcome.
pub fn lines_of(stream_count: Size, outcome: Str) -> Text {
  List.filled_by(stream_count, at => "{at.zero_pad(64)} {outcome}\n").join("")
}
