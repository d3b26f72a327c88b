// How a script sends requests. It can send from many loopback addresses, as Linux allows.
import net
import tasks
import ./servers { loopback }

pub type Caller { socket: net.Socket, server: net.Port }

// It sends from the loopback address that has this number.
pub fn Caller.new(server: net.Port, address: Int = 0) -> Caller {
  host = net.any_host("127.1.{address / 250}.{1 + address % 250}")
  :ok(socket) = Udp.listen(host, 0) else panic("couldn't open a socket")
  Caller { socket, server }
}

pub fn Caller.ask(self, request: Str) -> Text {
  if Udp.send(@socket, loopback, @server, request) is not :sent { panic("couldn't send {request}") }

  var reply = List<u8>()
  :ok(_, peer) = tasks.limit_waits(20s, () => Udp.receive(@socket, edit reply, 65_000))
    else panic("no reply to {request}")

  // An app's connected socket wouldn't hear a reply from anywhere else.
  if peer.endpoint() is not some(source) or "{source}" != "{loopback}:{@server}" {
    panic("the reply to {request} came from another socket")
  }

  reply.utf8_lossy()
}

pub fn Caller.expect_reply(self, request: Str, expected: Str) {
  reply = @ask(request)
  if reply != expected { panic("{request} was answered with {reply}") }
}

// Returns none if the server was out of memory.
pub fn Caller.ask_to_grow(self, request: Str) -> Text? {
  reply = @ask(request)
  if reply.ends_with(" out_of_memory\n") { return none }
  if not reply.starts_with("ok ") { panic("{request} was answered with {reply}") }
  reply
}

// Returns the token, or none if the server was out of memory.
pub fn Caller.try_open(self) -> Text? {
  reply = try @ask_to_grow("open 0")
  reply.trim().strip_prefix("ok open 0 ") else panic("open was answered with {reply}")
}

pub fn Caller.open(self) -> Text { @try_open() else panic("there was no room for a sender") }
