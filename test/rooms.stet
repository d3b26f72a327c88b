// Helpers for the scripts that measure a server's room after a crowd has left it. They send from
// many loopback addresses, as Linux allows. PROGRAM is the server's path.
import exec
import net
import tasks

pub const max_senders = 20_000
pub const max_streams = 256

// The owner allows this long for a closed sender's room to come back.
pub const grace = 15s

pub const loopback = "127.0.0.1"

// The host for a case that's about listening on every address. That opens a port to the whole
// network, so it's loopback too, unless whoever runs the script sets WILDCARD_HOST.
pub fn wildcard_host() -> Text {
  named = Text(Str(Env.get("WILDCARD_HOST") else return loopback))

  // To the server, an empty host would mean every address.
  if named.is_blank() { loopback } else { named }
}

pub type Caller { socket: net.Socket, server: net.Port }

// It sends from the loopback address that has this number.
pub fn Caller.new(server: net.Port, address: Int) -> Caller {
  host = net.any_host("127.1.{address / 250}.{1 + address % 250}")
  :ok(socket) = Udp.listen(host, 0) else panic("couldn't open a socket")
  Caller { socket, server }
}

pub fn Caller.ask(self, request: Str) -> Text {
  var reply = List<u8>()
  if Udp.send(@socket, "127.0.0.1", @server, request) is not :sent {
    panic("couldn't send {request}")
  }

  if tasks.limit_waits(20s, () => Udp.receive(@socket, edit reply, 65_000)) is not :ok(_, _) {
    panic("no reply to {request}")
  }

  reply.utf8_lossy()
}

pub fn Caller.expect_reply(self, request: Str, expected: Str) {
  reply = @ask(request)
  if reply != expected { panic("{request} was answered with {reply}") }
}

// Returns none if the server was out of memory.
pub fn Caller.ask_to_grow(self, request: Str) -> Text? {
  reply = @ask(request)
  if reply.ends_with(" out_of_memory\n") { return none }
  if not reply.starts_with("ok ") { panic("{request} was answered with {reply}") }
  reply
}

// Returns the token, or none if the server was out of memory.
pub fn Caller.open(self) -> Text? {
  (try @ask_to_grow("open 1")).trim().trim_prefix("ok open 1 ")
}

// The senders take turns among addresses 1 to `address_count`. Returns each one's address and
// token.
pub fn open_crowd(server: net.Port, size: Size, address_count: Int) -> List<(Int, Text)> {
  List.filled_by(size, at => {
    address = 1 + at % address_count
    (address, Caller(server, address).open() else panic("only {at} of a crowd could open"))
  })
}

pub fn close_crowd(server: net.Port, crowd: [(Int, Text)]) {
  for (address, token) in crowd {
    Caller(server, address).expect_reply("close 1 {token}", "ok close 1\n")
  }
}

// How many of the largest streams the server accepts before its first refusal.
pub fn room(server: net.Port) -> Int {
  caller = Caller(server, 0)
  var count = 0
  while caller.open() is some(token) {
    for at in 0..max_streams {
      stream = "{at.zero_pad(64)} 1 1 10 1 layers=1,2,3,4,5,6,7,10"
      if caller.ask_to_grow("register {at} {token} {stream}") is none { return count }
      count += 1
    }
  }

  count
}

pub fn expect_room(what: Str, room: Int, fresh_room: Int) {
  if fresh_room == 0 or 10 * room < 9 * fresh_room {
    panic("{what} left room for {room} streams, where a fresh server has room for {fresh_room}")
  }
}

// `turns` crowds open and close, in which each sender has an address of its own.
pub fn try_crowds(memory: Str, host: Str = loopback, turns: Int = 1) {
  room_left = with_server(memory, host, server => {
    for _ in 0..turns {
      close_crowd(server, open_crowd(server, max_senders, address_count: max_senders))
    }

    _ = tasks.sleep(grace)
    room(server)
  })

  crowds = turns.with_noun("crowd", "crowds")
  expect_room("{crowds} with {memory} on {host}", room_left, with_server(memory, host, room))
}

pub fn with_server<T: Owned>(
  memory: Str,
  host: Str = loopback,
  log: exec.Stdio = :default,
  work: fn(net.Port) -> T,
) -> T {
  program = Env.get("PROGRAM") else panic("PROGRAM isn't set")
  command =
    exec.any_program("env", ["STET_MEMORY={memory}", copy Str(program), "--listen", "{host}:0"])
  :started(server) = exec.start(command, exec.Start { output: :pipe, error: log })
    else panic("the server didn't start")
  line = Exec.stream(server, :output)?.next() else panic("the server didn't start")
  number = line.trim().cut_last(':').1?.to_int() else panic("the server didn't say its port")
  outcome = work(net.Port.of(number) else panic("that's a port"))
  if exec.stop(server, :term, 10s) is not :exited(0) { panic("the server didn't stop cleanly") }
  outcome
}
