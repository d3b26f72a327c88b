// What the scenes share. A scene runs the real main on a simulated network and clock.
import runtime
import tasks
import server/scenarios { TestHost, udp_connect_to, write_bytes }
import ../main

// No real port is opened. It listens on every simulated address, so that `send_from` can reach it.
pub fn with_server(scenario: fn()) {
  scenarios.run(main.main, settings: ["--listen", "0.0.0.0:8090"], () => {
    udp_connect_to("app", 8090)
    scenario()
  })
}

// Sends one datagram, and returns the reply, which is empty if none came.
pub fn send(request: [u8], socket: Str = "app") -> Text {
  write_bytes(socket, request, 1s).bytes().utf8_lossy()
}

pub const audio = "audio 2 32000 64000 1"
pub const screen = "screen 1 300000 4000000 3"
pub const camera = "camera 1 150000 2500000 1"
pub const file = "file 0 0 10000000 1"
pub const plain_camera = "camera 1 150000 1500000 1"
pub const layered_terms = "1 150000 1500000 1 layers=150000,500000,1500000"
pub const layered_camera = "camera {layered_terms}"

// An app that numbers its requests, and expects each to be accepted. A test that's about the
// numbers or a refusal uses its token, and writes out the requests.
pub data App { token: Text, last_number: Int = 0 }

// Opens a sender, and registers the streams with the numbers from 1 up.
pub fn App.new(streams: [Text]) -> App {
  reply = send("open 1\n")
  token =
    reply.strip_prefix("ok open 1 ")?.strip_suffix("\n") else panic("open was refused: {reply}")
  var app = App { token }
  for stream in streams { app.change("register", stream) }
  app
}

pub fn App.change(edit self, verb: Str, words: Str) {
  @last_number += 1
  expect send("{verb} {@last_number} {@token} {words}") == "ok {verb} {@last_number}\n"
}

// Returns the streams' lines in the answer, with commas between them.
pub fn App.estimate(edit self, rate: Int) -> Text {
  @last_number += 1
  reply = send("estimate {@last_number} {@token} {rate}")
  lines = reply.lines()
  expect lines[0] == "ok estimate {@last_number} {rate}"
  lines[1..].join(", ")
}

// Sends one datagram from another machine, and returns the reply. The server is at 10.0.0.1.
pub fn send_from(machine: TestHost, request: Str) -> Text {
  machine.run_function(() => {
    :ok(socket) = Udp.connect("10.0.0.1", 8090) else panic("the network is up")
    var reply = List<u8>()
    expect Udp.write(socket, request) is :sent
    expect tasks.limit_waits(1s, () => Udp.receive(socket, edit reply, 65_000)) is :ok(_, _)
    reply.utf8_lossy()
  })
}

pub fn run_short_of_memory() {
  runtime.simulate_memory_shortage(true)
  expect send("open 1") == "error open 1 out_of_memory\n"
}
