// Runs the built server over real sockets, with the largest sender and as many senders as one
// address may have. PROGRAM is the server's path, and PORT is a free port.
import exec
import net
import settings
import tasks
import unix

const max_rate = 1_000_000_000_000
const max_streams = 256
const max_senders_per_address = 5_000
const socket_count = 50

fn connect(port: net.Port) -> net.Socket {
  :ok(socket) = Udp.connect("127.0.0.1", port) else panic("couldn't open a socket")
  socket
}

fn ask(socket: net.Socket, request: Str) -> Text {
  var reply = List<u8>()
  if Udp.write(socket, request) is not :sent { panic("couldn't send {request}") }
  if tasks.limit_waits(20s, () => Udp.receive(socket, edit reply, 65_000)) is not :ok(_, _) {
    panic("no reply to {request}")
  }

  reply.utf8_lossy()
}

fn expect_reply(socket: net.Socket, request: Str, expected: Str) {
  reply = ask(socket, request)
  if reply != expected { panic("{request} was answered with {reply}") }
}

fn open(socket: net.Socket) -> Text {
  reply = ask(socket, "open 0")
  reply.trim().strip_prefix("ok open 0 ") else panic("open was answered with {reply}")
}

// Each stream has the longest name and a priority of its own, and needs 1/256 of the largest rate.
fn try_largest_sender(socket: net.Socket) {
  token = open(socket)
  minimum = max_rate / max_streams
  var all_running = "ok estimate 1 {max_rate}\n", all_paused = "ok estimate 2 0\n"
  for number in 0..max_streams {
    name = number.zero_pad(64)
    stream = "{name} {255 - number} {minimum} {max_rate} 1000"
    expect_reply(socket, "register {number} {token} {stream}", "ok register {number}\n")
    all_running.add("{name} {minimum} running\n")
    all_paused.add("{name} 0 paused\n")
  }

  expect_reply(socket, "estimate 1 {token} {max_rate}", all_running)
  expect_reply(socket, "estimate 2 {token} 0", all_paused)
  expect_reply(socket, "close 0 {token}", "ok close 0\n")
}

fn try_call(socket: net.Socket, audio_rate: Int) {
  token = open(socket)
  expect_reply(socket, "register 1 {token} audio 1 {audio_rate} {audio_rate} 1", "ok register 1\n")
  expect_reply(socket, "register 2 {token} camera 0 100000 900000 1", "ok register 2\n")
  for number in 0..5 {
    camera_rate = number * 50_000
    camera = if camera_rate < 100_000 { "0 paused" } else { "{camera_rate} running" }
    estimate = audio_rate + camera_rate
    expect_reply(
      socket,
      "estimate {number} {token} {estimate}",
      "ok estimate {number} {estimate}\naudio {audio_rate} running\ncamera {camera}\n",
    )
  }
}

fn main() {
  program = Env.get("PROGRAM") else panic("PROGRAM isn't set")
  port = settings.port("PORT") else panic("PORT isn't set")
  command = exec.any_program(program, ["--listen", "127.0.0.1:{port}"])
  :started(server) =
    exec.start(command, exec.Start { output: :pipe }) else panic("the server didn't start")
  if Exec.stream(server, :output)?.next() is none { panic("the server didn't start") }

  try_largest_sender(connect(port))
  tasks.each_index(socket_count, at => {
    socket = connect(port)
    for serial in at..max_senders_per_address by socket_count { try_call(socket, 30_000 + serial) }
  })

  expect_reply(connect(port), "open 0", "error open 0 too_many_senders\n")

  // On Windows, :term is a kill.
  stopped = exec.stop(server, :term, 10s)
  if stopped is not :exited(0) and Process.system() is not :windows {
    panic("the server didn't stop cleanly")
  }
}
