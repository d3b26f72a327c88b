// The checks of a server's room that are too slow for the gate. They take about six minutes:
//
//     stet build && PROGRAM=tmp/main stet run slow/crowds.stet
import net
import tasks
import ../test/callers { Caller, lines_of, long_named_streams }
import ../test/drawing
import ../test/rooms
import ../test/servers { max_senders, max_streams, with_server }

// Five minutes of silence, and then the wait for the next sweep.
const time_to_be_closed = 5m + 10s

fn try_silent_crowd() {
  room = with_server("16M", server => {
    _ = rooms.open_crowd(server, max_senders, address_count: 4)
    _ = tasks.sleep(time_to_be_closed + rooms.grace)
    rooms.room(server)
  })

  rooms.expect_room("a silent crowd", room, with_server("16M", rooms.room))
}

// Takes all the memory that it can. A few of one crowd keep its pages in use, a second one fills
// the maps of senders, the socket then hears from many new ports, and nobody reads the log.
fn try_estimates_after_crowds(server: net.Port) {
  callers = List.filled_by(5, address => Caller(server, address))
  streams = long_named_streams("1 1 8 1 layers=1,2,3,4,5,6,7,8")
  token = callers[0].open(streams)
  var first_crowd = List<Text>()
  while callers[0].try_open(streams[..10]) is some(other) { first_crowd.push(other) }
  for at, other in first_crowd {
    if at % 20 != 0 { callers[0].expect_reply("close 1 {other}", "ok close 1\n") }
  }

  _ = tasks.sleep(rooms.grace)
  for at in 0..max_senders - 500 { _ = callers[1 + at % 4].try_open() }
  while callers[0].try_open(streams) is not none {}
  for address in 5..40_000 { _ = Caller(server, address).ask("close 1 {token}") }

  paused = lines_of(max_streams, "0 paused")
  for number in 0..200 {
    callers[0].expect_reply("estimate {number} {token} 0", "ok estimate {number} 0\n{paused}")
  }
}

// The last two leave thousands of senders on a nearly full server that has the wildcard host.
// They need a plain build, since the gate's development build takes more memory for each value.
const seeds = [8, 9, 10, 11, 12, 13, 14, 15, 16, 17, 18, 19, 20, 141]

fn main() {
  _ = tasks.all(
    try_silent_crowd,
    () => with_server("16M", servers.wildcard_host(), log: :pipe, try_estimates_after_crowds),
    () => rooms.try_crowds("64M"),
    () => tasks.each_index(seeds.size, max_tasks: 4, at => drawing.try_crowd(seeds[at])),
  )
}
