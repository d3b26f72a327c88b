// The checks of a server's room that are too slow for the gate. They take about six minutes:
//
//     stet build && PROGRAM=tmp/main stet run slow/crowds.stet
import tasks
import ../test/drawing
import ../test/rooms { max_senders, with_server }

// Five minutes of silence, and then the wait for the next sweep.
const time_to_be_closed = 5m + 10s

fn try_silent_crowd() {
  room = with_server("16M", server => {
    _ = rooms.open_crowd(server, max_senders, address_count: 4)
    _ = tasks.sleep(time_to_be_closed + rooms.grace)
    rooms.room(server)
  })

  rooms.expect_room("a silent crowd", room, with_server("16M", rooms.room))
}

// The last two leave thousands of senders on a nearly full server that listens on every address.
// They need a plain build, since the gate's development build takes more memory for each value.
const seeds = [8, 9, 10, 11, 12, 13, 14, 15, 16, 17, 18, 19, 20, 141]

fn main() {
  _ = tasks.all(
    try_silent_crowd,
    () => rooms.try_crowds("64M"),
    () => tasks.each_index(seeds.size, max_tasks: 4, at => drawing.try_crowd(seeds[at])),
  )
}
