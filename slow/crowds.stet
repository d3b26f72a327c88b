// The checks of a server's room that are too slow for the gate. They take about six minutes:
//
//     stet build && PROGRAM=tmp/main stet run slow/crowds.stet
import tasks
import ../test/rooms { max_senders, with_server }

// Five minutes of silence, and then the wait for the next sweep.
const time_to_be_closed = 5m + 10s

fn try_silent_crowd() {
  room = with_server("16M", server => {
    _ = rooms.open_crowd(server, max_senders, address_count: 4)
    _ = tasks.sleep(time_to_be_closed + rooms.grace)
    rooms.room(server)
  })

  rooms.expect_room("a silent crowd", room, with_server("16M", rooms.room))
}

fn main() {
  _ = tasks.all(try_silent_crowd, () => rooms.try_crowds("64M"))
}
