// Measures a server's room, which is how many more streams it will take, after a crowd has left it.
import net
import tasks
import ./callers { Caller, long_named_streams }
import ./servers { loopback, max_senders, with_server }

// The owner allows this long for a closed sender's room to come back.
pub const grace = 15s

// The senders take turns among addresses 1 to `address_count`. Returns each one's address and
// token.
pub fn open_crowd(server: net.Port, size: Size, address_count: Int) -> List<(Int, Text)> {
  List.filled_by(size, at => {
    address = 1 + at % address_count
    (address, Caller(server, address).try_open() else panic("only {at} of a crowd could open"))
  })
}

pub fn close_crowd(server: net.Port, crowd: [(Int, Text)]) {
  for (address, token) in crowd {
    Caller(server, address).expect_reply("close 1 {token}", "ok close 1\n")
  }
}

// How many of the largest streams the server accepts before its first refusal.
pub fn room(server: net.Port) -> Int {
  streams = long_named_streams("1 1 10 1 layers=1,2,3,4,5,6,7,10")
  Caller(server).fill(streams).sum(sender => sender.stream_count)
}

pub fn expect_room(what: Str, room: Int, fresh_room: Int) {
  if fresh_room == 0 or 10 * room < 9 * fresh_room {
    panic("{what} left room for {room} streams, where a fresh server has room for {fresh_room}")
  }
}

// `turns` crowds open and close, in which each sender has an address of its own.
pub fn try_crowds(memory: Str, host: Str = loopback, turns: Int = 1) {
  room_left = with_server(memory, host, server => {
    for _ in 0..turns {
      close_crowd(server, open_crowd(server, max_senders, address_count: max_senders))
    }

    _ = tasks.sleep(grace)
    room(server)
  })

  crowds = turns.with_noun("crowd", "crowds")
  expect_room("{crowds} with {memory} on {host}", room_left, with_server(memory, host, room))
}
