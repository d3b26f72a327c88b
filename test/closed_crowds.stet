// Checks that the built server has its room back once a crowd has closed.
import net
import tasks
import ./callers { Caller }
import ./rooms
import ./servers { max_senders, with_server }

fn answer(number: Int, estimate: Int, camera: Str) -> Text {
  "ok estimate {number} {estimate}\naudio 64000 running\ncamera {camera}\n"
}

// Makes a call whose camera is held, and returns the server's room at its end. `meanwhile` runs in
// the middle of the hold.
fn room_after_call(server: net.Port, meanwhile: fn()) -> Int {
  app = Caller(server)
  token = app.open()
  camera = "camera 1 150000 1500000 1 layers=150000,500000,1500000 hold=2"
  app.expect_reply("register 1 {token} audio 2 32000 64000 1", "ok register 1\n")
  app.expect_reply("register 2 {token} {camera}", "ok register 2\n")
  app.expect_reply("estimate 1 {token} 300000", answer(1, 300000, "150000 running"))
  app.expect_reply("estimate 2 {token} 600000", answer(2, 600000, "150000 running held"))
  meanwhile()
  app.expect_reply("estimate 2 {token} 600000", answer(2, 600000, "150000 running held"))
  app.expect_reply("estimate 3 {token} 600000", answer(3, 600000, "150000 running held"))
  app.expect_reply("estimate 4 {token} 600000", answer(4, 600000, "500000 running"))
  rooms.room(server)
}

fn try_crowd_during_call() {
  room = with_server("16M", server => room_after_call(server, () => {
    rooms.close_crowd(server, rooms.open_crowd(server, max_senders - 1, address_count: 4))
    _ = tasks.sleep(rooms.grace)
  }))

  fresh_room = with_server("16M", server => room_after_call(server, () => {}))
  rooms.expect_room("a crowd during a call", room, fresh_room)
}

fn main() {
  _ = tasks.all(
    () => rooms.try_crowds("18M"),
    () => rooms.try_crowds("20M"),
    () => rooms.try_crowds("18M", turns: 3),
    () => rooms.try_crowds("16M", host: servers.wildcard_host()),
    try_crowd_during_call,
  )
}
