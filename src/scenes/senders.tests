// Whose a sender is, and how long it stays open.
import server/scenarios { TestHost, host, udp_connect_to, wait }
import ./helpers { App, audio, camera, layered_camera, screen, send, send_from, with_server }

with scenarios

test "each sender gets a token of its own" {
  with_server(() => {
    token = App([]).token
    expect token.size == 32
    expect App([]).token != token
  })
}

test "a congestion controller may use a socket of its own" {
  with_server(() => {
    token = App([audio, camera, screen]).token
    udp_connect_to("controller", 8090)
    expect send("estimate 1 {token} 50000", "controller").contains("audio 50000 running")
  })
}

test "a token only works from the address that it was sent to" {
  with_server(() => {
    token = App([audio, camera, screen]).token
    thief = host("thief")
    expect send_from(thief, "estimate 1 {token} 50000") == "error estimate 1 unknown_sender\n"
    expect send_from(thief, "remove 4 {token} audio") == "error remove 4 unknown_sender\n"
    expect send_from(thief, "register 4 {token} a 9 0 9 1") == "error register 4 unknown_sender\n"
    expect send_from(thief, "close 1 {token}") == "ok close 1\n"
    expect send("estimate 1 {token} 50000")
      == "ok estimate 1 50000\naudio 50000 running\ncamera 0 paused\nscreen 0 paused\n"

    own = send_from(thief, "open 1").trim().trim_prefix("ok open 1 ")
    expect send_from(thief, "estimate 1 {own} 9") == "ok estimate 1 9\n"
    expect send("estimate 2 {own} 9") == "error estimate 2 unknown_sender\n"
  })
}

test "senders don't see each other's streams, even on one socket" {
  with_server(() => {
    (token, other) = (App([audio, camera, screen]).token, App([]).token)
    expect send("remove 1 {other} audio") == "ok remove 1\n"
    expect send("estimate 1 {other} 50000") == "ok estimate 1 50000\n"
    expect send("estimate 1 {token} 50000").contains("audio 50000 running")
  })
}

// What an outsider is told while another sender has these streams. It asks for the same names and
// numbers, and tries that sender's token too, which is only good at another address.
fn overheard(outsider: TestHost, secret_streams: [Text]) -> List<Text> {
  owner = App([]).token
  for number, stream in secret_streams {
    expect send("register {number} {owner} {stream}") == "ok register {number}\n"
    expect send("estimate {number} {owner} 100").starts_with("ok")
  }

  own = send_from(outsider, "open 1").trim().trim_prefix("ok open 1 ")
  [owner, own].flat_map(token => {
    requests = [
      "estimate 0 {token} 100",
      "register 0 {token} audio 0 10 90 1",
      "remove 1 {token} camera",
      "estimate 1 {token} 50",
      "estimate 0 {token} 100",
      "close 0 {token}",
    ]
    requests.map(request => send_from(outsider, request))
  })
}

test "no reply depends on another sender's streams" {
  with_server(() => {
    outsider = host("outsider")
    expect overheard(outsider, ["audio 9 70 80 5", "camera 1 40 50 1"]) == overheard(outsider, [])
  })
}

// A sender is packed whenever another is saved, so this one is unpacked for each request.
test "a sender forgets nothing when another's requests come between its own" {
  with_server(() => {
    token = App([]).token
    var other = App([audio])
    held_answer = "ok estimate 2 2000000\naudio 64000 running\ncamera 150000 running held\n"
    exchanges: List<(Text, Text)> = [
      ("register 1 {token} {layered_camera} hold=1", "ok register 1\n"),
      ("register 2 {token} {audio}", "ok register 2\n"),
      ("cap 3 {token} camera 600000", "ok cap 3\n"),
      (
        "estimate 1 {token} 300000",
        "ok estimate 1 300000\naudio 64000 running\ncamera 150000 running\n",
      ),
      ("estimate 2 {token} 2000000", held_answer),
      ("remove 4 {token} audio", "ok remove 4\n"),
      ("remove 4 {token} audio", "ok remove 4\n"),
      ("estimate 2 {token} 2000000", held_answer),
      ("estimate 3 {token} 2000000", "ok estimate 3 2000000\ncamera 500000 running\n"),
    ]
    for (request, reply) in exchanges {
      expect send(request) == reply
      expect other.estimate(50000) == "audio 50000 running"
    }
  })
}

test "a closed sender is gone, and closing it again does no harm" {
  with_server(() => {
    token = App([audio, camera, screen]).token
    for _ in 0..2 { expect send("close 1 {token}") == "ok close 1\n" }
    expect send("estimate 1 {token} 9") == "error estimate 1 unknown_sender\n"
    expect send("register 4 {token} a 0 0 0 1") == "error register 4 unknown_sender\n"
  })
}

test "a sender is closed after five minutes of silence, and one that keeps talking isn't" {
  with_server(() => {
    (silent, talking) = (App([audio, camera, screen]).token, App([audio, camera, screen]).token)
    wait(290s)
    expect send("estimate 1 {talking} 50000").contains("audio 50000 running")
    wait(21s)
    expect send("estimate 1 {silent} 50000") == "error estimate 1 unknown_sender\n"
    expect send("estimate 2 {talking} 50000").contains("audio 50000 running")
  })
}

test "late requests don't keep a sender open" {
  with_server(() => {
    token = App([audio, camera, screen]).token
    wait(290s)
    expect send("remove 1 {token} audio") == "error remove 1 stale\n"
    wait(21s)
    expect send("estimate 1 {token} 50000") == "error estimate 1 unknown_sender\n"
  })
}
