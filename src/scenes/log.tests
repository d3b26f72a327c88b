// What the log says about each division.
import server/scenarios { checkpoint }
import ./helpers { App, audio, camera, screen, send, with_server }

with scenarios

test "each division and each paused stream is logged once, without the whole token" {
  with_server(() => {
    token = App([audio, camera, screen]).token
    since = checkpoint()
    for _ in 0..2 { _ = send("estimate 7 {token} 100000") }
    sender = "sender=\"127.0.0.1/{token.first_bytes(8)}\""
    paused = "warn: paused for lack of capacity {sender}"
    rates = `rates="audio:64000"`
    expect since.log_lines() == [
      "info: divided {sender} number=7 estimate=100000 allocated=64000 paused=2 {rates}",
      "{paused} stream=\"camera\" number=7 estimate=100000 priority=1 minimum=150000",
      "{paused} stream=\"screen\" number=7 estimate=100000 priority=1 minimum=300000",
    ]
  })
}

test "a division that pauses nothing is logged too, and a refused estimate isn't" {
  with_server(() => {
    token = App([audio, camera, screen]).token
    since = checkpoint()
    _ = send("estimate 7 {token} 2064000")
    expect send("estimate 6 {token} 100000") == "error estimate 6 stale\n"
    sender = "sender=\"127.0.0.1/{token.first_bytes(8)}\""
    rates = `rates="audio:64000 camera:500000 screen:1500000"`
    expect since.log_lines()
      == ["info: divided {sender} number=7 estimate=2064000 allocated=2064000 paused=0 {rates}"]
  })
}

test "the log doesn't blame capacity for a held stream, or for one that's below it" {
  with_server(() => {
    var app = App(["large 1 900 900 1", "small 1 10 20 1 hold=1", "file 0 5 9 1"])
    _ = app.estimate(0)
    since = checkpoint()
    _ = app.estimate(100)
    sender = "sender=\"127.0.0.1/{app.token.first_bytes(8)}\""
    numbers = "number=5 estimate=100"
    expect since.log_lines()[1..] == [
      "warn: paused for lack of capacity {sender} stream=\"large\" {numbers} priority=1 minimum=900",
      "warn: held paused {sender} stream=\"small\" {numbers} priority=1 minimum=10",
      "warn: paused below a held stream {sender} stream=\"file\" {numbers} priority=0 minimum=5",
    ]
  })
}

test "the log has every rate of the largest sender" {
  with_server(() => {
    token = App([]).token
    rate = 1_000_000_000_000 / 256
    names = List.filled_by(256, number => number.zero_pad(64))
    for number, name in names {
      expect send("register {number} {token} {name} 0 {rate} {rate} 1").starts_with("ok")
    }

    since = checkpoint()
    _ = send("estimate 1 {token} 1000000000000")
    expect since.was_logged(names.map(name => "{name}:{rate}").join(" "))
  })
}
