// How an estimate is divided among plain and layered streams.
import server/scenarios
import ./helpers {
  App, audio, camera, file, layered_camera, layered_terms, screen, send, with_server,
}

with scenarios

test "a call's streams are divided as its estimates and registrations change" {
  with_server(() => {
    token = App([audio, camera, screen]).token
    expect send("estimate 1 {token} 2064000").lines() == [
      "ok estimate 1 2064000",
      "audio 64000 running",
      "camera 500000 running",
      "screen 1500000 running",
    ]
    expect send("estimate 2 {token} 400000")
      == "ok estimate 2 400000\naudio 64000 running\ncamera 336000 running\nscreen 0 paused\n"

    expect send("remove 4 {token} camera") == "ok remove 4\n"
    expect send("register 5 {token} audio 2 8000 16000 1") == "ok register 5\n"
    expect send("estimate 3 {token} 400000")
      == "ok estimate 3 400000\naudio 16000 running\nscreen 384000 running\n"
  })
}

test "a layered camera leaves the rest to a screen, until its next layer's turn comes" {
  with_server(() => {
    var app = App([audio, layered_camera, screen])
    expect app.estimate(1800000)
      == "audio 64000 running, camera 150000 running, screen 1586000 running"
    expect app.estimate(2063998)
      == "audio 64000 running, camera 150000 running, screen 1849998 running"
    expect app.estimate(2063999)
      == "audio 64000 running, camera 500000 running, screen 1499999 running"
  })
}

test "four cameras get the layers that fit, and a lower priority gets what they can't use" {
  with_server(() => {
    var app = App([audio])
    for name in ["a", "b", "c", "d"] { app.change("register", "{name} {layered_terms}") }
    cameras = "a 500000 running, b 500000 running, c 500000 running, d 150000 running"
    expect app.estimate(1900000) == "audio 64000 running, {cameras}"
    app.change("register", file)
    expect app.estimate(1900000) == "audio 64000 running, {cameras}, file 186000 running"
  })
}
