// These tests run the real main on a simulated network and clock.
import server/scenarios { checkpoint, send_sigterm }
import ./scenes/helpers {
  App, audio, camera, file, layered_camera, layered_terms, plain_camera, screen, send, with_server,
}

with scenarios

test "a call's streams are divided as its estimates and registrations change" {
  with_server(() => {
    token = App([audio, camera, screen]).token
    expect send("estimate 1 {token} 2064000").lines() == [
      "ok estimate 1 2064000",
      "audio 64000 running",
      "camera 500000 running",
      "screen 1500000 running",
    ]
    expect send("estimate 2 {token} 400000")
      == "ok estimate 2 400000\naudio 64000 running\ncamera 336000 running\nscreen 0 paused\n"

    expect send("remove 4 {token} camera") == "ok remove 4\n"
    expect send("register 5 {token} audio 2 8000 16000 1") == "ok register 5\n"
    expect send("estimate 3 {token} 400000")
      == "ok estimate 3 400000\naudio 16000 running\nscreen 384000 running\n"
  })
}

test "a layered camera leaves the rest to a screen, until its next layer's turn comes" {
  with_server(() => {
    var app = App([audio, layered_camera, screen])
    expect app.estimate(1800000)
      == "audio 64000 running, camera 150000 running, screen 1586000 running"
    expect app.estimate(2063998)
      == "audio 64000 running, camera 150000 running, screen 1849998 running"
    expect app.estimate(2063999)
      == "audio 64000 running, camera 500000 running, screen 1499999 running"
  })
}

test "four cameras get the layers that fit, and a lower priority gets what they can't use" {
  with_server(() => {
    var app = App([audio])
    for name in ["a", "b", "c", "d"] { app.change("register", "{name} {layered_terms}") }
    cameras = "a 500000 running, b 500000 running, c 500000 running, d 150000 running"
    expect app.estimate(1900000) == "audio 64000 running, {cameras}"
    app.change("register", file)
    expect app.estimate(1900000) == "audio 64000 running, {cameras}, file 186000 running"
  })
}

test "a paused screen is held twice, and the camera has its room meanwhile" {
  with_server(() => {
    var app = App([audio, plain_camera, "{screen} hold=2"])
    all_running = "audio 50000 running, camera 150000 running, screen 300000 running"
    expect app.estimate(500000) == all_running
    expect app.estimate(400000) == "audio 64000 running, camera 336000 running, screen 0 paused"
    for _ in 0..2 {
      expect app.estimate(500000)
        == "audio 64000 running, camera 436000 running, screen 0 paused held"
    }

    expect app.estimate(500000) == all_running
  })
}

test "only new estimates count toward a hold, and one that doesn't hold the stream ends its run" {
  with_server(() => {
    token = App(["{screen} hold=2"]).token
    expect send("estimate 1 {token} 100000") == "ok estimate 1 100000\nscreen 0 paused\n"
    for _ in 0..3 {
      expect send("estimate 2 {token} 400000") == "ok estimate 2 400000\nscreen 0 paused held\n"
    }

    expect send("estimate 1 {token} 100000") == "error estimate 1 stale\n"
    expect send("estimate 3 {token} 400000") == "ok estimate 3 400000\nscreen 0 paused held\n"
    expect send("estimate 4 {token} 299999") == "ok estimate 4 299999\nscreen 0 paused\n"
    expect send("estimate 5 {token} 400000") == "ok estimate 5 400000\nscreen 0 paused held\n"
    expect send("estimate 6 {token} 400000") == "ok estimate 6 400000\nscreen 0 paused held\n"
    for _ in 0..2 {
      expect send("estimate 7 {token} 400000") == "ok estimate 7 400000\nscreen 400000 running\n"
    }
  })
}

test "a layered camera falls at once, and after its hold rises as far as it can" {
  with_server(() => {
    var app = App(["{layered_camera} hold=1"])
    path = [
      (200000, "150000 running"),
      (600000, "150000 running held"),
      (2000000, "1500000 running"),
      (1499999, "500000 running"),
      (2000000, "500000 running held"),
      (149999, "0 paused"),
      (2000000, "0 paused held"),
      (2000000, "1500000 running"),
    ]
    for (estimate, outcome) in path { expect app.estimate(estimate) == "camera {outcome}" }
  })
}

test "registering a stream again keeps its run of held answers, and removing it forgets them" {
  with_server(() => {
    var app = App(["{layered_camera} hold=2"])
    heavier = "camera 1 150000 1500000 5 layers=150000,500000,1500000 hold=2"
    expect app.estimate(200000) == "camera 150000 running"
    expect app.estimate(600000) == "camera 150000 running held"
    app.change("register", heavier)
    expect app.estimate(600000) == "camera 150000 running held"
    expect app.estimate(600000) == "camera 500000 running"
    expect app.estimate(2000000) == "camera 500000 running held"
    app.change("remove", "camera")
    app.change("register", heavier)
    expect app.estimate(2000000) == "camera 1500000 running"
    app.change("register", plain_camera)
    expect app.estimate(600000) == "camera 600000 running"
  })
}

test "a stream that's given a hold while it's paused waits, until its hold is lowered" {
  with_server(() => {
    var app = App([screen])
    expect app.estimate(0) == "screen 0 paused"
    app.change("register", "{screen} hold=5")
    for _ in 0..3 { expect app.estimate(400000) == "screen 0 paused held" }
    app.change("register", "{screen} hold=2")
    expect app.estimate(400000) == "screen 400000 running"
  })
}

test "a running stream gets a higher minimum at once, and is held for the layers above it" {
  with_server(() => {
    var app = App(["{layered_camera} hold=5"])
    expect app.estimate(200000) == "camera 150000 running"
    expect app.estimate(600000) == "camera 150000 running held"
    app.change("register", "camera 1 500000 1500000 1 layers=500000,1500000 hold=5")
    expect app.estimate(600000) == "camera 500000 running"
    expect app.estimate(2000000) == "camera 500000 running held"
  })
}

test "the longest hold lasts for 1000 answers" {
  with_server(() => {
    var app = App(["{layered_camera} hold=1000"])
    expect app.estimate(200000) == "camera 150000 running"
    for _ in 0..1000 { expect app.estimate(600000) == "camera 150000 running held" }
    expect app.estimate(600000) == "camera 500000 running"
  })
}

test "what a capped stream can't use goes to the others, and then to a lower priority" {
  with_server(() => {
    var app = App([audio, camera, screen])
    first = "audio 64000 running"
    expect app.estimate(2064000) == "{first}, camera 500000 running, screen 1500000 running"
    app.change("cap", "screen 600000")
    expect app.estimate(2064000) == "{first}, camera 1400000 running, screen 600000 running"
    app.change("cap", "camera 200000")
    both_capped = "{first}, camera 200000 running, screen 600000 running"
    expect app.estimate(2064000) == both_capped
    app.change("register", file)
    expect app.estimate(2064000) == "{both_capped}, file 1200000 running"
    app.change("cap", "screen none")
    expect app.estimate(2064000)
      == "{first}, camera 200000 running, screen 1800000 running, file 0 running"
  })
}

test "a cap replaces the one before it, and never raises a maximum" {
  with_server(() => {
    var app = App([camera])
    app.change("cap", "camera none")
    app.change("cap", "camera 1000000")
    expect app.estimate(9000000) == "camera 1000000 running"
    expect app.estimate(700000) == "camera 700000 running"
    app.change("cap", "camera 2000000")
    expect app.estimate(9000000) == "camera 2000000 running"
    app.change("cap", "camera 3000000")
    expect app.estimate(9000000) == "camera 2500000 running"
  })
}

test "a layered camera gets the highest layer within its cap" {
  with_server(() => {
    var app = App([layered_camera, file])
    app.change("cap", "camera 1499999")
    expect app.estimate(2000000) == "camera 500000 running, file 1500000 running"
    app.change("cap", "camera 1500000")
    expect app.estimate(2000000) == "camera 1500000 running, file 500000 running"
    app.change("cap", "camera 499999")
    expect app.estimate(2000000) == "camera 150000 running, file 1850000 running"
  })
}

test "a camera falls to its cap at once, and is only held once the cap is lifted" {
  with_server(() => {
    var app = App(["{layered_camera} hold=2"])
    expect app.estimate(2000000) == "camera 1500000 running"
    app.change("cap", "camera 800000")
    for _ in 0..3 { expect app.estimate(2000000) == "camera 500000 running" }
    app.change("cap", "camera none")
    for _ in 0..2 { expect app.estimate(2000000) == "camera 500000 running held" }
    expect app.estimate(2000000) == "camera 1500000 running"
  })
}

test "registering a stream again keeps its cap, and removing it forgets the cap" {
  with_server(() => {
    var app = App([camera])
    app.change("cap", "camera 400000")
    app.change("register", "camera 1 200000 3000000 5")
    expect app.estimate(9000000) == "camera 400000 running"
    app.change("cap", "camera none")
    expect app.estimate(9000000) == "camera 3000000 running"
    app.change("cap", "camera 400000")
    app.change("remove", "camera")
    app.change("register", camera)
    expect app.estimate(9000000) == "camera 2500000 running"
  })
}

test "a capped stream keeps its place and its run of held answers" {
  with_server(() => {
    var app = App(["{layered_camera} hold=2", "still 1 5 5 1"])
    expect app.estimate(200000) == "camera 150000 running, still 5 running"
    expect app.estimate(2000000) == "camera 150000 running held, still 5 running"
    app.change("cap", "camera 500000")
    expect app.estimate(2000000) == "camera 150000 running held, still 5 running"
    expect app.estimate(2000000) == "camera 500000 running, still 5 running"
  })
}

test "a stop signal ends the server at once" {
  with_server(() => {
    _ = App([]).token
    since = checkpoint()
    send_sigterm()
    expect since.exit_codes() == [0] and checkpoint().at - since.at < 1000
  })
}
