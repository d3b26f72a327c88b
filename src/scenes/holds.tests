// Streams that wait before they rise.
import server/scenarios
import ./helpers { App, audio, camera, layered_camera, plain_camera, screen, send, with_server }

with scenarios

test "a paused screen is held twice, and the camera has its bandwidth meanwhile" {
  with_server(() => {
    var app = App([audio, plain_camera, "{screen} hold=2"])
    all_running = "audio 50000 running, camera 150000 running, screen 300000 running"
    expect app.estimate(500000) == all_running
    expect app.estimate(400000) == "audio 64000 running, camera 336000 running, screen 0 paused"
    for _ in 0..2 {
      expect app.estimate(500000)
        == "audio 64000 running, camera 436000 running, screen 0 paused held"
    }

    expect app.estimate(500000) == all_running
  })
}

test "only new estimates count toward a hold, and one that doesn't hold the stream ends its run" {
  with_server(() => {
    token = App(["{screen} hold=2"]).token
    expect send("estimate 1 {token} 100000") == "ok estimate 1 100000\nscreen 0 paused\n"
    for _ in 0..3 {
      expect send("estimate 2 {token} 400000") == "ok estimate 2 400000\nscreen 0 paused held\n"
    }

    expect send("estimate 1 {token} 100000") == "error estimate 1 stale\n"
    expect send("estimate 3 {token} 400000") == "ok estimate 3 400000\nscreen 0 paused held\n"
    expect send("estimate 4 {token} 299999") == "ok estimate 4 299999\nscreen 0 paused\n"
    expect send("estimate 5 {token} 400000") == "ok estimate 5 400000\nscreen 0 paused held\n"
    expect send("estimate 6 {token} 400000") == "ok estimate 6 400000\nscreen 0 paused held\n"
    for _ in 0..2 {
      expect send("estimate 7 {token} 400000") == "ok estimate 7 400000\nscreen 400000 running\n"
    }
  })
}

test "a layered camera falls at once, and after its hold rises as far as it can" {
  with_server(() => {
    var app = App(["{layered_camera} hold=1"])
    path = [
      (200000, "150000 running"),
      (600000, "150000 running held"),
      (2000000, "1500000 running"),
      (1499999, "500000 running"),
      (2000000, "500000 running held"),
      (149999, "0 paused"),
      (2000000, "0 paused held"),
      (2000000, "1500000 running"),
    ]
    for (estimate, outcome) in path { expect app.estimate(estimate) == "camera {outcome}" }
  })
}

test "registering a stream again keeps its run of held answers, and removing it forgets them" {
  with_server(() => {
    var app = App(["{layered_camera} hold=2"])
    heavier = "camera 1 150000 1500000 5 layers=150000,500000,1500000 hold=2"
    expect app.estimate(200000) == "camera 150000 running"
    expect app.estimate(600000) == "camera 150000 running held"
    app.change("register", heavier)
    expect app.estimate(600000) == "camera 150000 running held"
    expect app.estimate(600000) == "camera 500000 running"
    expect app.estimate(2000000) == "camera 500000 running held"
    app.change("remove", "camera")
    app.change("register", heavier)
    expect app.estimate(2000000) == "camera 1500000 running"
    app.change("register", plain_camera)
    expect app.estimate(600000) == "camera 600000 running"
  })
}

test "a stream that's given a hold while it's paused waits, until its hold is lowered" {
  with_server(() => {
    var app = App([screen])
    expect app.estimate(0) == "screen 0 paused"
    app.change("register", "{screen} hold=5")
    for _ in 0..3 { expect app.estimate(400000) == "screen 0 paused held" }
    app.change("register", "{screen} hold=2")
    expect app.estimate(400000) == "screen 400000 running"
  })
}

test "a plain stream that's given layers is held for those above its last rate" {
  with_server(() => {
    var app = App([camera])
    expect app.estimate(400000) == "camera 400000 running"
    app.change("register", "{layered_camera} hold=1")
    expect app.estimate(600000) == "camera 150000 running held"
    expect app.estimate(600000) == "camera 500000 running"
  })
}

test "a running stream gets a higher minimum at once, and is held for the layers above it" {
  with_server(() => {
    var app = App(["{layered_camera} hold=5"])
    expect app.estimate(200000) == "camera 150000 running"
    expect app.estimate(600000) == "camera 150000 running held"
    app.change("register", "camera 1 500000 1500000 1 layers=500000,1500000 hold=5")
    expect app.estimate(600000) == "camera 500000 running"
    expect app.estimate(2000000) == "camera 500000 running held"
  })
}

test "the longest hold lasts for 1000 answers" {
  with_server(() => {
    var app = App(["{layered_camera} hold=1000"])
    expect app.estimate(200000) == "camera 150000 running"
    for _ in 0..1000 { expect app.estimate(600000) == "camera 150000 running held" }
    expect app.estimate(600000) == "camera 500000 running"
  })
}
