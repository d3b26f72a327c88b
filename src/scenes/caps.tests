// What a cap does to later answers.
import server/scenarios
import ./helpers { App, audio, camera, file, layered_camera, screen, send, with_server }

with scenarios

test "what a capped stream can't use goes to the others, and then to a lower priority" {
  with_server(() => {
    var app = App([audio, camera, screen])
    first = "audio 64000 running"
    expect app.estimate(2064000) == "{first}, camera 500000 running, screen 1500000 running"
    app.change("cap", "screen 600000")
    expect app.estimate(2064000) == "{first}, camera 1400000 running, screen 600000 running"
    app.change("cap", "camera 200000")
    both_capped = "{first}, camera 200000 running, screen 600000 running"
    expect app.estimate(2064000) == both_capped
    app.change("register", file)
    expect app.estimate(2064000) == "{both_capped}, file 1200000 running"
    app.change("cap", "screen none")
    expect app.estimate(2064000)
      == "{first}, camera 200000 running, screen 1800000 running, file 0 running"
  })
}

test "a cap replaces the one before it, and never raises a maximum" {
  with_server(() => {
    var app = App([camera])
    app.change("cap", "camera none")
    app.change("cap", "camera 1000000")
    expect app.estimate(9000000) == "camera 1000000 running"
    expect app.estimate(700000) == "camera 700000 running"
    app.change("cap", "camera 2000000")
    expect app.estimate(9000000) == "camera 2000000 running"
    app.change("cap", "camera 3000000")
    expect app.estimate(9000000) == "camera 2500000 running"
  })
}

test "a cap above a maximum is kept, and applies once the maximum is higher" {
  with_server(() => {
    var app = App([camera])
    app.change("cap", "camera 3000000")
    expect app.estimate(9000000) == "camera 2500000 running"
    app.change("register", "camera 1 150000 4000000 1")
    expect app.estimate(9000000) == "camera 3000000 running"
  })
}

test "a layered camera gets the highest layer within its cap" {
  with_server(() => {
    var app = App([layered_camera, file])
    app.change("cap", "camera 1499999")
    expect app.estimate(2000000) == "camera 500000 running, file 1500000 running"
    app.change("cap", "camera 1500000")
    expect app.estimate(2000000) == "camera 1500000 running, file 500000 running"
    app.change("cap", "camera 499999")
    expect app.estimate(2000000) == "camera 150000 running, file 1850000 running"
  })
}

test "a camera falls to its cap at once, and is only held once the cap is lifted" {
  with_server(() => {
    var app = App(["{layered_camera} hold=2"])
    expect app.estimate(2000000) == "camera 1500000 running"
    app.change("cap", "camera 800000")
    for _ in 0..3 { expect app.estimate(2000000) == "camera 500000 running" }
    app.change("cap", "camera none")
    for _ in 0..2 { expect app.estimate(2000000) == "camera 500000 running held" }
    expect app.estimate(2000000) == "camera 1500000 running"
  })
}

test "a capped stream keeps its place and its run of held answers" {
  with_server(() => {
    var app = App(["{layered_camera} hold=2", "still 1 5 5 1"])
    expect app.estimate(200000) == "camera 150000 running, still 5 running"
    expect app.estimate(2000000) == "camera 150000 running held, still 5 running"
    app.change("cap", "camera 500000")
    expect app.estimate(2000000) == "camera 150000 running held, still 5 running"
    expect app.estimate(2000000) == "camera 500000 running, still 5 running"
  })
}

test "an answer ends the run of a held stream that's capped below its next layer" {
  with_server(() => {
    var app = App(["{layered_camera} hold=2"])
    expect app.estimate(200000) == "camera 150000 running"
    expect app.estimate(600000) == "camera 150000 running held"
    app.change("cap", "camera 400000")
    expect app.estimate(600000) == "camera 150000 running"
    app.change("cap", "camera none")
    for _ in 0..2 { expect app.estimate(600000) == "camera 150000 running held" }
    expect app.estimate(600000) == "camera 500000 running"
  })
}

test "a cap that's lifted before the next estimate doesn't end a run of held answers" {
  with_server(() => {
    var app = App(["{layered_camera} hold=2"])
    expect app.estimate(200000) == "camera 150000 running"
    expect app.estimate(600000) == "camera 150000 running held"
    app.change("cap", "camera 400000")
    app.change("cap", "camera none")
    expect app.estimate(600000) == "camera 150000 running held"
    expect app.estimate(600000) == "camera 500000 running"
  })
}

test "registering a stream again keeps its cap, and removing it forgets the cap" {
  with_server(() => {
    var app = App([camera])
    app.change("cap", "camera 400000")
    app.change("register", "camera 1 200000 3000000 5")
    expect app.estimate(9000000) == "camera 400000 running"
    app.change("cap", "camera none")
    expect app.estimate(9000000) == "camera 3000000 running"
    app.change("cap", "camera 400000")
    app.change("remove", "camera")
    app.change("register", camera)
    expect app.estimate(9000000) == "camera 2500000 running"
  })
}

test "a stream that's named none can be capped, and have its cap lifted" {
  with_server(() => {
    token = App(["none 1 1 10 1"]).token
    expect send("cap 2 {token} none 5") == "ok cap 2\n"
    expect send("estimate 1 {token} 20") == "ok estimate 1 20\nnone 5 running\n"
    expect send("cap 3 {token} none none") == "ok cap 3\n"
    expect send("estimate 2 {token} 20") == "ok estimate 2 20\nnone 10 running\n"
  })
}
