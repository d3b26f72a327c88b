// These tests run the real main on a simulated network and clock.
import server/scenarios { TestHost, checkpoint, host, send_sigterm, udp_connect_to, wait }
import ./scenes/helpers {
  App, audio, camera, file, layered_camera, layered_terms, plain_camera, run_short_of_memory,
  screen, send, send_from, with_server,
}

with scenarios

test "each sender gets a token of its own" {
  with_server(() => {
    token = App([]).token
    expect token.size == 32
    expect App([]).token != token
  })
}

test "a call's streams are divided as its estimates and registrations change" {
  with_server(() => {
    token = App([audio, camera, screen]).token
    expect send("estimate 1 {token} 2064000").lines() == [
      "ok estimate 1 2064000",
      "audio 64000 running",
      "camera 500000 running",
      "screen 1500000 running",
    ]
    expect send("estimate 2 {token} 400000")
      == "ok estimate 2 400000\naudio 64000 running\ncamera 336000 running\nscreen 0 paused\n"

    expect send("remove 4 {token} camera") == "ok remove 4\n"
    expect send("register 5 {token} audio 2 8000 16000 1") == "ok register 5\n"
    expect send("estimate 3 {token} 400000")
      == "ok estimate 3 400000\naudio 16000 running\nscreen 384000 running\n"
  })
}

test "a late copy of a registration doesn't bring a removed stream back" {
  with_server(() => {
    token = App([]).token
    registration = "register 1 {token} audio 0 10 20 1"
    for _ in 0..2 { expect send(registration) == "ok register 1\n" }
    for _ in 0..2 { expect send("remove 2 {token} audio") == "ok remove 2\n" }
    expect send(registration) == "error register 1 stale\n"
    expect send("register 2 {token} audio 0 10 20 1") == "error register 2 stale\n"
    expect send("estimate 1 {token} 100") == "ok estimate 1 100\n"
  })
}

test "a repeated estimate gets the same answer, and a late one gets none" {
  with_server(() => {
    token = App([audio, camera, screen]).token
    answer = send("estimate 5 {token} 400000")
    expect send("remove 4 {token} camera") == "ok remove 4\n"
    expect send("estimate 5 {token} 400000") == answer
    expect send("estimate 5 {token} 1000") == "error estimate 5 stale\n"
    expect send("estimate 4 {token} 400000") == "error estimate 4 stale\n"
    expect not send("estimate 6 {token} 400000").contains("camera")
  })
}

test "a repeated estimate lists its streams as they were, even one that has left and come back" {
  with_server(() => {
    token = App([audio, camera, screen]).token
    answer = send("estimate 1 {token} 2064000")
    expect send("remove 4 {token} camera") == "ok remove 4\n"
    expect send("register 5 {token} camera 1 0 7 1") == "ok register 5\n"
    expect send("register 6 {token} camera 1 0 8 1") == "ok register 6\n"
    expect send("register 7 {token} screen 1 0 9 1") == "ok register 7\n"
    expect send("estimate 1 {token} 2064000") == answer
    expect send("estimate 2 {token} 2064000")
      == "ok estimate 2 2064000\naudio 64000 running\nscreen 9 running\ncamera 8 running\n"
  })
}

test "a repeated estimate lists its streams in their first order, whatever their priorities become" {
  with_server(() => {
    token = App([]).token
    for number, stream in ["low 0 10 20 1", "large 1 900 900 1", "small 1 10 20 1", "top 2 5 5 1"] {
      expect send("register {number} {token} {stream}") == "ok register {number}\n"
    }

    answer = "ok estimate 1 100\ntop 5 running\nsmall 20 running\nlarge 0 paused\nlow 0 paused\n"
    expect send("estimate 1 {token} 100") == answer
    expect send("register 4 {token} low 9 10 20 1") == "ok register 4\n"
    expect send("estimate 1 {token} 100") == answer
  })
}

test "senders don't see each other's streams, even on one socket" {
  with_server(() => {
    (token, other) = (App([audio, camera, screen]).token, App([]).token)
    expect send("remove 1 {other} audio") == "ok remove 1\n"
    expect send("estimate 1 {other} 50000") == "ok estimate 1 50000\n"
    expect send("estimate 1 {token} 50000").contains("audio 50000 running")
  })
}

test "a token only works from the address that it was sent to" {
  with_server(() => {
    token = App([audio, camera, screen]).token
    thief = host("thief")
    expect send_from(thief, "estimate 1 {token} 50000") == "error estimate 1 unknown_sender\n"
    expect send_from(thief, "remove 4 {token} audio") == "error remove 4 unknown_sender\n"
    expect send_from(thief, "register 4 {token} a 9 0 9 1") == "error register 4 unknown_sender\n"
    expect send_from(thief, "close 1 {token}") == "ok close 1\n"
    expect send("estimate 1 {token} 50000")
      == "ok estimate 1 50000\naudio 50000 running\ncamera 0 paused\nscreen 0 paused\n"

    own = send_from(thief, "open 1").trim().trim_prefix("ok open 1 ")
    expect send_from(thief, "estimate 1 {own} 9") == "ok estimate 1 9\n"
    expect send("estimate 2 {own} 9") == "error estimate 2 unknown_sender\n"
  })
}

// What an outsider is told while another sender has these streams. It asks for the same names and
// numbers, and tries that sender's token too, which is only good at another address.
fn overheard(outsider: TestHost, secret_streams: [Text]) -> List<Text> {
  owner = App([]).token
  for number, stream in secret_streams {
    expect send("register {number} {owner} {stream}") == "ok register {number}\n"
    expect send("estimate {number} {owner} 100").starts_with("ok")
  }

  own = send_from(outsider, "open 1").trim().trim_prefix("ok open 1 ")
  [owner, own].flat_map(token => {
    requests = [
      "estimate 0 {token} 100",
      "register 0 {token} audio 0 10 90 1",
      "remove 1 {token} camera",
      "estimate 1 {token} 50",
      "estimate 0 {token} 100",
      "close 0 {token}",
    ]
    requests.map(request => send_from(outsider, request))
  })
}

test "no reply depends on another sender's streams" {
  with_server(() => {
    outsider = host("outsider")
    expect overheard(outsider, ["audio 9 70 80 5", "camera 1 40 50 1"]) == overheard(outsider, [])
  })
}

test "a congestion controller may use a socket of its own" {
  with_server(() => {
    token = App([audio, camera, screen]).token
    udp_connect_to("controller", 8090)
    expect send("estimate 1 {token} 50000", "controller").contains("audio 50000 running")
  })
}

test "a closed sender is gone, and closing it again does no harm" {
  with_server(() => {
    token = App([audio, camera, screen]).token
    for _ in 0..2 { expect send("close 1 {token}") == "ok close 1\n" }
    expect send("estimate 1 {token} 9") == "error estimate 1 unknown_sender\n"
    expect send("register 4 {token} a 0 0 0 1") == "error register 4 unknown_sender\n"
  })
}

test "a sender is closed after five minutes of silence, and one that keeps talking isn't" {
  with_server(() => {
    (silent, talking) = (App([audio, camera, screen]).token, App([audio, camera, screen]).token)
    wait(290s)
    expect send("estimate 1 {talking} 50000").contains("audio 50000 running")
    wait(21s)
    expect send("estimate 1 {silent} 50000") == "error estimate 1 unknown_sender\n"
    expect send("estimate 2 {talking} 50000").contains("audio 50000 running")
  })
}

test "late requests don't keep a sender open" {
  with_server(() => {
    token = App([audio, camera, screen]).token
    wait(290s)
    expect send("remove 1 {token} audio") == "error remove 1 stale\n"
    wait(21s)
    expect send("estimate 1 {token} 50000") == "error estimate 1 unknown_sender\n"
  })
}

test "a full sender can still change and remove streams" {
  with_server(() => {
    token = App([]).token
    for n in 0..256 {
      expect send("register {n} {token} s{n} 0 1 1 1").starts_with("ok")
    }

    expect send("register 300 {token} more 0 1 1 1") == "error register 300 too_many_streams\n"
    expect send("register 301 {token} s0 0 2 2 1") == "ok register 301\n"
    expect send("remove 302 {token} s1") == "ok remove 302\n"
    expect send("register 303 {token} more 0 1 1 1") == "ok register 303\n"
    expect send("estimate 1 {token} 1000").count("running") == 256
  })
}

test "a layered camera leaves the rest to a screen, until its next layer's turn comes" {
  with_server(() => {
    var app = App([audio, layered_camera, screen])
    expect app.estimate(1800000)
      == "audio 64000 running, camera 150000 running, screen 1586000 running"
    expect app.estimate(2063998)
      == "audio 64000 running, camera 150000 running, screen 1849998 running"
    expect app.estimate(2063999)
      == "audio 64000 running, camera 500000 running, screen 1499999 running"
  })
}

test "four cameras get the layers that fit, and a lower priority gets what they can't use" {
  with_server(() => {
    var app = App([audio])
    for name in ["a", "b", "c", "d"] { app.change("register", "{name} {layered_terms}") }
    cameras = "a 500000 running, b 500000 running, c 500000 running, d 150000 running"
    expect app.estimate(1900000) == "audio 64000 running, {cameras}"
    app.change("register", file)
    expect app.estimate(1900000) == "audio 64000 running, {cameras}, file 186000 running"
  })
}

test "a paused screen is held twice, and the camera has its room meanwhile" {
  with_server(() => {
    var app = App([audio, plain_camera, "{screen} hold=2"])
    all_running = "audio 50000 running, camera 150000 running, screen 300000 running"
    expect app.estimate(500000) == all_running
    expect app.estimate(400000) == "audio 64000 running, camera 336000 running, screen 0 paused"
    for _ in 0..2 {
      expect app.estimate(500000)
        == "audio 64000 running, camera 436000 running, screen 0 paused held"
    }

    expect app.estimate(500000) == all_running
  })
}

test "only new estimates count toward a hold, and one that doesn't hold the stream ends its run" {
  with_server(() => {
    token = App(["{screen} hold=2"]).token
    expect send("estimate 1 {token} 100000") == "ok estimate 1 100000\nscreen 0 paused\n"
    for _ in 0..3 {
      expect send("estimate 2 {token} 400000") == "ok estimate 2 400000\nscreen 0 paused held\n"
    }

    expect send("estimate 1 {token} 100000") == "error estimate 1 stale\n"
    expect send("estimate 3 {token} 400000") == "ok estimate 3 400000\nscreen 0 paused held\n"
    expect send("estimate 4 {token} 299999") == "ok estimate 4 299999\nscreen 0 paused\n"
    expect send("estimate 5 {token} 400000") == "ok estimate 5 400000\nscreen 0 paused held\n"
    expect send("estimate 6 {token} 400000") == "ok estimate 6 400000\nscreen 0 paused held\n"
    for _ in 0..2 {
      expect send("estimate 7 {token} 400000") == "ok estimate 7 400000\nscreen 400000 running\n"
    }
  })
}

test "a layered camera falls at once, and after its hold rises as far as it can" {
  with_server(() => {
    var app = App(["{layered_camera} hold=1"])
    path = [
      (200000, "150000 running"),
      (600000, "150000 running held"),
      (2000000, "1500000 running"),
      (1499999, "500000 running"),
      (2000000, "500000 running held"),
      (149999, "0 paused"),
      (2000000, "0 paused held"),
      (2000000, "1500000 running"),
    ]
    for (estimate, outcome) in path { expect app.estimate(estimate) == "camera {outcome}" }
  })
}

test "registering a stream again keeps its run of held answers, and removing it forgets them" {
  with_server(() => {
    var app = App(["{layered_camera} hold=2"])
    heavier = "camera 1 150000 1500000 5 layers=150000,500000,1500000 hold=2"
    expect app.estimate(200000) == "camera 150000 running"
    expect app.estimate(600000) == "camera 150000 running held"
    app.change("register", heavier)
    expect app.estimate(600000) == "camera 150000 running held"
    expect app.estimate(600000) == "camera 500000 running"
    expect app.estimate(2000000) == "camera 500000 running held"
    app.change("remove", "camera")
    app.change("register", heavier)
    expect app.estimate(2000000) == "camera 1500000 running"
    app.change("register", plain_camera)
    expect app.estimate(600000) == "camera 600000 running"
  })
}

test "a stream that's given a hold while it's paused waits, until its hold is lowered" {
  with_server(() => {
    var app = App([screen])
    expect app.estimate(0) == "screen 0 paused"
    app.change("register", "{screen} hold=5")
    for _ in 0..3 { expect app.estimate(400000) == "screen 0 paused held" }
    app.change("register", "{screen} hold=2")
    expect app.estimate(400000) == "screen 400000 running"
  })
}

test "a running stream gets a higher minimum at once, and is held for the layers above it" {
  with_server(() => {
    var app = App(["{layered_camera} hold=5"])
    expect app.estimate(200000) == "camera 150000 running"
    expect app.estimate(600000) == "camera 150000 running held"
    app.change("register", "camera 1 500000 1500000 1 layers=500000,1500000 hold=5")
    expect app.estimate(600000) == "camera 500000 running"
    expect app.estimate(2000000) == "camera 500000 running held"
  })
}

test "the longest hold lasts for 1000 answers" {
  with_server(() => {
    var app = App(["{layered_camera} hold=1000"])
    expect app.estimate(200000) == "camera 150000 running"
    for _ in 0..1000 { expect app.estimate(600000) == "camera 150000 running held" }
    expect app.estimate(600000) == "camera 500000 running"
  })
}

test "what a capped stream can't use goes to the others, and then to a lower priority" {
  with_server(() => {
    var app = App([audio, camera, screen])
    first = "audio 64000 running"
    expect app.estimate(2064000) == "{first}, camera 500000 running, screen 1500000 running"
    app.change("cap", "screen 600000")
    expect app.estimate(2064000) == "{first}, camera 1400000 running, screen 600000 running"
    app.change("cap", "camera 200000")
    both_capped = "{first}, camera 200000 running, screen 600000 running"
    expect app.estimate(2064000) == both_capped
    app.change("register", file)
    expect app.estimate(2064000) == "{both_capped}, file 1200000 running"
    app.change("cap", "screen none")
    expect app.estimate(2064000)
      == "{first}, camera 200000 running, screen 1800000 running, file 0 running"
  })
}

test "a cap replaces the one before it, and never raises a maximum" {
  with_server(() => {
    var app = App([camera])
    app.change("cap", "camera none")
    app.change("cap", "camera 1000000")
    expect app.estimate(9000000) == "camera 1000000 running"
    expect app.estimate(700000) == "camera 700000 running"
    app.change("cap", "camera 2000000")
    expect app.estimate(9000000) == "camera 2000000 running"
    app.change("cap", "camera 3000000")
    expect app.estimate(9000000) == "camera 2500000 running"
  })
}

test "a layered camera gets the highest layer within its cap" {
  with_server(() => {
    var app = App([layered_camera, file])
    app.change("cap", "camera 1499999")
    expect app.estimate(2000000) == "camera 500000 running, file 1500000 running"
    app.change("cap", "camera 1500000")
    expect app.estimate(2000000) == "camera 1500000 running, file 500000 running"
    app.change("cap", "camera 499999")
    expect app.estimate(2000000) == "camera 150000 running, file 1850000 running"
  })
}

test "a camera falls to its cap at once, and is only held once the cap is lifted" {
  with_server(() => {
    var app = App(["{layered_camera} hold=2"])
    expect app.estimate(2000000) == "camera 1500000 running"
    app.change("cap", "camera 800000")
    for _ in 0..3 { expect app.estimate(2000000) == "camera 500000 running" }
    app.change("cap", "camera none")
    for _ in 0..2 { expect app.estimate(2000000) == "camera 500000 running held" }
    expect app.estimate(2000000) == "camera 1500000 running"
  })
}

test "registering a stream again keeps its cap, and removing it forgets the cap" {
  with_server(() => {
    var app = App([camera])
    app.change("cap", "camera 400000")
    app.change("register", "camera 1 200000 3000000 5")
    expect app.estimate(9000000) == "camera 400000 running"
    app.change("cap", "camera none")
    expect app.estimate(9000000) == "camera 3000000 running"
    app.change("cap", "camera 400000")
    app.change("remove", "camera")
    app.change("register", camera)
    expect app.estimate(9000000) == "camera 2500000 running"
  })
}

test "a cap is numbered with the other changes, and doesn't alter a repeated estimate" {
  with_server(() => {
    token = App([camera]).token
    first_answer = "ok estimate 1 2000000\ncamera 2000000 running\n"
    expect send("estimate 1 {token} 2000000") == first_answer
    for _ in 0..2 { expect send("cap 3 {token} camera 400000") == "ok cap 3\n" }
    expect send("cap 2 {token} camera none") == "error cap 2 stale\n"
    expect send("cap 3 {token} camera 500000") == "error cap 3 stale\n"
    expect send("remove 3 {token} camera") == "error remove 3 stale\n"
    expect send("estimate 1 {token} 2000000") == first_answer
    expect send("estimate 2 {token} 2000000") == "ok estimate 2 2000000\ncamera 400000 running\n"
  })
}

test "a cap is refused for a wrong name, word or address, but not for lack of memory" {
  with_server(() => {
    token = App([camera]).token
    run_short_of_memory()
    for words in ["screen 400000", "screen none"] {
      expect send("cap 2 {token} {words}") == "error cap 2 unknown_stream\n"
    }

    for words in ["camera", "camera 400000 1", "camera -1", "camera 1000000000001", "camera off"] {
      expect send("cap 2 {token} {words}") == "error cap 2 bad_request\n"
    }

    expect send_from(host("thief"), "cap 2 {token} camera 300000") == "error cap 2 unknown_sender\n"
    expect send("cap 2 {token} camera 400000") == "ok cap 2\n"
    expect send("estimate 1 {token} 2000000") == "ok estimate 1 2000000\ncamera 400000 running\n"
  })
}

test "a cap may meet a minimum, but one below it is refused and doesn't use up its number" {
  with_server(() => {
    (stream, uncapped) = each((camera, 2000000), (layered_camera, 1500000))
    token = App([stream, file]).token
    for rate in [0, 149999] {
      expect send("cap 3 {token} camera {rate}") == "error cap 3 cap_below_min\n"
    }

    expect send("estimate 1 {token} 2000000")
      == "ok estimate 1 2000000\ncamera {uncapped} running\nfile {2000000 - uncapped} running\n"
    expect send("cap 3 {token} camera 150000") == "ok cap 3\n"
    expect send("estimate 2 {token} 2000000")
      == "ok estimate 2 2000000\ncamera 150000 running\nfile 1850000 running\n"
    expect send("cap 4 {token} file 0") == "ok cap 4\n"
    expect send("estimate 3 {token} 2000000")
      == "ok estimate 3 2000000\ncamera 150000 running\nfile 0 running\n"
  })
}

test "a registration is told that a cap is in its way, and is accepted once that's lifted" {
  with_server(() => {
    (stream, cap, minimum) =
      each((camera, 150000, 150001), (layered_camera, 150000, 150001), (camera, 200000, 300000))
    token = App([stream]).token
    expect send("cap 2 {token} camera {cap}") == "ok cap 2\n"
    speaker = "register 4 {token} camera 5 {minimum} 4000000 1"
    expect send(speaker) == "error register 4 cap_below_min\n"
    expect send("estimate 1 {token} 9000000") == "ok estimate 1 9000000\ncamera {cap} running\n"
    expect send("cap 3 {token} camera none") == "ok cap 3\n"
    expect send(speaker) == "ok register 4\n"
    expect send("estimate 2 {token} 9000000") == "ok estimate 2 9000000\ncamera 4000000 running\n"
  })
}

test "a cap that's in the way comes after every reason but a lack of memory" {
  with_server(() => {
    token = App([camera]).token
    expect send("cap 2 {token} camera 200000") == "ok cap 2\n"
    run_short_of_memory()
    expect send("cap 1 {token} camera 100000") == "error cap 1 stale\n"
    expect send("cap 3 {token} screen 0") == "error cap 3 unknown_stream\n"
    refusals = [
      ("300000 250000 1", "bad_request"),
      ("300000 900000 1 layers=300000,900000", "cap_below_min"),
      ("200000 900000 1 layers=200000,900000", "out_of_memory"),
    ]
    for (terms, reason) in refusals {
      expect send("register 3 {token} camera 1 {terms}") == "error register 3 {reason}\n"
    }
  })
}

test "a capped stream keeps its place and its run of held answers" {
  with_server(() => {
    var app = App(["{layered_camera} hold=2", "still 1 5 5 1"])
    expect app.estimate(200000) == "camera 150000 running, still 5 running"
    expect app.estimate(2000000) == "camera 150000 running held, still 5 running"
    app.change("cap", "camera 500000")
    expect app.estimate(2000000) == "camera 150000 running held, still 5 running"
    expect app.estimate(2000000) == "camera 500000 running, still 5 running"
  })
}

test "a registration with a wrong ending is refused, and changes nothing" {
  with_server(() => {
    var app = App([])
    bad_endings = [
      "layers=",
      "layers=10,90,",
      "layers=20,90",
      "layers=10,80",
      "layers=10,50,50,90",
      "layers=10,60,50,90",
      "layers=10,20,30,40,50,60,70,80,90",
      "layers=10,+50,90",
      "layers=10,90 layers=10,90",
      "layers=10, 90",
      "hold=1001",
      "hold=-1",
      "hold=",
      "hold=65536",
      "hold=1 hold=1",
      "hold=0 layers=10,90 hold=0",
      "wait=1",
      "hold=1 wait=1",
    ]
    for ending in bad_endings {
      expect send("register 1 {app.token} x 1 10 90 1 {ending}") == "error register 1 bad_request\n"
    }

    expect send("estimate 0 {app.token} 89") == "ok estimate 0 89\n"
    app.change("register", "x 1 10 90 1 hold=1000 layers=10,20,30,40,50,60,70,90")
    app.change("register", "y 1 0 0 1 layers=0")
    expect app.estimate(89) == "x 70 running, y 0 running"
  })
}

test "a request with the wrong words is refused, and changes nothing" {
  with_server(() => {
    token = App([]).token
    bad_streams: List<Text> = [
      "a 0 0 9",
      "a 0 0 9 1 1",
      "a 256 0 9 1",
      "a -1 0 9 1",
      "a 0 10 9 1",
      "a 0 0 1000000000001 1",
      "a 0 0 9 0",
      "a 0 0 9 1001",
      "a 0 0 9.5 1",
      "a=b 0 0 9 1",
      "é 0 0 9 1",
      "{"a".repeat(65)} 0 0 9 1",
    ]
    for stream in bad_streams {
      expect send("register 1 {token} {stream}") == "error register 1 bad_request\n"
    }

    for rate in ["", "-1", "1e6", "1000000000001", "18446744073709551615", "9 9"] {
      expect send("estimate 1 {token} {rate}") == "error estimate 1 bad_request\n"
    }

    expect send("open 7 wide") == "error open 7 bad_request\n"
    expect send("close 7 short") == "error close 7 bad_request\n"
    expect send("estimate 1 {token} 9") == "ok estimate 1 9\n"
  })
}

test "a datagram that isn't a request gets no reply" {
  with_server(() => {
    for junk in ["error open 7 bad_request\n", "ok open 1", "open", "open -1", "open x", " "] {
      expect send(junk) == ""
    }

    expect send([0, 1, 0xff, 0xfe]) == ""
    expect send("open 1".pad_end(1025)) == ""
    expect send("open 1".pad_end(1024)).starts_with("ok open 1 ")
  })
}

test "a stop signal ends the server at once" {
  with_server(() => {
    _ = App([]).token
    since = checkpoint()
    send_sigterm()
    expect since.exit_codes() == [0] and checkpoint().at - since.at < 1000
  })
}
