// Requests that are refused for their words, a limit or a cap, or that get no reply at all.
import server/scenarios { host }
import ./helpers {
  App, camera, file, layered_camera, run_short_of_memory, send, send_from, with_server,
}

with scenarios

test "a datagram that isn't a request gets no reply" {
  with_server(() => {
    for junk in ["error open 7 bad_request\n", "ok open 1", "open", "open -1", "open x", " "] {
      expect send(junk) == ""
    }

    expect send([0, 1, 0xff, 0xfe]) == ""
    expect send("open 1".pad_end(1025)) == ""
    expect send("open 1".pad_end(1024)).starts_with("ok open 1 ")
  })
}

test "a request with the wrong words is refused, and changes nothing" {
  with_server(() => {
    token = App([]).token
    bad_streams: List<Text> = [
      "a 0 0 9",
      "a 0 0 9 1 1",
      "a 256 0 9 1",
      "a -1 0 9 1",
      "a 0 10 9 1",
      "a 0 0 1000000000001 1",
      "a 0 0 9 0",
      "a 0 0 9 1001",
      "a 0 0 9.5 1",
      "a=b 0 0 9 1",
      "é 0 0 9 1",
      "{"a".repeat(65)} 0 0 9 1",
    ]
    for stream in bad_streams {
      expect send("register 1 {token} {stream}") == "error register 1 bad_request\n"
    }

    for rate in ["", "-1", "1e6", "1000000000001", "18446744073709551615", "9 9"] {
      expect send("estimate 1 {token} {rate}") == "error estimate 1 bad_request\n"
    }

    expect send("open 7 wide") == "error open 7 bad_request\n"
    expect send("close 7 short") == "error close 7 bad_request\n"
    expect send("estimate 1 {token} 9") == "ok estimate 1 9\n"
  })
}

test "a registration with a wrong ending is refused, and changes nothing" {
  with_server(() => {
    var app = App([])
    bad_endings = [
      "layers=",
      "layers=10,90,",
      "layers=20,90",
      "layers=10,80",
      "layers=10,50,50,90",
      "layers=10,60,50,90",
      "layers=10,20,30,40,50,60,70,80,90",
      "layers=10,+50,90",
      "layers=10,90 layers=10,90",
      "layers=10, 90",
      "hold=1001",
      "hold=-1",
      "hold=",
      "hold=65536",
      "hold=1 hold=1",
      "hold=0 layers=10,90 hold=0",
      "wait=1",
      "hold=1 wait=1",
    ]
    for ending in bad_endings {
      expect send("register 1 {app.token} x 1 10 90 1 {ending}") == "error register 1 bad_request\n"
    }

    expect send("estimate 0 {app.token} 89") == "ok estimate 0 89\n"
    app.change("register", "x 1 10 90 1 hold=1000 layers=10,20,30,40,50,60,70,90")
    app.change("register", "y 1 0 0 1 layers=0")
    expect app.estimate(89) == "x 70 running, y 0 running"
  })
}

test "a full sender can still change and remove streams" {
  with_server(() => {
    token = App([]).token
    for n in 0..256 {
      expect send("register {n} {token} s{n} 0 1 1 1").starts_with("ok")
    }

    expect send("register 300 {token} more 0 1 1 1") == "error register 300 too_many_streams\n"
    expect send("register 301 {token} s0 0 2 2 1") == "ok register 301\n"
    expect send("remove 302 {token} s1") == "ok remove 302\n"
    expect send("register 303 {token} more 0 1 1 1") == "ok register 303\n"
    expect send("estimate 1 {token} 1000").count("running") == 256
  })
}

test "a cap is refused for a wrong name, word or address, but not for lack of memory" {
  with_server(() => {
    token = App([camera]).token
    run_short_of_memory()
    for words in ["screen 400000", "screen none"] {
      expect send("cap 2 {token} {words}") == "error cap 2 unknown_stream\n"
    }

    for words in ["camera", "camera 400000 1", "camera -1", "camera 1000000000001", "camera off"] {
      expect send("cap 2 {token} {words}") == "error cap 2 bad_request\n"
    }

    expect send_from(host("thief"), "cap 2 {token} camera 300000") == "error cap 2 unknown_sender\n"
    expect send("cap 2 {token} camera 400000") == "ok cap 2\n"
    expect send("estimate 1 {token} 2000000") == "ok estimate 1 2000000\ncamera 400000 running\n"
  })
}

test "a cap may meet a minimum, but one below it is refused and doesn't use up its number" {
  with_server(() => {
    (stream, uncapped) = each((camera, 2000000), (layered_camera, 1500000))
    token = App([stream, file]).token
    for rate in [0, 149999] {
      expect send("cap 3 {token} camera {rate}") == "error cap 3 cap_below_min\n"
    }

    expect send("estimate 1 {token} 2000000")
      == "ok estimate 1 2000000\ncamera {uncapped} running\nfile {2000000 - uncapped} running\n"
    expect send("cap 3 {token} camera 150000") == "ok cap 3\n"
    expect send("estimate 2 {token} 2000000")
      == "ok estimate 2 2000000\ncamera 150000 running\nfile 1850000 running\n"
    expect send("cap 4 {token} file 0") == "ok cap 4\n"
    expect send("estimate 3 {token} 2000000")
      == "ok estimate 3 2000000\ncamera 150000 running\nfile 0 running\n"
  })
}

test "a registration is told that a cap is in its way, and is accepted once that's lifted" {
  with_server(() => {
    (stream, cap, minimum) =
      each((camera, 150000, 150001), (layered_camera, 150000, 150001), (camera, 200000, 300000))
    token = App([stream]).token
    expect send("cap 2 {token} camera {cap}") == "ok cap 2\n"
    speaker = "register 4 {token} camera 5 {minimum} 4000000 1"
    expect send(speaker) == "error register 4 cap_below_min\n"
    expect send("estimate 1 {token} 9000000") == "ok estimate 1 9000000\ncamera {cap} running\n"
    expect send("cap 3 {token} camera none") == "ok cap 3\n"
    expect send(speaker) == "ok register 4\n"
    expect send("estimate 2 {token} 9000000") == "ok estimate 2 9000000\ncamera 4000000 running\n"
  })
}

test "a cap that's in the way comes after every reason but a lack of memory" {
  with_server(() => {
    token = App([camera]).token
    expect send("cap 2 {token} camera 200000") == "ok cap 2\n"
    run_short_of_memory()
    expect send("cap 1 {token} camera 100000") == "error cap 1 stale\n"
    expect send("cap 3 {token} screen 0") == "error cap 3 unknown_stream\n"
    refusals = [
      ("300000 250000 1", "bad_request"),
      ("300000 900000 1 layers=300000,900000", "cap_below_min"),
      ("200000 900000 1 layers=200000,900000", "out_of_memory"),
    ]
    for (terms, reason) in refusals {
      expect send("register 3 {token} camera 1 {terms}") == "error register 3 {reason}\n"
    }
  })
}
