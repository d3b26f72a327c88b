// Datagrams that are repeated or late.
import server/scenarios
import ./helpers { App, audio, camera, screen, send, with_server }

with scenarios

test "a late copy of a registration doesn't bring a removed stream back" {
  with_server(() => {
    token = App([]).token
    registration = "register 1 {token} audio 0 10 20 1"
    for _ in 0..2 { expect send(registration) == "ok register 1\n" }
    for _ in 0..2 { expect send("remove 2 {token} audio") == "ok remove 2\n" }
    expect send(registration) == "error register 1 stale\n"
    expect send("register 2 {token} audio 0 10 20 1") == "error register 2 stale\n"
    expect send("estimate 1 {token} 100") == "ok estimate 1 100\n"
  })
}

test "a repeated estimate gets the same answer, and a late one gets none" {
  with_server(() => {
    token = App([audio, camera, screen]).token
    answer = send("estimate 5 {token} 400000")
    expect send("remove 4 {token} camera") == "ok remove 4\n"
    expect send("estimate 5 {token} 400000") == answer
    expect send("estimate 5 {token} 1000") == "error estimate 5 stale\n"
    expect send("estimate 4 {token} 400000") == "error estimate 4 stale\n"
    expect not send("estimate 6 {token} 400000").contains("camera")
  })
}

test "a repeated estimate lists its streams as they were, even one that has left and come back" {
  with_server(() => {
    token = App([audio, camera, screen]).token
    answer = send("estimate 1 {token} 2064000")
    expect send("remove 4 {token} camera") == "ok remove 4\n"
    expect send("register 5 {token} camera 1 0 7 1") == "ok register 5\n"
    expect send("register 6 {token} camera 1 0 8 1") == "ok register 6\n"
    expect send("register 7 {token} screen 1 0 9 1") == "ok register 7\n"
    expect send("estimate 1 {token} 2064000") == answer
    expect send("estimate 2 {token} 2064000")
      == "ok estimate 2 2064000\naudio 64000 running\nscreen 9 running\ncamera 8 running\n"
  })
}

test "a repeated estimate lists its streams in their first order, whatever their priorities become" {
  with_server(() => {
    token = App([]).token
    for number, stream in ["low 0 10 20 1", "large 1 900 900 1", "small 1 10 20 1", "top 2 5 5 1"] {
      expect send("register {number} {token} {stream}") == "ok register {number}\n"
    }

    answer = "ok estimate 1 100\ntop 5 running\nsmall 20 running\nlarge 0 paused\nlow 0 paused\n"
    expect send("estimate 1 {token} 100") == answer
    expect send("register 4 {token} low 9 10 20 1") == "ok register 4\n"
    expect send("estimate 1 {token} 100") == answer
  })
}

test "a cap is numbered with the other changes, and doesn't alter a repeated estimate" {
  with_server(() => {
    token = App([camera]).token
    first_answer = "ok estimate 1 2000000\ncamera 2000000 running\n"
    expect send("estimate 1 {token} 2000000") == first_answer
    for _ in 0..2 { expect send("cap 3 {token} camera 400000") == "ok cap 3\n" }
    expect send("cap 2 {token} camera none") == "error cap 2 stale\n"
    expect send("cap 3 {token} camera 500000") == "error cap 3 stale\n"
    expect send("remove 3 {token} camera") == "error remove 3 stale\n"
    expect send("estimate 1 {token} 2000000") == first_answer
    expect send("estimate 2 {token} 2000000") == "ok estimate 2 2000000\ncamera 400000 running\n"
  })
}
