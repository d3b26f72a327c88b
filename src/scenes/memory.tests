// What a sender can and can't do when memory is short.
import server/scenarios
import ./helpers { App, audio, camera, run_short_of_memory, screen, send, with_server }

with scenarios

test "a first estimate is answered when memory is short" {
  with_server(() => {
    token = App([audio, camera]).token
    run_short_of_memory()
    expect send("estimate 1 {token} 200000")
      == "ok estimate 1 200000\naudio 50000 running\ncamera 150000 running\n"
  })
}

test "a call that added a stream before memory ran short is told when its path falls" {
  with_server(() => {
    token = App([audio, camera]).token
    first_answer = "ok estimate 1 2000000\naudio 64000 running\ncamera 1936000 running\n"
    expect send("estimate 1 {token} 2000000") == first_answer
    expect send("register 3 {token} {screen}") == "ok register 3\n"
    run_short_of_memory()
    expect send("estimate 1 {token} 2000000") == first_answer
    expect send("estimate 2 {token} 200000")
      == "ok estimate 2 200000\naudio 50000 running\ncamera 150000 running\nscreen 0 paused\n"
  })
}

test "a call that swapped one stream for another is answered when memory is short" {
  with_server(() => {
    token = App([audio, camera]).token
    expect send("estimate 1 {token} 2000000").starts_with("ok")
    expect send("remove 3 {token} camera") == "ok remove 3\n"
    expect send("register 4 {token} {screen}") == "ok register 4\n"
    run_short_of_memory()
    expect send("estimate 2 {token} 400000")
      == "ok estimate 2 400000\naudio 64000 running\nscreen 336000 running\n"
  })
}

test "a new stream is refused when memory is short, and the others are still answered for" {
  with_server(() => {
    token = App([audio, camera]).token
    run_short_of_memory()
    expect send("register 3 {token} {screen}") == "error register 3 out_of_memory\n"
    expect send("estimate 1 {token} 2064000")
      == "ok estimate 1 2064000\naudio 64000 running\ncamera 2000000 running\n"
  })
}

test "a removed name is new when memory is short, and a full sender is still told that it's full" {
  with_server(() => {
    token = App([camera]).token
    first_answer = "ok estimate 1 400000\ncamera 400000 running\n"
    expect send("estimate 1 {token} 400000") == first_answer
    full = App(List.filled_by(256, at => "s{at} 0 1 1 1")).token
    run_short_of_memory()
    expect send("register 257 {full} more 0 1 1 1") == "error register 257 too_many_streams\n"
    expect send("remove 2 {token} camera") == "ok remove 2\n"
    expect send("register 3 {token} {camera}") == "error register 3 out_of_memory\n"
    expect send("estimate 1 {token} 400000") == first_answer
    expect send("estimate 2 {token} 400000") == "ok estimate 2 400000\n"
  })
}

test "streams that are changed or removed when memory is short are divided as they now are" {
  with_server(() => {
    token = App([audio, camera]).token
    run_short_of_memory()
    expect send("register 3 {token} camera 1 150000 500000 1") == "ok register 3\n"
    expect send("estimate 1 {token} 2064000")
      == "ok estimate 1 2064000\naudio 64000 running\ncamera 500000 running\n"
    expect send("remove 4 {token} audio") == "ok remove 4\n"
    expect send("estimate 2 {token} 200000") == "ok estimate 2 200000\ncamera 200000 running\n"
  })
}

test "a stream below a held one waits for it, and then for its own hold, though memory is short" {
  with_server(() => {
    var app = App(["{screen} hold=1", "file 0 1000 50000 1 hold=1"])
    run_short_of_memory()
    expect app.estimate(0) == "screen 0 paused, file 0 paused"
    expect app.estimate(5000000) == "screen 0 paused held, file 0 paused"
    expect app.estimate(5000000) == "screen 4000000 running, file 0 paused held"
    expect app.estimate(5000000) == "screen 4000000 running, file 50000 running"
  })
}
