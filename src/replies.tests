import ./division
import ./holding { Entrant }
import ./registry { Token }
import ./stream { Rate, Stream }

const any_token: Token = "0123456789abcdef0123456789abcdef"

test "an app reads each stream's rate in an answer" (streams: List<Stream>, estimate: Rate) {
  divided = division.divide(streams.map(stream => Entrant { stream, last: none }), estimate)
  request = Request { verb: :estimate, number: 3, command: :estimate(any_token, estimate) }
  answer = format(request, :divided(divided.answer()))
  lines = answer.lines()
  expect lines[0] == "ok estimate 3 {estimate}" and lines.size == 1 + streams.size

  for at, line in lines[1..] {
    [name, rate, state] = line.words().list() else panic("not a stream's line: {line}")
    if divided.running.get(at) is some(allocation) {
      expect name == allocation.entrant.stream.name
        and rate.to_int() == allocation.rate
        and state == "running"
    } else {
      expect name == divided.paused[at - divided.running.size].entrant.stream.name
      expect rate == "0" and state == "paused"
    }
  }
}
