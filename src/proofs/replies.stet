// What an app should find in a reply, and why `format` writes just that.
part of replies

// How an app reads a reply: it splits it into lines, and each line into words.
spec fn rows_in(text: [u8]) -> [[[u8]]] { text.parts('\n').map(line => line.parts(' ')) }

// The text has just these rows, and each of them ends with a line feed.
spec fn reads_as(text: [u8], rows: [[[u8]]]) -> Bool { rows_in(text) == rows + [[""]] }

spec fn is_word(text: [u8]) -> Bool { not text.has(' ') and not text.has('\n') }

// These are the replies in README.md's table.
spec fn rows_of(request: Request, reply: Reply) -> [[[u8]]] {
  subject: [[u8]] = [request.verb.name, signed_decimal(request.number)]
  match reply {
    :opened(token) => [["ok"] + subject + [token]]
    :done => [["ok"] + subject]
    :divided(answer) =>
      [["ok"] + subject + [signed_decimal(answer.estimate)]] + stream_rows(answer.lines)
    :refused(refusal) => [["error"] + subject + [refusal.name]]
  }
}

spec fn stream_rows(lines: [Line]) -> [[[u8]]] { lines.map(line => stream_row(line)) }

spec fn stream_row(line: Line) -> [[u8]] {
  state = if line.outcome.is_paused { "paused" } else { "running" }
  words: [[u8]] = [line.name, signed_decimal(line.outcome.rate), state]
  if line.outcome.times_held > 0 { words + ["held"] } else { words }
}

spec fn text_of(line: Line) -> [u8] {
  claim result.parts(' ') == stream_row(line) and not result.has('\n')

  state = if line.outcome.is_paused { "paused" } else { "running" }
  words = line.name.bytes + " " + signed_decimal(line.outcome.rate) + " " + state
  if line.outcome.times_held > 0 { words + " " + "held" } else { words }
}

// The number in a row's second word.
spec fn rate_in(row: [[u8]]) -> Int {
  if row.size < 2 { 0 } else { value_of_digits(row[1], 10) }
}

// The rates that an app reads below an answer's first line never add up to more than the estimate.
pub proof fn written_rates_fit(request: Request, answer: Answer) {
  claim rows_in(format(request, :divided(answer)))[1..].sum(row => rate_in(row)) <= answer.estimate

  rates_read_back(answer.lines)
}

proof fn rates_read_back(lines: [Line]) {
  claim stream_rows(lines).sum(row => rate_in(row)) == total_of(lines)

  if lines.last() is some(last) { rates_read_back(lines[..lines.size - 1]) }
}

proof fn adds_a_row(text: [u8], rows: [[[u8]]], line: [u8]) {
  require reads_as(text, rows), text.is_empty() or text.last() == '\n'
  require not line.has('\n')
  claim reads_as(text + line + "\n", rows + [line.parts(' ')])

  if not text.is_empty() { parts_join(text[..text.size - 1], '\n', []) }
}
