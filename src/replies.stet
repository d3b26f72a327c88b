// Writes the reply to a request. README.md describes the text.
part proofs/replies

import ./answer { Answer, Line, Outcome, total_of }
import ./protocol { Reply, Request }

pub fn format(request: Request, reply: Reply) -> Text {
  claim if reply is not :opened(token) or is_word(token) {
    reads_as(result, rows_of(request, reply))
  }

  subject = "{request.verb.name} {request.number}"
  match reply {
    :opened(token) => "ok {subject} {token}\n"
    :done => "ok {subject}\n"
    :divided(answer) => "ok {subject} {answer.estimate}\n" + format_streams(answer.lines)
    :refused(refusal) => "error {subject} {refusal.name}\n"
  }
}

fn format_streams(lines: [Line]) -> Text {
  claim reads_as(result, stream_rows(lines))

  var text = ""
  for at, line in lines {
    // The text so far has a row for each stream that's done.
    invariant reads_as(text, stream_rows(lines[..at]))

    proof adds_a_row(text, stream_rows(lines[..at]), text_of(line))
    add_line(edit text, line)
  }

  text
}

fn add_line(edit text: Text, line: Line) {
  claim text == old text + text_of(line) + "\n"

  Outcome { rate, is_paused, times_held } = line.outcome
  text.add("{line.name} {rate} {if is_paused { "paused" } else { "running" }}")
  text.add(if times_held > 0 { " held\n" } else { "\n" })
}
