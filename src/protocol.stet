// The text of requests and replies. README.md describes it.
import ./answer { Answer, Line, Outcome, total_of }
import ./registry { Token }
import ./sender { Change, Refusal }
import ./stream { Hold, Layers, Name, Priority, Rate, Stream, Weight }

pub type Verb = open | register | remove | cap | estimate | close

pub type Command = open | change(Token, Change) | estimate(Token, Rate) | close(Token)

// `command` is none if the words after the number aren't what the verb needs.
pub data Request { verb: Verb, number: Size, command: Command? }

pub type Reply = opened(Token) | done | divided(Answer) | refused(Refusal)

// What a registration may end with.
data Options { layers: Layers = [], hold: Hold = 0 }

// The word is all digits, and they stand for this number.
spec fn spells(word: [u8], number: Int) -> Bool {
  word.size > 0 and word.all(byte => '0' <= byte <= '9') and value_of_digits(word, 10) == number
}

// The words are a stream's name, priority, minimum, maximum and weight, and then its options.
spec fn spells_stream(words: [[u8]], stream: Stream) -> Bool {
  words.size >= 5
    and words[0] == stream.name
    and spells(words[1], stream.priority)
    and spells(words[2], stream.minimum)
    and spells(words[3], stream.maximum)
    and spells(words[4], stream.weight)
    and spells_options(words[5..], stream.layers, stream.hold)
}

spec fn spells_options(words: [[u8]], layers: [Rate], hold: Hold) -> Bool {
  match words {
    [] => layers.is_empty() and hold == 0
    [word] =>
      (spells_layers(word, layers) and hold == 0) or (spells_hold(word, hold) and layers.is_empty())
    [first, second] => (spells_layers(first, layers) and spells_hold(second, hold))
      or (spells_hold(first, hold) and spells_layers(second, layers))
    else => false
  }
}

spec fn spells_hold(word: [u8], hold: Hold) -> Bool {
  word.starts_with("hold=") and spells(word["hold=".size..], hold)
}

spec fn spells_layers(word: [u8], layers: [Rate]) -> Bool {
  if not word.starts_with("layers=") { return false }
  rates = word["layers=".size..].parts(',')
  rates.size == layers.size and every at in 0..rates.size { spells(rates[at], layers[at]) }
}

spec fn spells_cap(word: [u8], cap: Rate?) -> Bool {
  if cap is some(rate) { spells(word, rate) } else { word == "none" }
}

// These are the requests in README.md's table. `arguments` are the words after the number.
spec fn spells_command(verb: [u8], arguments: [[u8]], command: Command) -> Bool {
  match command {
    :open => verb == "open" and arguments.is_empty()
    :change(token, :register(stream)) => verb == "register"
      and arguments.size >= 1
      and arguments[0] == token
      and spells_stream(arguments[1..], stream)
    :change(token, :remove(name)) =>
      verb == "remove" and arguments.size == 2 and arguments[0] == token and arguments[1] == name
    :change(token, :cap(name, cap)) => verb == "cap"
      and arguments.size == 3
      and arguments[0] == token
      and arguments[1] == name
      and spells_cap(arguments[2], cap)
    :estimate(token, rate) => verb == "estimate"
      and arguments.size == 2
      and arguments[0] == token
      and spells(arguments[1], rate)
    :close(token) => verb == "close" and arguments.size == 1 and arguments[0] == token
  }
}

// Returns none unless the datagram begins with a verb and a number, and it then gets no reply. A
// reply never begins with a verb, so two servers can't be set to answer each other forever.
pub fn parse(datagram: [u8]) -> Request? {
  spec sent = datagram.utf8_lossy().word_list()

  // A request is read if the datagram begins with its verb and its number, and only then.
  claim every verb: Verb {
    every number: Size {
      (result is some(request) and request.verb == verb and request.number == number)
        == (sent.size >= 2 and sent[0] == verb.name and spells(sent[1], number))
    }
  }

  // It has a command if the other words spell that command, and only then.
  claim if result is some(request) {
    every command: Command {
      (request.command == command) == spells_command(sent[0], sent[2..], command)
    }
  }

  text = datagram.utf8_lossy()
  words = text.words().list()
  verb = try Verb.from_name(try words.get(0))
  number = try Size.of(try parse_digits(try words.get(1)))
  Request { verb, number, command: parse_command(verb, words[2..]) }
}

fn parse_command(verb: Verb, arguments: [Str]) -> Command? {
  match (verb, arguments) {
    (:open, []) => :open
    (:register, [token, ..]) => {
      :change(try Token.of(token), :register(try parse_stream(arguments[1..])))
    }
    (:remove, [token, name]) => :change(try Token.of(token), :remove(try Name.of(name)))
    (:cap, [token, name, word]) => {
      cap: Rate? = if word == "none" { none } else { try parse_rate(word) }
      :change(try Token.of(token), :cap(try Name.of(name), cap))
    }
    (:estimate, [token, rate]) => :estimate(try Token.of(token), try parse_rate(rate))
    (:close, [token]) => :close(try Token.of(token))
    else => none
  }
}

fn parse_stream(words: [Str]) -> Stream? {
  claim every stream: Stream { (result == stream) == spells_stream(words, stream) }

  [name, priority, low, high, weight, ..] = words else return none
  minimum = try parse_rate(low)
  maximum = try parse_rate(high)
  Options { layers, hold } = try parse_options(words[5..])
  if minimum > maximum or not stream.spans(layers, minimum, maximum) { return none }
  Stream {
    name: try Name.of(name),
    priority: try Priority.of(try parse_digits(priority)),
    minimum,
    maximum,
    weight: try Weight.of(try parse_digits(weight)),
    layers,
    hold,
  }
}

fn parse_options(words: [Str]) -> Options? {
  claim every options: Options {
    (result == options) == spells_options(words, options.layers, options.hold)
  }

  match words {
    [] => Options {}
    [word] if word.starts_with("hold=") => Options { hold: try parse_hold(word) }
    [word] => Options { layers: try parse_layers(word) }
    [first, second] => {
      (hold, layers) = if first.starts_with("hold=") { (first, second) } else { (second, first) }
      Options { layers: try parse_layers(layers), hold: try parse_hold(hold) }
    }
    else => none
  }
}

fn parse_hold(word: Str) -> Hold? {
  claim every hold: Hold { (result == hold) == spells_hold(word, hold) }

  Hold.of(try parse_digits(try word.strip_prefix("hold=")))
}

fn parse_layers(word: Str) -> Layers? {
  claim every layers: Layers { (result == layers) == spells_layers(word, layers) }

  Layers.of(try parse_rates((try word.strip_prefix("layers=")).split(',').list()))
}

fn parse_rates(words: [Str]) -> List<Rate>? {
  claim if result is some(rates) {
    rates.size == words.size and every at in 0..words.size { spells(words[at], rates[at]) }
  } else {
    any word in words {
      every rate: Rate { not spells(word, rate) }
    }
  }

  var rates = List<Rate>()
  for word in words { rates.push(try parse_rate(word)) }

  rates
}

fn parse_rate(word: Str) -> Rate? { Rate.of(try parse_digits(word)) }

fn parse_digits(word: Str) -> Int? { Int.of(try word.to_u64()) }

// How an app reads a reply: it splits it into lines, and each line into words.
spec fn rows_in(text: [u8]) -> [[[u8]]] { text.parts('\n').map(line => line.parts(' ')) }

// The text has just these rows, and each of them ends with a line feed.
spec fn reads_as(text: [u8], rows: [[[u8]]]) -> Bool { rows_in(text) == rows + [[""]] }

spec fn is_word(text: [u8]) -> Bool { not text.has(' ') and not text.has('\n') }

// These are the replies in README.md's table.
spec fn rows_of(request: Request, reply: Reply) -> [[[u8]]] {
  subject: [[u8]] = [request.verb.name, signed_decimal(request.number)]
  match reply {
    :opened(token) => [["ok"] + subject + [token]]
    :done => [["ok"] + subject]
    :divided(answer) =>
      [["ok"] + subject + [signed_decimal(answer.estimate)]] + stream_rows(answer.lines)
    :refused(refusal) => [["error"] + subject + [refusal.name]]
  }
}

spec fn stream_rows(lines: [Line]) -> [[[u8]]] { lines.map(line => stream_row(line)) }

spec fn stream_row(line: Line) -> [[u8]] {
  state = if line.outcome.is_paused { "paused" } else { "running" }
  words: [[u8]] = [line.name, signed_decimal(line.outcome.rate), state]
  if line.outcome.times_held > 0 { words + ["held"] } else { words }
}

pub fn format(request: Request, reply: Reply) -> Text {
  claim if reply is not :opened(token) or is_word(token) {
    reads_as(result, rows_of(request, reply))
  }

  subject = "{request.verb.name} {request.number}"
  match reply {
    :opened(token) => "ok {subject} {token}\n"
    :done => "ok {subject}\n"
    :divided(answer) => "ok {subject} {answer.estimate}\n" + format_streams(answer.lines)
    :refused(refusal) => "error {subject} {refusal.name}\n"
  }
}

fn format_streams(lines: [Line]) -> Text {
  claim reads_as(result, stream_rows(lines))

  var text = ""
  for at, line in lines {
    // The text so far has a row for each stream that's done.
    invariant reads_as(text, stream_rows(lines[..at]))

    proof adds_a_row(text, stream_rows(lines[..at]), text_of(line))
    add_line(edit text, line)
  }

  text
}

spec fn text_of(line: Line) -> [u8] {
  claim result.parts(' ') == stream_row(line) and not result.has('\n')

  state = if line.outcome.is_paused { "paused" } else { "running" }
  words = line.name.bytes + " " + signed_decimal(line.outcome.rate) + " " + state
  if line.outcome.times_held > 0 { words + " " + "held" } else { words }
}

fn add_line(edit text: Text, line: Line) {
  claim text == old text + text_of(line) + "\n"

  Outcome { rate, is_paused, times_held } = line.outcome
  text.add("{line.name} {rate} {if is_paused { "paused" } else { "running" }}")
  text.add(if times_held > 0 { " held\n" } else { "\n" })
}

// The number in a row's second word.
spec fn rate_in(row: [[u8]]) -> Int {
  if row.size < 2 { 0 } else { value_of_digits(row[1], 10) }
}

// The rates that an app reads below an answer's first line never add up to more than the estimate.
pub proof fn written_rates_fit(request: Request, answer: Answer) {
  claim rows_in(format(request, :divided(answer)))[1..].sum(row => rate_in(row)) <= answer.estimate

  rates_read_back(answer.lines)
}

proof fn rates_read_back(lines: [Line]) {
  claim stream_rows(lines).sum(row => rate_in(row)) == total_of(lines)

  if lines.last() is some(last) { rates_read_back(lines[..lines.size - 1]) }
}

proof fn adds_a_row(text: [u8], rows: [[[u8]]], line: [u8]) {
  require reads_as(text, rows), text.is_empty() or text.last() == '\n'
  require not line.has('\n')
  claim reads_as(text + line + "\n", rows + [line.parts(' ')])

  if not text.is_empty() { parts_join(text[..text.size - 1], '\n', []) }
}
