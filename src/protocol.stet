// The text of requests and replies. README.md describes it.
import ./division { Division }
import ./registry { Token }
import ./sender { Change, Refusal }
import ./stream { Name, Priority, Rate, Stream, Weight }

pub type Verb = open | register | remove | estimate | close

pub type Command = open | change(Token, Change) | estimate(Token, Rate) | close(Token)

// `command` is none if the words after the number aren't what the verb needs.
pub data Request { verb: Verb, number: Size, command: Command? }

pub type Reply = opened(Token) | done | divided(Division) | refused(Refusal)

// Returns none unless the datagram begins with a verb and a number, and it then gets no reply. A
// reply never begins with a verb, so two servers can't be set to answer each other forever.
pub fn parse(datagram: [u8]) -> Request? {
  text = datagram.utf8_lossy()
  words = text.words().list()
  verb = try Verb.from_name(try words.get(0))
  number = try Size.of(try parse_digits(try words.get(1)))
  Request { verb, number, command: parse_command(verb, words[2..]) }
}

fn parse_command(verb: Verb, arguments: [Str]) -> Command? {
  match (verb, arguments) {
    (:open, []) => :open
    (:register, [token, ..]) => {
      :change(try Token.of(token), :register(try parse_stream(arguments[1..])))
    }
    (:remove, [token, name]) => :change(try Token.of(token), :remove(try Name.of(name)))
    (:estimate, [token, rate]) => :estimate(try Token.of(token), try parse_rate(rate))
    (:close, [token]) => :close(try Token.of(token))
    else => none
  }
}

fn parse_stream(words: [Str]) -> Stream? {
  [name, priority, low, high, weight] = words else return none
  minimum = try parse_rate(low)
  maximum = try parse_rate(high)
  if minimum > maximum { return none }
  Stream {
    name: try Name.of(name),
    priority: try Priority.of(try parse_digits(priority)),
    minimum,
    maximum,
    weight: try Weight.of(try parse_digits(weight)),
  }
}

fn parse_rate(word: Str) -> Rate? { Rate.of(try parse_digits(word)) }

fn parse_digits(word: Str) -> Int? { Int.of(try word.to_u64()) }

pub fn format(request: Request, reply: Reply) -> Text {
  subject = "{request.verb.name} {request.number}"
  match reply {
    :opened(token) => "ok {subject} {token}\n"
    :done => "ok {subject}\n"
    :divided(division) => "ok {subject} {division.estimate}\n" + format_streams(division)
    :refused(refusal) => "error {subject} {refusal.name}\n"
  }
}

fn format_streams(division: Division) -> Text {
  var lines = ""
  for grant in division.running { lines.add("{grant.stream.name} {grant.rate} running\n") }
  for stream in division.paused { lines.add("{stream.name} 0 paused\n") }
  lines
}
