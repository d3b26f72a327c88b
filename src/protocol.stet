// The text of requests and replies. README.md describes it.
import ./registry { Token }

pub type Verb = open

pub type Command = open

// `command` is none if the words after the number aren't what the verb needs.
pub data Request { verb: Verb, number: Size, command: Command? }

pub type Refusal = bad_request | too_many_senders

pub type Reply = opened(Token) | refused(Refusal)

// Returns none unless the datagram begins with a verb and a number, and it then gets no reply. A
// reply never begins with a verb, so two servers can't be set to answer each other forever.
pub fn parse(datagram: [u8]) -> Request? {
  words = datagram.words().list()
  verb = try Verb.from_name(try (try words.get(0)).utf8())
  number = try Size.of(try (try words.get(1)).parse_digits(10))
  Request { verb, number, command: parse_command(verb, words[2..]) }
}

fn parse_command(verb: Verb, arguments: [[u8]]) -> Command? {
  match (verb, arguments) {
    (:open, []) => :open
    else => none
  }
}

pub fn format(request: Request, reply: Reply) -> Text {
  subject = "{request.verb.name} {request.number}"
  match reply {
    :opened(token) => "ok {subject} {token}\n"
    :refused(refusal) => "error {subject} {refusal.name}\n"
  }
}
