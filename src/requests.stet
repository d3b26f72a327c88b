// Reads a request from its datagram. README.md describes the text.
part proofs/requests

import ./protocol { Command, Request, Verb }
import ./registry { Token }
import ./stream { Hold, Layers, Name, Priority, Rate, Stream, Weight }

// What a registration may end with.
data Options { layers: Layers = [], hold: Hold = 0 }

// Returns none unless the datagram begins with a verb and a number, and it then gets no reply. A
// reply never begins with a verb, so two servers can't be set to answer each other forever.
pub fn parse(datagram: [u8]) -> Request? {
  spec sent = datagram.utf8_lossy().word_list()

  // A request is read if the datagram begins with its verb and its number, and only then.
  claim every verb: Verb {
    every number: Size {
      (result is some(request) and request.verb == verb and request.number == number)
        == (sent.size >= 2 and sent[0] == verb.name and spells(sent[1], number))
    }
  }

  // It has a command if the other words spell that command, and only then.
  claim if result is some(request) {
    every command: Command {
      (request.command == command) == spells_command(sent[0], sent[2..], command)
    }
  }

  text = datagram.utf8_lossy()
  words = text.words().list()
  verb = try Verb.from_name(try words.get(0))
  number = try Size.of(try parse_digits(try words.get(1)))
  Request { verb, number, command: parse_command(verb, words[2..]) }
}

fn parse_command(verb: Verb, arguments: [Str]) -> Command? {
  match (verb, arguments) {
    (:open, []) => :open
    (:register, [token, ..]) => {
      :change(try Token.of(token), :register(try parse_stream(arguments[1..])))
    }
    (:remove, [token, name]) => :change(try Token.of(token), :remove(try Name.of(name)))
    (:cap, [token, name, word]) => {
      cap: Rate? = if word == "none" { none } else { try parse_rate(word) }
      :change(try Token.of(token), :cap(try Name.of(name), cap))
    }
    (:estimate, [token, rate]) => :estimate(try Token.of(token), try parse_rate(rate))
    (:close, [token]) => :close(try Token.of(token))
    else => none
  }
}

fn parse_stream(words: [Str]) -> Stream? {
  claim every stream: Stream { (result == stream) == spells_stream(words, stream) }

  [name, priority, low, high, weight, ..] = words else return none
  minimum = try parse_rate(low)
  maximum = try parse_rate(high)
  Options { layers, hold } = try parse_options(words[5..])
  if minimum > maximum or not stream.spans(layers, minimum, maximum) { return none }
  Stream {
    name: try Name.of(name),
    priority: try Priority.of(try parse_digits(priority)),
    minimum,
    maximum,
    weight: try Weight.of(try parse_digits(weight)),
    layers,
    hold,
  }
}

fn parse_options(words: [Str]) -> Options? {
  claim every options: Options {
    (result == options) == spells_options(words, options.layers, options.hold)
  }

  match words {
    [] => Options {}
    [word] if word.starts_with("hold=") => Options { hold: try parse_hold(word) }
    [word] => Options { layers: try parse_layers(word) }
    [first, second] => {
      (hold, layers) = if first.starts_with("hold=") { (first, second) } else { (second, first) }
      Options { layers: try parse_layers(layers), hold: try parse_hold(hold) }
    }
    else => none
  }
}

fn parse_hold(word: Str) -> Hold? {
  claim every hold: Hold { (result == hold) == spells_hold(word, hold) }

  Hold.of(try parse_digits(try word.strip_prefix("hold=")))
}

fn parse_layers(word: Str) -> Layers? {
  claim every layers: Layers { (result == layers) == spells_layers(word, layers) }

  Layers.of(try parse_rates((try word.strip_prefix("layers=")).split(',').list()))
}

fn parse_rates(words: [Str]) -> List<Rate>? {
  claim if result is some(rates) {
    rates.size == words.size and every at in 0..words.size { spells(words[at], rates[at]) }
  } else {
    any word in words {
      every rate: Rate { not spells(word, rate) }
    }
  }

  var rates = List<Rate>()
  for word in words { rates.push(try parse_rate(word)) }

  rates
}

fn parse_rate(word: Str) -> Rate? { Rate.of(try parse_digits(word)) }

fn parse_digits(word: Str) -> Int? { Int.of(try word.to_u64()) }
