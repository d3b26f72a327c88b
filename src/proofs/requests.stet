// What it means for words to spell a request. `parse` is proved to agree.
part of requests

// The word is all digits, and they stand for this number.
spec fn spells(word: [u8], number: Int) -> Bool {
  word.size > 0 and word.all(byte => '0' <= byte <= '9') and value_of_digits(word, 10) == number
}

// The words are a stream's name, priority, minimum, maximum and weight, and then its options.
spec fn spells_stream(words: [[u8]], stream: Stream) -> Bool {
  words.size >= 5
    and words[0] == stream.name
    and spells(words[1], stream.priority)
    and spells(words[2], stream.minimum)
    and spells(words[3], stream.maximum)
    and spells(words[4], stream.weight)
    and spells_options(words[5..], stream.layers, stream.hold)
}

spec fn spells_options(words: [[u8]], layers: [Rate], hold: Hold) -> Bool {
  match words {
    [] => layers.is_empty() and hold == 0
    [word] =>
      (spells_layers(word, layers) and hold == 0) or (spells_hold(word, hold) and layers.is_empty())
    [first, second] => (spells_layers(first, layers) and spells_hold(second, hold))
      or (spells_hold(first, hold) and spells_layers(second, layers))
    else => false
  }
}

spec fn spells_hold(word: [u8], hold: Hold) -> Bool {
  word.starts_with("hold=") and spells(word["hold=".size..], hold)
}

spec fn spells_layers(word: [u8], layers: [Rate]) -> Bool {
  if not word.starts_with("layers=") { return false }
  rates = word["layers=".size..].parts(',')
  rates.size == layers.size and every at in 0..rates.size { spells(rates[at], layers[at]) }
}

spec fn spells_cap(word: [u8], cap: Rate?) -> Bool {
  if cap is some(rate) { spells(word, rate) } else { word == "none" }
}

// These are the requests in README.md's table. `arguments` are the words after the number.
spec fn spells_command(verb: [u8], arguments: [[u8]], command: Command) -> Bool {
  match command {
    :open => verb == "open" and arguments.is_empty()
    :change(token, :register(stream)) => verb == "register"
      and arguments.size >= 1
      and arguments[0] == token
      and spells_stream(arguments[1..], stream)
    :change(token, :remove(name)) =>
      verb == "remove" and arguments.size == 2 and arguments[0] == token and arguments[1] == name
    :change(token, :cap(name, cap)) => verb == "cap"
      and arguments.size == 3
      and arguments[0] == token
      and arguments[1] == name
      and spells_cap(arguments[2], cap)
    :estimate(token, rate) => verb == "estimate"
      and arguments.size == 2
      and arguments[0] == token
      and spells(arguments[1], rate)
    :close(token) => verb == "close" and arguments.size == 1 and arguments[0] == token
  }
}
