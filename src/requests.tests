const any_token: Token = "0123456789abcdef0123456789abcdef"

fn command_in(text: Str) -> Command? { parse(text)?.command }

test "a registration is read as it was written" (number: Size, stream: Stream) {
  Stream { name, priority, minimum, maximum, weight, layers, hold } = stream
  layers_word = if layers.is_empty() {
    ""
  } else {
    "layers={layers.map(rate => "{rate}").join(",")}"
  }

  terms = "{name} {priority} {minimum} {maximum} {weight}"
  expected = Request { verb: :register, number, command: :change(any_token, :register(stream)) }
  expect parse("register {number} {any_token} {terms} {layers_word} hold={hold}") == expected
  expect parse("register {number} {any_token} {terms} hold={hold} {layers_word}") == expected
  expect (parse("register {number} {any_token} {terms} {layers_word}") == expected) == (hold == 0)
}

test "a cap is read as it was written" (number: Size, name: Name, rate: Rate) {
  expect command_in("cap {number} {any_token} {name} {rate}")
    == :change(any_token, :cap(name, rate))
  expect command_in("cap {number} {any_token} {name} none") == :change(any_token, :cap(name, none))
}

// The claims take their limits from the types, so these are README.md's.
test "the largest and smallest values are accepted" {
  name = "azAZ09-_.".pad_end(64, 'x')
  rate = 1_000_000_000_000
  expect command_in("register 0 {any_token} {name} 255 {rate} {rate} 1000") is not none
  expect command_in("register 0 {any_token} a 0 0 0 1") is not none
  expect command_in("register 0 {any_token} a 0 0 0 1 layers=0") is not none
  expect command_in("register 0 {any_token} a 0 0 {rate} 1 layers=0,1,2,3,4,5,6,{rate}") is not none
  expect command_in("register 0 {any_token} a 0 0 0 1 hold=0") is not none
  expect command_in("register 0 {any_token} a 0 0 0 1 hold=1000") is not none
  expect command_in("cap 0 {any_token} {name} {rate}") is not none
  expect command_in("cap 0 {any_token} a 0") is not none
  expect command_in("estimate 0 {any_token} {rate}") == :estimate(any_token, rate)
  expect parse("open {1 << 56}")?.number == 1 << 56
  expect parse("open {(1 << 56) + 1}") is none
}

test "words may be set apart by any whitespace, and numbers may have leading zeros" {
  expect parse(" estimate\t007\r\n{any_token}  0100\n")
    == Request { verb: :estimate, number: 7, command: :estimate(any_token, 100) }
  expect command_in("estimate 7 {any_token} +100") is none
}
