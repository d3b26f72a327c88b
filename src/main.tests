// These tests run the real main on a simulated network and clock.
import server/scenarios { checkpoint, send_sigterm, udp_connect_to, write_bytes }

with scenarios

fn with_server(scenario: fn()) {
  scenarios.run(main, settings: ["--listen", "127.0.0.1:8090"], () => {
    udp_connect_to("app", 8090)
    scenario()
  })
}

// Sends one datagram, and returns the reply, which is empty if none came.
fn send(request: [u8], socket: Str = "app") -> Text {
  write_bytes(socket, request, 1s).bytes().utf8_lossy()
}

// Opens a sender, and returns its token.
fn open() -> Text {
  reply = send("open 1\n")
  reply.strip_prefix("ok open 1 ")?.strip_suffix("\n") else panic("open was refused: {reply}")
}

test "each sender gets a token of its own" {
  with_server(() => {
    token = open()
    expect token.size == 32
    expect open() != token
  })
}

test "a request with the wrong words is refused" {
  with_server(() => { expect send("open 7 wide") == "error open 7 bad_request\n" })
}

test "a datagram that isn't a request gets no reply" {
  with_server(() => {
    for junk in ["error open 7 bad_request\n", "ok open 1", "open", "open -1", "open x", " "] {
      expect send(junk) == ""
    }

    expect send([0, 1, 0xff, 0xfe]) == ""
    expect send("open 1".pad_end(max_request_size + 1)) == ""
    expect send("open 1".pad_end(max_request_size)).starts_with("ok open 1 ")
  })
}

test "a stop signal ends the server at once" {
  with_server(() => {
    _ = open()
    since = checkpoint()
    send_sigterm()
    expect since.exit_codes() == [0] and checkpoint().at - since.at < 1000
  })
}
