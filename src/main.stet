// splitter --listen HOST:PORT
//
// A UDP service that divides each congestion estimate among a sender's media streams.
must only panic explicitly

import cli
import logging
import net
import serving
import tasks
import ./protocol
import ./registry { Registry, Senders }
import ./service

// A longer datagram is dropped.
const max_request_size = 1024

data Options is cli.Cli {
  listen: net.Address,  // where senders send their requests
}

data Datagram { peer: net.Peer, bytes: List<u8> }

fn next_datagram(socket: net.Socket) -> tasks.Next<Datagram> {
  var bytes = List<u8>()
  match Udp.receive(socket, edit bytes, max_request_size) {
    :ok(_, peer) => :ok(Datagram { peer, bytes })
    :refused | :timed_out => :not_yet
    :closed | :canceled | :malformed => :done
  }
}

fn answer(socket: net.Socket, datagram: Datagram) {
  // Only a Unix socket's peers have no endpoint, and they can't be replied to.
  source = datagram.peer.endpoint() else return
  request = protocol.parse(datagram.bytes) else return
  reply = service.handle(source.address, request)

  // A reply that can't be sent is like one that's lost on the way: the sender asks again.
  _ = Udp.reply(socket, datagram.peer, protocol.format(request, reply))
}

fn answer_all(socket: net.Socket) {
  tasks.workers<Datagram>(
    limits: tasks.request_limits,
    () => next_datagram(socket),
    datagram => answer(socket, datagram),
  )
}

// Returns true if it was canceled, and false if the socket failed.
fn serve(socket: net.Socket) -> Bool {
  tasks.cancel_when(() => answer_all(socket), service.close_silent_senders)
  tasks.is_canceled()
}

// The exit code is 0 after a stop signal, 2 for a bad option, and 1 for any other failure.
fn main() -> u8 {
  Options { listen } = cli.read<Options>("splitter") catch e { return cli.report(e) }
  _serving = serving.begin()
  socket = net.listen_udp(listen.host, listen.port)
  port = LocalPort.of_socket(socket) else panic("an open UDP socket has a port")
  Console.line("listening on {listen.line_with_port(port)}")
  with Senders = Registry.new() {
    was_told_to_stop = tasks.cancel_when(() => serve(socket), () => { _ = Signal.wait_for_term() })
    if was_told_to_stop { return 0 }
  }

  logging.error("the socket failed")
  1
}
