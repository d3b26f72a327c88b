// splitter --listen HOST:PORT
//
// A UDP service that divides each congestion estimate among a sender's media streams.
must only panic explicitly

import cli
import logging
import net
import serving
import tasks
import ./memory
import ./privacy
import ./registry { Registry, Senders }
import ./replies
import ./requests
import ./service

// Requests only come in through `answer`, and nothing else is sent.
claim never uses service.handle except [answer]
claim never uses Udp except [Udp.listen, Udp.receive, answer]

// Only a request or silence changes a sender.
claim never uses Senders except [
  service.handle,
  Senders.close_silent,
  Senders.refit,
  Senders.memory_usage,
]

// A longer datagram is dropped.
const max_request_size = 1024

data Options is cli.Cli {
  listen: net.Address,  // where senders send their requests
}

data Datagram { peer: net.Peer, bytes: List<u8> }

fn next_datagram(socket: net.Socket) -> tasks.Next<Datagram> {
  claim if result is :ok(datagram) {
    last Udp.receive returned :ok(_, peer) and peer == datagram.peer
  }

  var bytes = List<u8>()
  match Udp.receive(socket, edit bytes, max_request_size) {
    :ok(_, peer) => :ok(Datagram { peer, bytes })
    :refused | :timed_out => :not_yet
    :closed | :canceled | :malformed => :done
  }
}

fn answer(socket: net.Socket, datagram: Datagram) {
  // The request that's carried out is the datagram's, for the address that it came from.
  claim before service.handle(address, request) {
    datagram.peer.endpoint()?.address == address and requests.parse(datagram.bytes) == request
  }

  // Its reply goes back there, and nowhere else.
  claim before Udp.reply(_, peer, bytes) {
    peer == datagram.peer
      and any service.handle(_, request) returned reply { bytes == replies.format(request, reply) }
  }

  // Nothing else is sent, and a request is carried out once and gets one reply.
  claim never uses Udp except [Udp.reply]
  claim service.handle.calls.size <= 1
  claim if datagram.peer.endpoint() is not none and requests.parse(datagram.bytes) is not none {
    service.handle called
  }

  claim if succeeds { Udp.reply.calls.size == service.handle.calls.size }

  // Only a Unix socket's peers have no endpoint, and they can't be replied to.
  source = datagram.peer.endpoint() else return
  request = requests.parse(datagram.bytes) else return
  reply = service.handle(source.address, request, memory.may_grow(Senders.memory_usage()))

  // A reply that can't be sent is like one that's lost on the way: the sender asks again.
  _ = Udp.reply(socket, datagram.peer, replies.format(request, reply))
}

fn answer_all(socket: net.Socket) {
  tasks.workers<Datagram>(
    limits: tasks.request_limits,
    () => next_datagram(socket),
    datagram => answer(socket, datagram),
  )
}

// Returns true if it was canceled, and false if the socket failed.
fn serve(socket: net.Socket) -> Bool {
  tasks.cancel_when(() => answer_all(socket), service.keep_sweeping)
  tasks.is_canceled()
}

// The exit code is 0 after a stop signal, 2 for a bad option, and 1 for any other failure.
fn main() -> u8 {
  Options { listen } = cli.read<Options>("splitter") catch e { return cli.report(e) }
  _serving = serving.begin()
  socket = net.listen_udp(listen.host, listen.port)
  port = LocalPort.of_socket(socket) else panic("an open UDP socket has a port")
  Console.line("listening on {listen.line_with_port(port)}")
  with Senders = Registry.new() {
    was_told_to_stop = tasks.cancel_when(() => serve(socket), () => { _ = Signal.wait_for_term() })
    if was_told_to_stop { return 0 }
  }

  logging.error("the socket failed")
  1
}
