// Draws a crowd, some of whom stay. Whatever it's like, the server should then be as good as a
// fresh one that only those senders ever used: it gives the same answers, and has about as much
// room.
import net
import random
import tasks
import ./callers { Caller, Sender }
import ./rooms
import ./servers { max_senders, max_streams, with_server }

// Each sender's streams are drawn from within these limits.
data Crowd {
  memory: Text,
  host: Text,
  address_count: Int,
  most_streams: Int,
  longest_name: Int,
  most_layers: Int,
  percent_staying: Int,
}

// `streams` are the ones that the server has accepted.
data Member { address: Int, token: Text, streams: List<Text> }

fn Crowd.draw(edit rng: random.Rng) -> Crowd {
  Crowd {
    memory: "{rng.between(16, 20)}M",
    host: if rng.chance(0.5) { servers.wildcard_host() } else { servers.loopback },
    address_count: if rng.chance(0.5) { 4 } else { max_senders },
    most_streams: [0, 1, 4, 20, max_streams][rng.below(5)],
    longest_name: rng.between(3, 64),
    most_layers: rng.between(0, 8),
    percent_staying: [1, 5, 20, 50, 90][rng.below(5)],
  }
}

fn Crowd.draw_streams(self, edit rng: random.Rng) -> List<Text> {
  List.filled_by(rng.between(0, @most_streams), at => {
    name = at.zero_pad(rng.between(3, @longest_name))
    layers = List.filled_by(rng.between(0, @most_layers), step => "{step + 1}")
    terms = if layers.is_empty() { "9 1" } else { "{layers.size} 1 layers={layers.join(",")}" }
    "{name} {rng.below(3)} 1 {terms} hold={rng.below(3)}"
  })
}

// Adds a sender, and has all of its streams paused.
fn join(server: net.Port, address: Int, streams: [Text]) -> Member? {
  caller = Caller(server, address)
  Sender { token, stream_count } = try caller.add_sender(streams)
  _ = caller.ask("estimate 1 {token} 0")
  Member { address, token, streams: streams[..stream_count] }
}

// The replies to a copy of each member's last estimate and to a new one, and then the server's
// room.
fn examine(server: net.Port, members: [Member]) -> (List<Text>, Int) {
  replies = members.map(member => {
    caller = Caller(server, member.address)
    caller.ask("estimate 1 {member.token} 0") + caller.ask("estimate 2 {member.token} 40")
  })

  (replies, rooms.room(server))
}

// The crowd comes until the server is full. Returns those who stay.
fn Crowd.come_and_go(self, server: net.Port, edit rng: random.Rng) -> List<Member> {
  var staying = List<Member>(), leaving = List<(Int, Text)>()
  for at in 0..max_senders {
    member = join(server, 1 + at % @address_count, @draw_streams(edit rng)) else break
    if rng.below(100) < @percent_staying {
      staying.push(member)
    } else {
      leaving.push((member.address, member.token))
    }
  }

  rng.shuffle(edit leaving)
  rooms.close_crowd(server, leaving)
  staying
}

pub fn try_crowd(seed: Int) {
  var rng = random.new(u64(seed))
  crowd = Crowd.draw(edit rng)
  (staying, (replies, room)) = with_server(crowd.memory, crowd.host, server => {
    members = crowd.come_and_go(server, edit rng)
    _ = tasks.sleep(rooms.grace)
    (members, examine(server, members))
  })

  (fresh_replies, fresh_room) = with_server(crowd.memory, crowd.host, server => {
    examine(server, staying.map(member => {
      join(server, member.address, member.streams) else panic("{crowd} didn't fit a fresh server")
    }))
  })

  if replies != fresh_replies { panic("{crowd} changed the answers of those who stayed") }
  rooms.expect_room("{crowd}", room, fresh_room)
}
