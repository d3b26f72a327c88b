// How the server starts and stops. The scenes of what it does in between are in scenes/.
import server/scenarios { checkpoint, send_sigterm }
import ./scenes/helpers { App, with_server }

with scenarios

test "a stop signal ends the server at once" {
  with_server(() => {
    _ = App([])
    since = checkpoint()
    send_sigterm()
    expect since.exit_codes() == [0] and checkpoint().at - since.at < 1000
  })
}
