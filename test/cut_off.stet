// Checks on the built server that a request isn't run if it's cut off before its newline. A
// simulated client can't close only its sending side.
import net
import settings
import ./harness { Client, with_server }

fn check_cut_off_request_is_not_run(port: net.Port) {
  var editor = Client(port)
  editor.ask("PUT pin POINT (1 2)", "OK added")
  var other = Client(port)
  other.send("DROP base")
  Net.shutdown(other.socket)
  if not other.is_closed_in_silence() { panic("a request with no newline was answered") }
  editor.ask("LAYERS", "OK base 0 0 20 1")
}

fn main() {
  port = settings.port("PORT") else panic("PORT isn't set")
  with_server(port, "data", "256M", () => check_cut_off_request_is_not_run(port))
}
