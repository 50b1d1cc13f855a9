// These tests run the real main on a simulated network, disk and clock.
import tasks
import server/scenarios { checkpoint, power_loss, send_sigterm, set_disk_fault, start, write_bytes }

with scenarios

fn with_server(scenario: fn()) {
  scenarios.run(main, settings: ["--listen", "127.0.0.1:8090"], scenario)
}

// Sends text on the named connection, which stays open, and returns what comes back.
fn send(connection: Str, text: Str) -> Text {
  write_bytes(connection, text, 10s).bytes().utf8_lossy()
}

test "a bad request is refused, and only an unknown command closes the connection" {
  with_server(() => {
    expect send("a", "PUT well POINT (-1 2)\nPUT wéll POINT (1 2)\n")
      == "ERR out_of_range\nERR bad_name\n"

    reply = write_bytes("a", "HELLO\nPUT well POINT (1 2)\n", 1s)
    expect reply.bytes() == "ERR unknown_command\n"
    expect reply.is_closed()
    expect send("b", "PUT well POINT (1 2)\n") == "OK added\n"
  })
}

test "of the clients that put one name at once, only one adds it" {
  with_server(() => {
    replies = simulate(only: [], () => {
      tasks.map_index(3, i => send("client-{i}", "PUT well POINT ({i} 0)\n"))
    })

    expect replies.sorted() == ["OK added\n", "OK replaced\n", "OK replaced\n"]
  })
}

test "of the clients that delete one shape at once, only one finds it" {
  with_server(() => {
    expect send("owner", "PUT well POINT (1 2)\n") == "OK added\n"
    replies = simulate(only: [], () => tasks.map_index(2, i => send("client-{i}", "DELETE well\n")))
    expect replies.sorted() == ["ERR no_such_shape\n", "OK deleted\n"]
  })
}

test "whatever fails, a confirmed shape is kept" {
  with_server(() => {
    reply = simulate(() => send("before", "PUT well POINT (1 2)\n"))
    power_loss()
    start([])
    again = send("after", "PUT well POINT (1 2)\n")
    if reply.starts_with("OK") { expect again == "OK replaced\n" }
  })
}

test "an edit that can't be saved is refused" {
  with_server(() => {
    set_disk_fault(:full)
    expect send("a", "PUT well POINT (1 2)\n") == "ERR not_saved\n"
    set_disk_fault(:ok)
    expect send("a", "PUT well POINT (1 2)\n") == "OK added\n"
  })
}

test "a shutdown doesn't wait for an idle client" {
  with_server(() => {
    expect send("a", "PUT well POINT (1 2)\n") == "OK added\n"
    since = checkpoint()
    send_sigterm()
    expect since.exit_codes() == [0]
    expect checkpoint().at - since.at < 1000
    expect send("a", "") == "BYE shutdown\n"
  })
}
