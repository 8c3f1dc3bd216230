// These tests run the real main on a simulated network and clock.
import server/scenarios { checkpoint, send_sigterm, wait, write_bytes }

with scenarios

fn with_server(scenario: fn()) {
  scenarios.run(main, settings: ["--listen", "127.0.0.1:8090"], scenario)
}

// Sends text on the named connection, which stays open, and returns the lines that come back.
fn send(connection: Str, text: Str) -> List<Text> {
  write_bytes(connection, text, 1s).bytes().utf8_lossy().lines().map(line => Text(line))
}

fn batch_line(employer: Str, name: Str, employees: [Text]) -> Text {
  `{"employer":"`
    + employer
    + `","batch":"`
    + name
    + `","employees":[`
    + employees.join(",")
    + "]}\n"
}

test "a batch is accepted once its whole line has arrived" {
  with_server(() => {
    line = batch_line("acme", "jan", [])
    expect send("bureau", line[..10]).is_empty()
    expect send("bureau", line[10..])
      == [`{"type":"accepted","employer":"acme","batch":"jan","employees":0}`]
  })
}

test "a line that isn't a batch is refused, and ends the connection" {
  with_server(() => {
    reply = write_bytes("bureau", "\{}\n" + batch_line("acme", "jan", []), 1s)
    expect reply.bytes() == `{"type":"refused","reason":"\"employer\": is needed"}` + "\n"
    expect reply.is_closed()
  })
}

test "a batch that lists an employee twice is refused, and the next one is read" {
  with_server(() => {
    twice = batch_line("acme", "jan", [`{"id":"ann"}`, `{"id":"ann"}`])
    expect send("bureau", twice + batch_line("acme", "feb", [])) == [
      `{"type":"refused","employer":"acme","batch":"jan","reason":"employees[1]: ann is listed twice"}`,
      `{"type":"accepted","employer":"acme","batch":"feb","employees":0}`,
    ]
  })
}

test "a silent bureau is told why it's disconnected" {
  with_server(() => {
    _ = send("bureau", batch_line("acme", "jan", []))
    wait(61s)
    expect send("bureau", "") == [`{"type":"closing","reason":"idle"}`]
  })
}

test "a shutdown doesn't wait for a bureau that has nothing in progress" {
  with_server(() => {
    _ = send("bureau", batch_line("acme", "jan", []))
    since = checkpoint()
    send_sigterm()
    expect since.exit_codes() == [0]
    expect checkpoint().at - since.at < 1000
    expect send("bureau", "") == [`{"type":"closing","reason":"shutdown"}`]
  })
}
