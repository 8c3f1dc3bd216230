// Starts the real server on a simulated network and clock, for the tests in scenes/.
import server/scenarios

pub fn with_server(scenario: fn()) {
  scenarios.run(main, settings: ["--listen", "127.0.0.1:8090"], scenario)
}

pub fn with_room_for_one(scenario: fn()) {
  serve_one = listener.Options { ..listener_options, max_connections: 1 }
  scenarios.run(() => {
    _ = listener.serve(
      "127.0.0.1",
      8090,
      serve_one,
      _ => {},
      connection => session.serve(edit connection),
      ending.end_connection,
    )
    0
  }, scenario)
}
