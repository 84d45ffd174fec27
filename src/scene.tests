// Helpers for the tests that run the real main on a simulated network and clock.
import server/scenarios { write_bytes }
import ./main

pub fn with_server(scenario: fn()) {
  scenarios.run(main.main, settings: ["--listen", "127.0.0.1:8090"], scenario)
}

// Sends lines on the named connection, and returns those that come back. It waits up to 200 ms for
// the first. The last is "closed" if the server has hung up.
pub fn send(connection: Str, lines: [Str]) -> List<Text> {
  reply = write_bytes(connection, lines.map(line => "{line}\n").join(""), 200ms)
  var replies = reply.bytes().utf8_lossy().lines().map(line => "{line}")
  if reply.is_closed() { replies.push("closed") }
  replies
}

pub fn heard(connection: Str) -> List<Text> { send(connection, []) }
