// What the tests in scenes/ share. They run the real main on a simulated network and clock, so a
// wait takes no time and a race can be repeated.
import server/scenarios { wait, write_bytes }
import ./wire { compare, define, done, request_for }

pub fn with_server(scenario: fn()) {
  scenarios.run(main, settings: ["--listen", "127.0.0.1:8090"], scenario)
}

// Sends text on the named connection, which stays open, and returns the lines that arrive within a
// second.
pub fn send(connection: Str, text: Str) -> List<Text> {
  write_bytes(connection, text, 1s).bytes().utf8_lossy().lines().map(line => "{line}")
}

pub fn receive(connection: Str) -> List<Text> { send(connection, "") }

pub fn wait_until(time: MonotonicTime) { wait(time - Clock.monotonic()) }

// Starts a comparison for each name, with ids from 0, and returns the requests for those names.
pub fn get_asked_for(connection: Str, names: [Str]) -> List<Int> {
  List.filled_by(names.size, id => {
    request_for(names[id], send(connection, compare(id, names[id], names[id])))
  })
}

// Defines both sides on a server that has neither, and returns the reply to comparison 3.
pub fn compared(ours: Str, theirs: Str) -> Text {
  expect send("ann", define(1, "ours", ours) + define(2, "theirs", theirs)) == [done(1), done(2)]
  send("ann", compare(3, "ours", "theirs")).join("\n")
}
