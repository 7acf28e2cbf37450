// These tests run the real main on a simulated network, disk and clock.
import server/scenarios { checkpoint, send_sigterm, start, write_bytes }

with scenarios

const policy_json: Str = embed "../policy.example.json"
const callers = ["shop", "olga", "sortly_1", "sortly_2", "triage_1", "vanco_1"]

fn token_of(caller: Str) -> Text { "{caller}-0123456789abcdef" }

fn with_server(scenario: fn()) {
  tokens = callers.map(name => "{name}:{token_of(name)}").join(",")
  scenarios.run(
    main,
    settings: ["--listen", "127.0.0.1:8090", "--policy", "policy.json", "TOKENS={tokens}"],
    files: [("policy.json", policy_json)],
    scenario,
  )
}

// Sends a line on the named connection, and returns what arrives within a second.
fn send(connection: Str, line: Str) -> Text {
  write_bytes(connection, "{line}\n", 1s).bytes().utf8_lossy().trim_end()
}

fn hello(token: Str) -> Text { "\{\"type\":\"hello\",\"token\":\"{token}\"}" }

// A connection's name is its caller's, with anything after a slash to tell several apart.
fn sign_in(connection: Str) {
  expect send(connection, hello(token_of(connection.cut('/').0))) == `{"type":"welcome"}`
}

fn refusal(code: Str) -> Text { "\{\"type\":\"error\",\"code\":\"{code}\"}" }

fn expect_bad_message(connection: Str, line: Str) {
  reply = write_bytes(connection, "{line}\n", 1s)
  expect reply.bytes().starts_with(`{"type":"error","code":"bad_message"`) and reply.is_closed()
}

const list_ann = `{"type":"list","customer":"C-1001"}`

// ## Signing in

test "an officer gets an empty list for a customer that no firm has heard of" {
  with_server(() => {
    sign_in("olga")
    expect send("olga", list_ann) == `{"type":"end","count":0}`
  })
}

test "nothing is done for a caller without a token" {
  with_server(() => {
    expect_bad_message("stranger", list_ann)

    reply = write_bytes("guesser", "{hello("guess")}\n{list_ann}\n", 1s)
    expect reply.bytes() == "{refusal("bad_token")}\n" and reply.is_closed()
  })
}

test "a line that's too long ends the connection" {
  with_server(() => {
    reply = write_bytes("stranger", "{"x".repeat(65_537)}\n", 1s)
    expect reply.bytes() == "{refusal("too_long")}\n" and reply.is_closed()
  })
}

test "the relay doesn't start if a token's owner has no role" {
  with_server(() => {
    send_sigterm()
    since = checkpoint()
    start(["TOKENS=eve:{token_of("eve")}"])
    expect since.exit_codes() == [2]
  })
}
