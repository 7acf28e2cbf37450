// These tests run the real main on a simulated network, disk and clock.
import json
import server/scenarios { checkpoint, send_sigterm, start, write_bytes }

with scenarios

const policy_json: Str = embed "../policy.example.json"
const callers = ["shop", "olga", "sortly_1", "sortly_2", "triage_1", "vanco_1"]

fn token_of(caller: Str) -> Text { "{caller}-0123456789abcdef" }

fn with_server(scenario: fn()) {
  tokens = callers.map(name => "{name}:{token_of(name)}").join(",")
  scenarios.run(
    main,
    settings: ["--listen", "127.0.0.1:8090", "--policy", "policy.json", "TOKENS={tokens}"],
    files: [("policy.json", policy_json)],
    scenario,
  )
}

// Sends a line on the named connection, and returns what arrives within a second.
fn send(connection: Str, line: Str) -> Text {
  write_bytes(connection, "{line}\n", 1s).bytes().utf8_lossy().trim_end()
}

fn hello(token: Str) -> Text { "\{\"type\":\"hello\",\"token\":\"{token}\"}" }

// A connection's name is its caller's, with anything after a slash to tell several apart.
fn sign_in(connection: Str) {
  expect send(connection, hello(token_of(connection.cut('/').0))) == `{"type":"welcome"}`
}

fn refusal(code: Str) -> Text { "\{\"type\":\"error\",\"code\":\"{code}\"}" }

fn expect_bad_message(connection: Str, line: Str) {
  reply = write_bytes(connection, "{line}\n", 1s)
  expect reply.bytes().starts_with(`{"type":"error","code":"bad_message"`) and reply.is_closed()
}

const list_ann = `{"type":"list","customer":"C-1001"}`

const next = `{"type":"next"}`
const accepted = `{"type":"accepted"}`

const ann = `{"customer":"C-1001","fields":{"name":"Ann Lee","email":"ann@example.com","age":"34",`
  + `"address":"2 The Mews","postcode":"SW1A 1AA","message":"Ann Lee here. It's broken."}}`

fn receive(connection: Str) -> Text {
  write_bytes(connection, "", 1s).bytes().utf8_lossy().trim_end()
}

fn ask(firm: Str, records: Str = ann) -> Text {
  purpose = if firm == "vanco" { "deliveries" } else { "complaints" }
  "\{\"type\":\"ask\",\"firm\":\"{firm}\",\"purpose\":\"{purpose}\",\"records\":[{records}]}"
}

// A worker's answer, which is also the line that the client gets.
fn answer(job: Str, text: Str) -> Text {
  json.object()
    .put("type", "answer")
    .put("job", job)
    .object("fields", json.object().put("reply", text))
    .finish()
}

// What a worker was sent. `tag` is its first record's.
data Taken { line: Text, id: Text, tag: Text }

fn parse_job(line: Str) -> Taken {
  job = json.parse(line)
  customer = job.at("records").item(0).at("customer").text()
  tag = customer.trim_prefix("[customer:").trim_suffix("]")
  Taken { line, id: job.at("job").text(), tag }
}

// Has a client ask the worker's firm, and the worker take the job. Both have to be signed in.
fn relay(client: Str, worker: Str, records: Str = ann) -> Taken {
  expect send(client, ask(worker.cut('_').0, records)) == ""
  parse_job(send(worker, next))
}

fn sign_in_all() {
  for caller in callers { sign_in(caller) }
}

// ## Relaying

test "a worker sees stand-ins, the client gets them restored, and an officer sees what was sent" {
  with_server(() => {
    sign_in_all()
    job = relay("shop", "sortly_1")
    record = `{"customer":"[customer:T]","fields":{"name":"[name:T]","email":"[email:T]",`
      + `"age":"30..39","message":"[name:T] here. It's broken."}}`
    expect job.line.replace(job.tag, "T").replace(job.id, "J")
      == `{"type":"job","job":"J","records":[` + record + "]}"

    expect send("sortly_1", answer(job.id, "Sorry, [name:{job.tag}]")) == accepted
    expect receive("shop") == answer(job.id, "Sorry, Ann Lee")

    [disclosure, end] = send("olga", list_ann).lines() else panic("expected one disclosure")
    expect disclosure.starts_with(`{"type":"disclosure","at":"2027-03-01T09:00:`)
    expect disclosure
      .replace(job.tag, "T")
      .replace(job.id, "J")
      .ends_with(
        `"firm":"sortly","purpose":"complaints","worker":"sortly_1","job":"J","received":`
          + record
          + "}"
      )
    expect end == `{"type":"end","count":1}`
  })
}

// ## Signing in

test "an officer gets an empty list for a customer that no firm has heard of" {
  with_server(() => {
    sign_in("olga")
    expect send("olga", list_ann) == `{"type":"end","count":0}`
  })
}

test "nothing is done for a caller without a token" {
  with_server(() => {
    expect_bad_message("stranger", list_ann)

    reply = write_bytes("guesser", "{hello("guess")}\n{list_ann}\n", 1s)
    expect reply.bytes() == "{refusal("bad_token")}\n" and reply.is_closed()
  })
}

test "a line that's too long ends the connection" {
  with_server(() => {
    reply = write_bytes("stranger", "{"x".repeat(65_537)}\n", 1s)
    expect reply.bytes() == "{refusal("too_long")}\n" and reply.is_closed()
  })
}

test "the relay doesn't start if a token's owner has no role" {
  with_server(() => {
    send_sigterm()
    since = checkpoint()
    start(["TOKENS=eve:{token_of("eve")}"])
    expect since.exit_codes() == [2]
  })
}
