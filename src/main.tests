// These tests run the real main on a simulated network, disk and clock.
import json
import tasks
import unicode
import server/scenarios {
  checkpoint, close, count_writes_containing, power_loss, send_sigterm, set_disk_fault, start, wait,
  write_bytes, write_file,
}

with scenarios

// ## Starting the relay

const policy_json: Str = embed "../policy.example.json"
const callers = ["shop", "olga", "sortly_1", "sortly_2", "triage_1", "vanco_1"]

fn token_of(caller: Str) -> Text { "{caller}-0123456789abcdef" }

fn with_server(scenario: fn()) { with_policy(policy_json, scenario) }

fn with_policy(policy_text: Str, scenario: fn()) {
  tokens = callers.map(name => "{name}:{token_of(name)}").join(",")
  scenarios.run(
    main,
    settings: ["--listen", "127.0.0.1:8090", "--policy", "policy.json", "TOKENS={tokens}"],
    files: [("policy.json", policy_text)],
    scenario,
  )
}

// Signs everyone in, under the example's policy with these treatments for complaints, and with any
// `more` members at its end.
fn with_treatments(treatments: Str, more: Str = "", scenario: fn()) {
  with_policy(policy_with(treatments, more), () => {
    sign_in_all()
    scenario()
  })
}

fn policy_with(treatments: Str, more: Str) -> Text {
  example = json.parse(policy_json)
  purposes = "\{\"complaints\":\{{treatments}\},\"deliveries\":\{\}\}"
  "\{\"callers\":{example.at("callers").json()},\"purposes\":{purposes}{more}\}"
}

// Each of these purposes has a name, a long cut and free text.
const common = `"name":"replace_words","subject":{"coarsen":{"first":30}},"message":"free_text"`

// This one replaces the address only as a whole, and replaces the date of birth.
const replacing =
  common + `,"email":"replace","address":"replace","born":"replace","year":{"coarsen":{"first":4}}`

// This one hides parts of the address, but gives the town and the postcode's start.
const addressing = common
  + `,"email":"replace","address":"replace_address","order":"keep","town":"keep",`
  + `"postcode":{"coarsen":{"first":3}}`

// This one hides parts of the address too, and removes the date of birth.
const removing = common
  + `,"address":"replace_address","born":"remove","gift":"ignore","product":"keep",`
  + `"age":{"coarsen":{"band":10}},"postcode":{"coarsen":{"first":3}}`

// This one has a short cut, a second long one and a band.
const cutting = common
  + `,"short":{"coarsen":{"first":3}},"title":{"coarsen":{"first":10}},`
  + `"age":{"coarsen":{"band":10}}`

const detect_all = `,"detect":{"complaints":["phone","card","iban","email"]}`

// ## Customers

type Given = List<(Str, Str)>

const ann: Given = [
  ("name", "Ann Lee"),
  ("email", "ann@example.com"),
  ("age", "34"),
  ("address", "2 The Mews"),
  ("postcode", "SW1A 1AA"),
  ("message", "Ann Lee here. It's broken."),
]

const johns_address = "12 Acacia Avenue, Leeds LS6 2AB"

const john: Given = [
  ("name", "John Smith"),
  ("email", "js85@example.com"),
  ("address", johns_address),
  ("born", "1985-04-12"),
]

const bob_hart: Given = [
  ("name", "Bob Hart"),
  ("email", "bob@example.com"),
  ("address", "9 Elm Road, Leeds"),
]

const nameless: Given = [("name", ""), ("address", "")]

// A message with a detail of each kind but an email address.
const ring_me = "Ring +44 (0)7700 900123 or (0113) 496 0000. Card 4111-1111-1111-1111, "
  + "IBAN gb82 west 1234 5698 7654 32."

// Returns a customer's record in JSON, with some fields added or changed.
fn record(customer: [(Str, Str)], changes: [(Str, Str)] = [], id: Str = "C-1001") -> Text {
  var fields = Map<Text, Text>()
  for (field, value) in customer + changes { fields[field] = value }
  json.object().put("customer", id).put("fields", fields).finish()
}

// Ann's complaint, as someone else would make it.
fn complaint_from(name: Str, id: Str) -> Text {
  record(ann, [("name", name), ("message", "{name} here. It's broken.")], id)
}

// ## Talking to the relay

// Sends a line on the named connection, and returns what arrives within a second.
fn send(connection: Str, line: Str) -> Text {
  write_bytes(connection, "{line}\n", 1s).bytes().utf8_lossy().trim_end()
}

fn receive(connection: Str) -> Text {
  write_bytes(connection, "", 1s).bytes().utf8_lossy().trim_end()
}

fn hello(token: Str) -> Text { "\{\"type\":\"hello\",\"token\":\"{token}\"}" }

// A connection's name is its caller's, with anything after a slash to tell several apart.
fn sign_in(connection: Str) {
  expect send(connection, hello(token_of(connection.cut('/').0))) == `{"type":"welcome"}`
}

fn sign_in_all() {
  for caller in callers { sign_in(caller) }
}

const list_ann = `{"type":"list","customer":"C-1001"}`
const next = `{"type":"next"}`
const accepted = `{"type":"accepted"}`

fn ask(firm: Str, records: Str = record(ann)) -> Text {
  purpose = if firm == "vanco" { "deliveries" } else { "complaints" }
  "\{\"type\":\"ask\",\"firm\":\"{firm}\",\"purpose\":\"{purpose}\",\"records\":[{records}]}"
}

// A worker's answer, which is also the line that the client gets.
fn answer_with_fields(job: Str, fields: [(Text, Text)]) -> Text {
  json.object().put("type", "answer").put("job", job).put("fields", Map.of_pairs(fields)).finish()
}

fn answer(job: Str, text: Text) -> Text { answer_with_fields(job, [("reply", text)]) }

fn refusal(code: Str) -> Text { "\{\"type\":\"error\",\"code\":\"{code}\"}" }

fn expect_bad_message(connection: Str, line: Str) {
  reply = write_bytes(connection, "{line}\n", 1s)
  expect reply.bytes().starts_with(`{"type":"error","code":"bad_message"`) and reply.is_closed()
}

// ## Reading a job

// What a worker was sent. `tag` is its first record's.
data Taken { line: Text, id: Text, tag: Text }

fn parse_job(line: Str) -> Taken {
  job = Taken { line, id: json.parse(line).at("job").text(), tag: "" }
  Taken { ..job, tag: job.tag_of(0) }
}

// Has a client ask the worker's firm, and the worker take the job. Both have to be signed in.
fn relay(client: Str, worker: Str, records: Str = record(ann)) -> Taken {
  expect send(client, ask(worker.cut('_').0, records)) == ""
  parse_job(send(worker, next))
}

// Relays one record from the shop to sortly's first worker.
fn job_about(customer: [(Str, Str)], changes: [(Str, Str)] = [], id: Str = "C-1001") -> Taken {
  relay("shop", "sortly_1", record(customer, changes, id))
}

fn Taken.tag_of(self, at: Size) -> Text {
  customer = json.parse(@line).at("records").item(at).at("customer").text()
  customer.trim_prefix("[customer:").trim_suffix("]")
}

fn Taken.field(self, name: Str, at: Size = 0) -> Text {
  json.parse(@line).at("records").item(at).at("fields").at(name).text()
}

// Returns a field with ‹label› for each of its customer's numbered stand-ins, and [label:TAG] for
// each of the others.
fn Taken.labelled(self, name: Str, at: Size = 0) -> Text {
  var text = "", rest = @field(name, at)
  while rest.cut_text(":{@tag_of(at)}]") is (before, some(after)) {
    (shown, some(inside)) = before.cut_last('[') else panic("a stand-in has a bracket")
    (label, number) = inside.cut('-')
    text.add(if number is none { "{shown}[{label}:TAG]" } else { "{shown}‹{label}›" })
    rest = copy after
  }

  text + rest
}

// Returns what the worker got between two spaces in the message, without a comma or a full stop.
fn Taken.word(self, index: Size) -> Text {
  @field("message").split(' ').list()[index].trim_chars(ascii_set(",."))
}

// Has sortly's worker quote a field in its answer, and checks what the client gets for it.
fn Taken.expect_restored(self, name: Str, original: Str) {
  expect send("sortly_1", answer(@id, @field(name))) == accepted
  expect receive("shop") == answer(@id, original)
}

// Checks what a worker reads of one more field, and that it's restored as it was written. The name
// and the address are blank, unless `own` has them.
fn expect_shown(own: Given, field: Str, text: Str, expected: Str) {
  job = job_about(nameless, own + [(field, text)])
  expect job.labelled(field) == expected
  job.expect_restored(field, text)
}

// ## Relaying a request

test "a worker sees stand-ins, the client gets them restored, and an officer sees what was sent" {
  with_server(() => {
    sign_in_all()
    job = relay("shop", "sortly_1")
    sent = `{"customer":"[customer:T]","fields":{"name":"[name:T]","email":"[email:T]",`
      + `"age":"30..39","message":"[name:T] here. It's broken."}}`
    expect job.line.replace(job.tag, "T").replace(job.id, "J")
      == `{"type":"job","job":"J","records":[` + sent + "]}"

    expect send("sortly_1", answer(job.id, "Sorry, [name:{job.tag}]")) == accepted
    expect receive("shop") == answer(job.id, "Sorry, Ann Lee")

    [disclosure, end] = send("olga", list_ann).lines() else panic("expected one disclosure")
    expect disclosure.starts_with(`{"type":"disclosure","at":"2027-03-01T09:00:`)
    expect disclosure
      .replace(job.tag, "T")
      .replace(job.id, "J")
      .ends_with(
        `"firm":"sortly","purpose":"complaints","worker":"sortly_1","job":"J","received":`
          + sent
          + "}"
      )
    expect end == `{"type":"end","count":1}`
  })
}

test "a request that's refused says why, and reaches no worker" {
  with_server(() => {
    sign_in_all()
    expect send("shop", ask("nobody")) == refusal("no_such_service")
    expect send("shop", ask("vanco").replace("deliveries", "complaints"))
      == refusal("no_such_service")
    expect send("shop", ask("sortly", "{record(ann)},{record(ann)}"))
      == refusal("repeated_customer")
    expect send("shop", ask("sortly").replace(`"name"`, `"Name"`))
      == `{"type":"error","code":"missing_field","detail":"name"}`
    expect send("shop", ask("sortly").replace("34", "old"))
      == `{"type":"error","code":"cannot_coarsen","detail":"age"}`
    expect_bad_message("shop", ask("sortly", ""))

    expect send("sortly_1", next) == ""
    wait(30s)
    expect receive("sortly_1") == `{"type":"no_job"}`
  })
}

test "ids that differ only in case or spaces are different customers" {
  with_treatments(cutting, () => {
    ids = ["C-2001", "c-2001", " C-2001"]
    job = relay("shop", "sortly_1", ids.map(id => record(nameless, id: id)).join(","))
    expect Set.of([job.tag, job.tag_of(1), job.tag_of(2)]).size == 3
    for i, id in ids {
      [only, _] = send("olga", list_ann.replace("C-1001", id)).lines() else panic("expected one")
      expect json.parse(only).at("received").at("customer").text() == "[customer:{job.tag_of(i)}]"
    }
  })
}

test "an id is 1 to 256 bytes" {
  longest = "é".repeat(128)
  with_treatments(cutting, () => {
    job_about(nameless, id: longest).expect_restored("name", "")
    expect_bad_message("shop", ask("sortly", record(nameless, id: each("{longest}x", ""))))
  })
}

// ## Keeping firms' records apart

test "each firm has its own stand-in for a customer, which outlasts a power failure" {
  with_server(() => {
    workers = ["sortly_1", "triage_1", "vanco_1", "sortly_2"]
    var rounds = List<List<Text>>()
    for round in 0..2 {
      rounds.push(workers.map(worker => {
        for caller in ["shop/{round}{worker}", "{worker}/{round}"] { sign_in(caller) }
        relay("shop/{round}{worker}", "{worker}/{round}").tag
      }))

      power_loss()
      start([])
    }

    tags = rounds[0]
    expect Set.of(tags).size == 3 and tags[3] == tags[0]
    expect rounds[1] == tags
  })
}

test "one firm's stand-in doesn't reach another by being pasted into a request" {
  with_server(() => {
    for caller in ["shop/1", "shop/2", "sortly_1", "triage_1"] { sign_in(caller) }
    first = relay("shop/1", "sortly_1")
    message = "Ann Lee here. It's as [name:{first.tag}] said."
    second = relay("shop/2", "triage_1", record(ann, [("message", message)]))
    expect not second.line.contains(first.tag)
  })
}

test "one firm's stand-in doesn't reach another in wrapped mail" {
  with_treatments(replacing, () => {
    sign_in("shop/2")
    tag = job_about(john).tag
    message = "You wrote [customer:{tag[..8]}{each("\n", "=\r\n", "\n> ")}{tag[8..]}] to me"
    second = relay("shop/2", "triage_1", record(john, [("message", message)]))
    expect not second.field("message").contains(tag[..8])
    expect not second.field("message").contains(tag[8..])
  })
}

test "no part of a numbered stand-in links two firms, even if it's pasted into a request" {
  with_server(() => {
    for caller in ["shop/1", "shop/2", "sortly_1", "triage_1"] { sign_in(caller) }
    first = relay("shop/1", "sortly_1", record(ann, [
      ("message", "07700 900123"),
      ("phone", "07700 900123"),
    ]))
    pasted = first.field("message")
    request_tag = pasted.trim_prefix("[phone-3-").trim_suffix(":{first.tag}]")
    expect request_tag.size == 16

    second = relay("shop/2", "triage_1", record(ann, [
      ("message", "{pasted} 07700 900123"),
      ("phone", "07700 900123"),
    ]))
    expect not second.line.contains(request_tag) and not second.line.contains(first.tag)
  })
}

// ## Restoring an answer

test "a stand-in from an earlier request, or from one that's still open, isn't restored" {
  with_server(() => {
    for caller in ["shop/1", "shop/2", "sortly_1", "sortly_2"] { sign_in(caller) }
    earlier = relay("shop/1", "sortly_1")
    expect send("sortly_1", answer(earlier.id, "ok")) == accepted
    expect receive("shop/1") == answer(earlier.id, "ok")

    open = relay("shop/2", "sortly_2", complaint_from("Bo Chan", "C-1002"))
    own = relay("shop/1", "sortly_1", complaint_from("Cy Diaz", "C-1003"))
    others = "[name:{earlier.tag}] [name:{open.tag}] [address:{own.tag}]"
    expect send("sortly_1", answer(own.id, "{others} [name:{own.tag}]")) == accepted
    expect receive("shop/1") == answer(own.id, "{others} Cy Diaz")
  })
}

test "a numbered stand-in from the same customer's other request isn't restored" {
  with_server(() => {
    for caller in ["shop/1", "sortly_1"] { sign_in(caller) }
    first = relay("shop/1", "sortly_1", record(ann, [
      ("message", "Ring 07700 900123"),
      ("phone", "07700 900123"),
    ]))
    quoted = first.field("message")
    if each(true, false) {
      expect send("sortly_1", answer(first.id, quoted)) == accepted
      expect receive("shop/1") == answer(first.id, "Ring 07700 900123")
    }

    if each(true, false) {
      power_loss()
      start([])
    }

    for caller in ["shop/2", "sortly_2"] { sign_in(caller) }
    second = relay("shop/2", "sortly_2", record(ann, [
      ("message", "I'm at LS6 2AB"),
      ("moved_to", "LS6 2AB"),
    ]))
    expect second.tag == first.tag
    expect send("sortly_2", answer(second.id, "{quoted}. {second.field("message")}")) == accepted
    expect receive("shop/2") == answer(second.id, "{quoted}. I'm at LS6 2AB")
  })
}

test "a detail is restored in its own request only" {
  with_treatments(addressing, detect_all, () => {
    first = job_about(ann, [("message", ring_me)])
    first.expect_restored("message", ring_me)
    second = job_about(ann, [("message", ring_me)])
    (earlier, own) = (first.word(5), second.word(5))
    expect send("sortly_1", answer(second.id, "{earlier} {own}")) == accepted
    expect receive("shop") == answer(second.id, "{earlier} 4111-1111-1111-1111")
  })
}

test "a field's stand-in is restored to its value in the request being answered" {
  with_server(() => {
    for caller in ["shop/1", "shop/2", "sortly_1", "sortly_2"] { sign_in(caller) }
    name = relay("shop/1", "sortly_1").field("name")
    renamed = relay("shop/2", "sortly_2", complaint_from("Ann Chan", "C-1001"))
    expect send("sortly_2", answer(renamed.id, name)) == accepted
    expect receive("shop/2") == answer(renamed.id, "Ann Chan")
  })
}

// Asks about two customers who are both John Smith.
fn relay_two_johns() -> Taken {
  relay("shop", "sortly_1", "{record(john)},{record(john, id: "C-1002")}")
}

test "an answer's field names are restored, if their stand-ins are the request's own" {
  with_treatments(replacing, () => {
    for caller in ["shop/2", "sortly_2/2"] { sign_in(caller) }
    other = relay("shop/2", "sortly_2/2", record(john, id: "C-1003"))
    job = relay_two_johns()
    expect send("sortly_1", answer_with_fields(job.id, [
      ("[customer:{job.tag}]", "stop 2"),
      ("[customer:{job.tag_of(1)}]", "stop 1"),
      ("[customer:{other.tag}]", "stop 3"),
    ])) == accepted
    expect receive("shop") == answer_with_fields(job.id, [
      ("C-1001", "stop 2"),
      ("C-1002", "stop 1"),
      ("[customer:{other.tag}]", "stop 3"),
    ])
  })
}

test "two field names that come out the same are an error for the client, and not for the worker" {
  with_treatments(replacing, () => {
    job = relay_two_johns()
    fields: List<(Text, Text)> = [
      ("[name:{job.tag}]", "stop 2"),
      ("[name:{job.tag_of(1)}]", "stop 1"),
    ]
    expect send("sortly_1", answer_with_fields(job.id, fields)) == accepted
    expect receive("shop") == refusal("repeated_field")

    job_about(john).expect_restored("name", "John Smith")
  })
}

test "an answer that would be too large is refused, and its worker isn't told" {
  with_server(() => {
    sign_in_all()
    job = job_about(ann, [("email", "x".repeat(5_000))])
    expect send("sortly_1", answer(job.id, "[email:{job.tag}]".repeat(1_000))) == accepted
    expect receive("shop") == refusal("answer_too_large")
  })
}

// ## The officers' list, and what else is saved

test "a request can be about several customers, and each one's list has only their own record" {
  with_server(() => {
    sign_in_all()
    job = relay("shop", "vanco_1", "{record(ann)},{complaint_from("Bo Chan", "C-1002")}")
    bo = job.field("name", 1)
    expect send("vanco_1", answer(job.id, "{bo}, then [address:{job.tag}]")) == accepted
    expect receive("shop") == answer(job.id, "Bo Chan, then 2 The Mews")

    listing = send("olga", list_ann.replace("1001", "1002"))
    expect listing.contains(bo) and not listing.contains(job.tag)
  })
}

test "a long list has every disclosure, in order" {
  with_server(() => {
    sign_in_all()
    ids = List.filled_by(33, i => {
      worker = if i % 2 == 0 { "sortly_1" } else { "vanco_1" }
      job = relay("shop", worker)
      expect send(worker, answer(job.id, "")) == accepted and receive("shop") == answer(job.id, "")
      job.id
    })

    listing = send("olga", list_ann)
    expect listing.lines()[..33].map(line => json.parse(line).at("job").text()) == ids
    expect listing.lines()[33] == `{"type":"end","count":33}`
  })
}

test "an officer gets an empty list for a customer that no firm has heard of" {
  with_server(() => {
    sign_in("olga")
    expect send("olga", list_ann) == `{"type":"end","count":0}`
  })
}

test "no detail is logged or saved, apart from the id and what a worker saw" {
  with_server(() => {
    since = checkpoint()
    sign_in_all()
    job = relay("shop", "sortly_1")
    expect send("sortly_1", answer(job.id, "[name:{job.tag}]")) == accepted
    expect receive("shop") == answer(job.id, "Ann Lee")
    expect_bad_message("shop", ask("sortly").replace(`"34"`, "34"))

    expect count_writes_containing("It's broken") > 0
    for detail in ["Ann Lee", "ann@example.com", "The Mews", "SW1A"] {
      expect count_writes_containing(detail) == 0 and not since.was_logged(detail)
    }
  })
}

// ## Replaced, removed and ignored values

// Returns all that a worker hears in one job about Ann, without the random id and request's tag.
// Its answer repeats her email address, which is too much to restore if that's a long one.
fn heard_about(name: Str, email: Str, address: Str) -> List<Text> {
  job = job_about(ann, [
    ("name", name),
    ("email", email),
    ("address", address),
    ("message", "{name} here, at {address}"),
    ("phone", address.upper_ascii()),
  ])
  request_tag = job.field("message").trim_suffix(":{job.tag}]").last_bytes(16)
  verdict = send("sortly_1", answer(job.id, job.field("email").repeat(1_000)))
  again = send("sortly_1", answer(job.id, ""))
  expect receive("shop") != ""
  [job.line.replace(job.id, "J").replace(request_tag, "R"), verdict, again, receive("sortly_1")]
}

test "what a worker hears stays the same when only replaced and removed values change" {
  with_server(() => {
    sign_in_all()
    heard = heard_about("Ann Lee", "ann@example.com", "2 The Mews")
    expect heard[0].contains("here, at [hidden-3-R:") and heard[1] == accepted
    expect heard_about("Zoë van der Berg", "", "Flat 9, Mill Lane") == heard
    expect heard_about("山田", "x".repeat(5_000), "7") == heard
  })
}

test "a value in a link is hidden, and is restored as it was written" {
  with_treatments(replacing, () => {
    expect_shown(
      john,
      "message",
      "See /stop?to=js85%40example.com&x=1 for 50% off, 100%zz",
      "See /stop?to=‹hidden›&x=1 for 50% off, 100%zz",
    )
    expect_shown(
      john + [("name", "Zoë Hart")],
      "message",
      "/find?q=Zo%c3%AB%20Hart&p=%FF",
      "/find?q=‹hidden›&p=%FF",
    )
  })
}

const no_box = "It was not delivered and there was no box"
const harmless: Given = [("gift", "no"), ("status", "delivered"), ("message", no_box)]

test "an ignored field isn't sent or looked for, and needn't be there" {
  with_treatments(replacing + `,"gift":"ignore","status":"ignore"`, () => {
    job = job_about(john, harmless)
    expect job.field("message") == no_box
    expect not job.line.contains("gift") and not job.line.contains("status")
    job.expect_restored("message", no_box)

    email = "js85@example.com"
    second = job_about(john, [("status", email), ("message", "I'm {email}")])
    expect second.labelled("message") == "I'm [email:TAG]"
  })
}

test "a removed or unlisted field is looked for, however harmless it is" {
  with_treatments(replacing + each("", `,"gift":"remove","status":"remove"`), () => {
    expect job_about(john, harmless).labelled("message")
      == "It was not ‹hidden› and there was ‹hidden› box"
  })
}

// ## Cuts and bands

test "a long cut of a replaced value gives a stand-in, and a date of birth still gives its year" {
  with_treatments(replacing, () => {
    job = job_about(john, [("subject", johns_address), ("year", "1985-04-12")])
    expect job.labelled("subject") == "‹hidden›" and job.labelled("year") == "1985"
    job.expect_restored("subject", "12 Acacia Avenue, Leeds LS6 2A")
  })
}

test "a date of birth doesn't give five characters" {
  with_treatments(replacing.replace(`"first":4`, `"first":5`), () => {
    expect job_about(john, [("year", "1985-04-12")]).labelled("year") == "‹hidden›"
  })
}

test "a short cut gives its start only if the field has a replaced value's exact bytes" {
  (short, shown) = each(("Sean O'Brien", "Sea"), ("Sean O\u{2bc}Brien", "‹hidden›"))
  with_treatments(cutting, () => {
    job = job_about(nameless, [("name", "Sean O'Brien"), ("short", short)])
    expect job.labelled("short") == shown
  })
}

test "a long cut hides removed and coarsened values, even one that it goes through" {
  with_treatments(removing, () => {
    own: Given = [("postcode", "SW1A 1AA"), ("age", "34"), ("born", "1990-04-12")]
    expect_shown(
      own,
      "subject",
      "SW1A 1AA, aged 34, 1990-04-12",
      "‹hidden›, aged ‹hidden›, ‹hidden›",
    )

    more: Given = [("subject", "My date of birth is: 1990-04-12"), ("product", "Size 34")]
    job = job_about(nameless, own + more)
    expect job.field("postcode") == "SW1" and job.field("age") == "30..39"
    expect job.field("product") == "Size 34"
    expect job.labelled("subject") == "My date of birth is: ‹hidden›"
    job.expect_restored("subject", "My date of birth is: 1990-04-1")
  })
}

test "a long cut doesn't hide that field's value in any record, or an ignored one" {
  with_treatments(removing, () => {
    own: Given = [("subject", "No lid on my kettle"), ("gift", "no")]
    job = relay("shop", "sortly_1", "{record(nameless, own)},{record(nameless, own, "C-1002")}")
    expect job.line.count(`"subject":"No lid on my kettle"`) == 2
  })
}

test "two long cuts of one text hide each other" {
  with_treatments(cutting, () => {
    text = "No lid on my kettle"
    both = job_about(nameless, [("subject", text), ("title", text)])
    expect both.labelled("subject") == "‹hidden›" and both.labelled("title") == "‹hidden›"
    both.expect_restored("subject", text)
    expect_shown([], "subject", text, text)
  })
}

test "a field that repeats the id gives its band, unless the band has the id in it" {
  (id, shown) = each(("88123457", "88123450..88123459"), ("88123450", "‹hidden›"))
  with_treatments(cutting, () => {
    expect job_about(nameless, [("age", id)], id).labelled("age") == shown
  })
}

// ## Names

test "a word of a name is hidden with an s after it or an initial before it" {
  with_treatments(replacing, () => {
    expect_shown(
      john,
      "message",
      "The Smiths, login jsmith, a blacksmith",
      "The ‹hidden›, login ‹hidden›, a blacksmith",
    )
    expect_shown(
      john + [("name", "Tim Cole")],
      "message",
      "Not on time, says tcole",
      "Not on time, says ‹hidden›",
    )
  })
}

test "two words of a name are hidden where they're joined" {
  with_treatments(removing, () => {
    paul: Given = [("name", "Mr John Paul Smith")]
    expect_shown(
      paul,
      "message",
      "Login johnsmith85, or SmithJohn, or johnsmithuk. Not blacksmith.",
      "Login ‹hidden›85, or ‹hidden›, or ‹hidden›. Not blacksmith.",
    )
    expect_shown(paul, "product", "johnsmith", "‹hidden›")
    expect_shown(
      [("name", "Mr Bo Li")],
      "message",
      "Ask libo about Libor",
      "Ask ‹hidden› about Libor",
    )
  })
}

test "a word of a name isn't hidden for being joined to another customer's" {
  with_treatments(removing, () => {
    own = record(nameless, [("name", "Ann Lee"), ("message", "LeeAnn and annstone")])
    job = relay("shop", "sortly_1", "{own},{record(nameless, [("name", "Bob Stone")], "C-1002")}")
    expect job.labelled("message") == "‹hidden› and annstone"
    job.expect_restored("message", "LeeAnn and annstone")
  })
}

test "a word of a name is hidden beside a letter that looks like an apostrophe" {
  mark = each("\u{2bc}", "\u{2bb}", "\u{2b9}")
  with_treatments(removing, () => {
    for field in ["message", "product"] {
      expect_shown(
        [("name", "Anne Martin")],
        field,
        "Le colis d{mark}Anne",
        "Le colis d{mark}‹name›",
      )
    }

    expect_shown([("name", "Sean O{mark}Brien")], "message", "Brien here", "‹name› here")
  })
}

fn in_form(text: Str, is_composed: Bool) -> Text {
  if is_composed { unicode.nfc(text) } else { unicode.nfd(text) }
}

test "a decomposed Korean name hides its syllables and no others, in a text of either form" {
  is_composed = each(true, false)
  (text, shown) = each(
    ("민수입니다. 김 고객", "‹hidden›입니다. ‹name› 고객"),
    ("안녕하세요 배송이 늦어요", "안녕하세요 배송이 늦어요"),
  )
  with_treatments(removing, () => {
    name = "\u{1100}\u{1175}\u{11b7}\u{1106}\u{1175}\u{11ab}\u{1109}\u{116e}"
    expect_shown(
      [("name", name)],
      "message",
      in_form(text, is_composed),
      in_form(shown, is_composed),
    )
  })
}

test "a syllable of a Korean name hides a longer one that begins with it" {
  with_treatments(cutting, () => {
    expect_shown([("name", "최하나")], "message", "학교 감사", "‹hidden›교 감사")
  })
}

// ## Addresses

test "two words of an address are hidden in every record, but not in a kept field or a short cut" {
  with_treatments(addressing, each(detect_all, ""), () => {
    message = "Left at 12 ACACIA AVENUE in the rain. The avenue has 12 houses."
    own = record(ann, [
      ("address", "12 Acacia Avenue, Milton Keynes MK9 2AB"),
      ("town", "Milton Keynes"),
      ("postcode", "MK9 2AB"),
      ("message", message),
    ])
    bob = record(bob_hart, [("message", "Try 12 Acacia Ave")], "C-1002")
    job = relay("shop", "sortly_1", "{own},{bob}")
    expect job.field("town") == "Milton Keynes" and job.field("postcode") == "MK9"
    expect job.labelled("message") == "Left at ‹hidden› in the rain. The avenue has 12 houses."
    expect job.tag_of(1) != job.tag and job.labelled("message", 1) == "Try ‹hidden› Ave"
    job.expect_restored("message", message)

    expect send("shop", ask("sortly", bob.replace(`"address"`, `"street"`)))
      == `{"type":"error","code":"missing_field","detail":"address"}`
  })
}

test "an address's words are divided at a slash and a semicolon" {
  with_treatments(removing, () => {
    expect_shown(
      [("address", "Flat 2/14 Acacia Avenue;Leeds")],
      "message",
      "Try 14 Acacia. It's on Acacia Avenue, near Leeds",
      "Try ‹hidden›. It's on ‹hidden›, near Leeds",
    )
  })
}

test "five characters of a Chinese address are hidden, but not a district, or in a kept field" {
  with_treatments(removing, () => {
    own: Given = [("address", "北京市朝阳区建国路88号")]
    expect_shown(own, "message", "地址：朝阳区建国路88号。朝阳区很远", "地址：‹hidden›。朝阳区很远")
    expect_shown(own, "product", "朝阳区建国路88号", "朝阳区建国路88号")
  })
}

// ## Details that are found by their shape

test "details are hidden by their shape, restored as written, and listed as they were sent" {
  with_treatments(addressing, detect_all, () => {
    since = checkpoint()
    job = job_about(ann, [("message", ring_me)])
    expect job.labelled("message") == "Ring ‹phone› or ‹phone›. Card ‹card›, IBAN ‹iban›."
    expect job.word(1) != job.word(3)
    job.expect_restored("message", ring_me)

    listed = json.parse(send("olga", list_ann).lines()[0])
    expect listed.at("received").at("fields").at("message").text() == job.field("message")
    for detail in ["7700 900123", "496 0000", "4111-1111", "1234 5698"] {
      expect count_writes_containing(detail) == 0 and not since.was_logged(detail)
    }
  })
}

test "what doesn't fit a kind is left" {
  with_treatments(addressing, detect_all, () => {
    message = "Order 551234 of 09/01/2027, 2@4.99, card 4111 1111 1111 1112, parcel JD012345678GB"
    expect job_about(ann, [("message", message)]).field("message") == message
  })
}

test "the customer's own email address keeps its stand-in, and any other is labelled as one" {
  with_treatments(addressing, detect_all, () => {
    message =
      "Mail ann@example.com, not lee.family@work.example. See /stop?to=bob%40work.example&x=1"
    job = job_about(ann, [("message", message)])
    expect job.labelled("message") == "Mail [email:TAG], not ‹email›. See /stop?to=‹email›&x=1"
    expect send("sortly_1", answer(job.id, job.word(5)[9..].trim_suffix("&x=1"))) == accepted
    expect receive("shop") == answer(job.id, "bob%40work.example")
  })
}

test "a detail that recurs has one stand-in, and details that overlap have no kind" {
  with_treatments(addressing, detect_all, () => {
    message = "Paid by 4111 1111 1111 1111 2027, yes 4111 1111 1111 1111. "
      + "Try 07700 900123 0113 496 0000"
    job = job_about(ann, [("message", message)])
    expect job.labelled("message") == "Paid by ‹card› 2027, yes ‹card›. Try ‹hidden›"
    expect job.word(2) == job.word(5)
    job.expect_restored("message", message)
  })
}

test "a detail that a cut goes through is hidden, and one in a kept field isn't" {
  with_treatments(addressing, detect_all, () => {
    job = job_about(ann, [
      ("subject", "Call me back on my mobile 07700 900123"),
      ("order", "0123456789"),
      ("message", "About 0123456789"),
    ])
    expect job.labelled("subject") == "Call me back on my mobile ‹phone›"
    expect job.field("order") == "0123456789" and job.labelled("message") == "About ‹phone›"
    job.expect_restored("subject", "Call me back on my mobile 0770")
  })
}

test "a purpose loses just the kinds that it lists" {
  with_treatments(addressing, `,"detect":{"complaints":["card"],"deliveries":["phone"]}`, () => {
    expect job_about(ann, [("message", ring_me)]).labelled("message")
      == ring_me.replace("4111-1111-1111-1111", "‹card›")
  })
}

test "a purpose that lists no kind loses nothing by its shape" {
  more = each("", `,"detect":{"complaints":[]}`, `,"detect":{"deliveries":["phone"]}`)
  with_treatments(addressing, more, () => {
    expect job_about(ann, [("message", ring_me)]).field("message") == ring_me
  })
}

// ## The shop's own phrases

const desks = `"0345 600 1234","help@shop.example"`

// The members of a policy whose complaints detect every kind, and list these phrases.
fn listing(phrases: Str) -> Text { detect_all + `,"readable":{"complaints":[` + phrases + "]}" }

const rang_you = "I rang 0345 600 1234 and wrote to HELP@Shop.Example. Ring me on 07700 900123."

test "the shop's phrases are read as they were written, restored, and listed as they were sent" {
  with_policy(each(copy policy_json, policy_with(addressing, listing(desks))), () => {
    sign_in_all()
    job = job_about(ann, [("message", rang_you)])
    expect job.labelled("message")
      == "I rang 0345 600 1234 and wrote to HELP@Shop.Example. Ring me on ‹phone›."
    job.expect_restored("message", rang_you)

    listed = json.parse(send("olga", list_ann).lines()[0])
    expect listed.at("received").at("fields").at("message").text() == job.field("message")
  })
}

test "another spelling of a phrase is hidden, unless it's listed too" {
  (more, shown) = each(
    ("", "Try ‹phone›, ‹phone› or ‹email›"),
    (`,"03456001234"`, "Try 03456001234, ‹phone› or ‹email›"),
  )
  with_treatments(addressing, listing(desks + more), () => {
    job = job_about(ann, [("message", "Try 03456001234, 0345-600-1234 or help%40shop.example")])
    expect job.labelled("message") == shown
  })
}

test "a phrase that a letter or a digit touches isn't a mention" {
  with_treatments(addressing, listing(desks), () => {
    job = job_about(ann, [("message", "Not selfhelp@shop.example, nor 0345 600 12345")])
    expect job.labelled("message") == "Not ‹email›, nor ‹phone›"
  })
}

test "a cut shows the start of a mention that it goes through, and doesn't make one" {
  (subject, shown) = each(
    ("I have twice now rung 0345 600 1234", "I have twice now rung 0345 600"),
    ("I rang you twice 0345 600 12345", "I rang you twice ‹phone›"),
  )
  with_treatments(addressing, listing(desks), () => {
    expect job_about(ann, [("subject", subject)]).labelled("subject") == shown
  })
}

test "a purpose with no phrases gains nothing from another's" {
  own = each("", `,"deliveries":[]`)
  more = listing(desks)
    .replace(`"email"]`, `"email"],"deliveries":["phone","card","iban","email"]`)
    .replace(`.example"]`, `.example"]` + own)
  twins =
    policy_with(addressing, more).replace(`"deliveries":{}`, "\"deliveries\":\{{addressing}\}")
  with_policy(twins, () => {
    sign_in_all()
    expect relay("shop", "vanco_1", record(ann, [("message", rang_you)])).labelled("message")
      == "I rang ‹phone› and wrote to ‹email›. Ring me on ‹phone›."
  })
}

test "a customer's replaced value doesn't reach a worker by being one of the shop's phrases" {
  with_treatments(addressing, listing(desks + `,"Ann Lee tote"`), () => {
    (field, text) = (each("message", "subject", "order"), "Ann Lee tote/help@shop.example")
    job = job_about(ann, [("email", "help@shop.example"), (field, text)])
    expect job.labelled(field) == "[name:TAG] tote/[email:TAG]"
    job.expect_restored(field, text)
  })
}

// ## Who may do what

test "nothing is done for a caller without a token" {
  with_server(() => {
    expect_bad_message("stranger", list_ann)

    reply = write_bytes("guesser", "{hello("guess")}\n{list_ann}\n", 1s)
    expect reply.bytes() == "{refusal("bad_token")}\n" and reply.is_closed()
  })
}

test "a line that's too long ends the connection" {
  with_server(() => {
    reply = write_bytes("stranger", "{"x".repeat(65_537)}\n", 1s)
    expect reply.bytes() == "{refusal("too_long")}\n" and reply.is_closed()
  })
}

test "no role can use another's commands" {
  with_server(() => {
    commands = [("shop", ask("sortly")), ("olga", list_ann), ("sortly_1", next)]
    for (caller, _) in commands {
      for (owner, command) in commands {
        if caller == owner { continue }
        sign_in("{caller}/{owner}")
        expect_bad_message("{caller}/{owner}", command)
      }
    }
  })
}

test "a worker can't take another firm's job, or answer one that it doesn't hold" {
  with_server(() => {
    sign_in_all()
    expect send("triage_1", next) == ""
    job = relay("shop", "sortly_1")
    expect receive("triage_1") == ""
    expect send("sortly_2", answer(job.id, "no")) == refusal("not_your_job")
    expect send("vanco_1", answer(job.id, "no")) == refusal("not_your_job")
    expect send("sortly_1", answer("another", "no")) == refusal("not_your_job")

    expect send("sortly_1", answer(job.id, "yes")) == accepted
    expect send("sortly_1", answer(job.id, "again")) == refusal("not_your_job")
    expect receive("shop") == answer(job.id, "yes")
  })
}

// ## Policies that stop the relay from starting

// Checks that the relay won't start with these members at the end of its policy, and says why.
fn expect_no_start(more: Str, reason: Str) {
  with_server(() => {
    send_sigterm()
    write_file("policy.json", policy_with(addressing, more))
    since = checkpoint()
    start([])
    expect since.exit_codes() == [2] and since.was_logged(reason)
  })
}

test "the relay doesn't start with an unknown kind or purpose to detect, and says why" {
  (more, reason) = each(
    (`,"detect":{"complaints":["card","fax"]}`, "must be phone, card, iban or email"),
    (`,"detect":{"refunds":["card"]}`, "refunds"),
  )
  expect_no_start(more, reason)
}

test "the relay doesn't start with a phrase that's only signs, or for an unknown purpose" {
  (more, reason) = each(
    (listing(desks + `,"--"`), "must have a letter or a digit"),
    (listing(`""`), "must have a letter or a digit"),
    (`,"readable":{"refunds":[]}`, "refunds"),
  )
  expect_no_start(more, reason)
}

test "the relay doesn't start if a token's owner has no role" {
  with_server(() => {
    send_sigterm()
    since = checkpoint()
    start(["TOKENS=eve:{token_of("eve")}"])
    expect since.exit_codes() == [2]
  })
}

// ## Races and failures

test "requests that arrive at once share a customer's stand-in, and each gets its own answer" {
  with_server(() => {
    for i in 0..3 {
      for caller in ["shop/{i}", "sortly_1/{i}"] { sign_in(caller) }
    }

    names: List<Text> = ["Ann Lee", "Ann Chan", "Ann Diaz"]
    (replies, tags) = simulate(
      only: [],
      () => tasks.all(
        () => tasks.map_index(
          3,
          i => send("shop/{i}", ask("sortly", complaint_from(names[i], "C-1001"))),
        ),
        () => tasks.map_index(3, i => {
          job = parse_job(send("sortly_1/{i}", next))
          expect send("sortly_1/{i}", answer(job.id, "[name:{job.tag}]")) == accepted
          job.tag
        }),
      ),
    )

    expect replies.map(reply => json.parse(reply).at("fields").at("reply").text()) == names
    expect Set.of(tags).size == 1
    sign_in("olga")
    expect send("olga", list_ann).ends_with(`{"type":"end","count":3}`)
  })
}

test "a job that its worker drops isn't given to another" {
  with_server(() => {
    sign_in_all()
    _ = relay("shop", "sortly_1")
    expect send("sortly_2", next) == ""
    if each(true, false) { close("sortly_1") } else { expect send("sortly_1", next) == "" }
    expect receive("shop") == refusal("abandoned")
    expect receive("sortly_2") == ""
  })
}

test "a request that times out, or whose client leaves, is never sent" {
  with_server(() => {
    sign_in_all()
    expect send("shop", ask("sortly")) == ""
    if each(true, false) {
      close("shop")
      wait(1s)
    } else {
      wait(57s)
      expect receive("shop") == ""
      wait(2s)
      expect receive("shop") == refusal("timed_out")
    }

    expect send("sortly_1", next) == ""
    expect send("olga", list_ann) == `{"type":"end","count":0}`
  })
}

test "a late answer isn't taken for the answer to the client's next request" {
  with_server(() => {
    sign_in_all()
    job = relay("shop", "sortly_1")
    wait(60s)
    expect receive("shop") == refusal("timed_out")
    expect send("shop", ask("sortly")) == ""
    expect send("sortly_1", answer(job.id, "late")) == refusal("too_late")
    expect receive("shop") == ""
  })
}

test "a job whose disclosure can't be saved isn't sent" {
  with_server(() => {
    sign_in_all()
    expect send("shop", ask("sortly")) == ""
    set_disk_fault(:full)
    expect send("sortly_1", next) == refusal("unavailable")
    expect receive("shop") == refusal("unavailable")
    expect send("shop", ask("triage")) == refusal("unavailable")
  })
}

test "whatever fails, what a worker received is on the list, and its stand-in is kept" {
  with_server(() => {
    sign_in_all()
    line = simulate(() => {
      _ = send("shop", ask("sortly"))
      send("sortly_1", next)
    })

    if not line.starts_with(`{"type":"job"`) { return }

    job = parse_job(line.lines()[0])  // After a shutdown, the relay's goodbye follows it.
    power_loss()
    start([])
    for caller in ["olga/2", "shop/2", "sortly_2/2"] { sign_in(caller) }
    expect send("olga/2", list_ann).contains(job.id)
    expect relay("shop/2", "sortly_2/2").tag == job.tag
  })
}

test "a shutdown tells a waiting client, and doesn't wait for the timeout" {
  with_server(() => {
    sign_in_all()
    expect send("shop", ask("sortly")) == "" and send("vanco_1", next) == ""
    since = checkpoint()
    send_sigterm()
    expect since.exit_codes() == [0] and checkpoint().at - since.at < 2_000
    expect receive("shop").lines()[0] == refusal("unavailable")
  })
}

test "a timeout that's longer than the idle limit lets a slow worker answer" {
  with_server(() => {
    send_sigterm()
    start(["--listen", "127.0.0.1:8090", "--policy", "policy.json", "--timeout", "20m"])
    sign_in_all()
    job = relay("shop", "sortly_1")
    wait(19m)
    expect send("sortly_1", answer(job.id, "[name:{job.tag}]")) == accepted
    expect receive("shop") == answer(job.id, "Ann Lee")
    expect send("shop", ask("sortly")) == ""
  })
}
