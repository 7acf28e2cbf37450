const sortly = Service { firm: "sortly", purpose: "complaints" }
const triage = Service { firm: "triage", purpose: "complaints" }

fn disclosure(service: Service, tag: Tag, job: Str = "job") -> Disclosure {
  Disclosure {
    at: Moment.epoch(),
    firm: service.firm,
    purpose: service.purpose,
    worker: "worker",
    job,
    received: MaskedRecord { customer: "[customer:{tag}]", fields: Map() },
  }
}

test "a customer keeps a tag at one service, and has another at each other one" {
  var state = State {}
  tag = state.tag_for(sortly, "C-1")
  expect state.tag_for(sortly, "C-1") == tag
  expect state.tag_for(sortly, "C-2") != tag
  expect state.tag_for(triage, "C-1") != tag
  expect state.tag_for(Service { ..sortly, purpose: "refunds" }, "C-1") != tag
}

test "a customer's disclosures are listed in order, without those of a similar id" {
  var state = State {}
  tag = state.tag_for(sortly, "C-1")
  for job in ["a", "b", "c"] { state.add_disclosure("C-1", disclosure(sortly, tag, job)) }
  state.add_disclosure("C-10", disclosure(sortly, tag, "d"))

  expect state.disclosures_from("C-1", 0, 2).map(it => copy it.job) == ["a", "b"]
  expect state.disclosures_from("C-1", 2, 2).map(it => copy it.job) == ["c"]
}

// Returns whether the rules allow an edit, once Sortly has been told about C-1 under a tag.
fn is_allowed(make_edit: fn(edit State, Tag)) -> Bool {
  var before = State {}
  tag = before.tag_for(sortly, "C-1")
  _ = before.tag_for(sortly, "C-2")
  _ = before.tag_for(triage, "C-1")
  before.add_disclosure("C-1", disclosure(sortly, tag))

  var after = copy before, tx = saved_state.fake_tx("", Moment.epoch())
  make_edit(edit after, tag)
  saved_state.run_rules(before, after, edit tx)
  tx.broken_rule is none
}

test "a tag can't be disclosed to another firm, or for another customer" {
  expect is_allowed((state, tag) => state.add_disclosure("C-1", disclosure(sortly, tag)))
  expect not is_allowed((state, tag) => state.add_disclosure("C-1", disclosure(triage, tag)))
  expect not is_allowed((state, tag) => state.add_disclosure("C-2", disclosure(sortly, tag)))
}

test "a record's fields can't have another firm's or customer's tag, or one that nobody owns" {
  whose = each("own", "firm", "customer", "nobody")
  allowed = is_allowed((state, own) => {
    tag: Tag = match whose {
      "own" => own
      "firm" => state.tag_for(triage, "C-1")
      "customer" => state.tag_for(sortly, "C-2")
      else => "bbbbbbbbbbbbbbbb"
    }

    stand_in = each(stand_ins.stand_in("name", tag), stand_ins.numbered("name", 3, own, tag))
    var told = disclosure(sortly, own)
    told.received.fields["name"] = "[name:{own}]"
    told.received.fields["note"] = "[name:{own}], or {stand_in}, at 10:30]"
    state.add_disclosure("C-1", told)
  })

  expect allowed == (whose == "own")
}

test "a disclosure can't be put where the list wouldn't reach it" {
  number = each(-1, 1, 2)
  expect is_allowed((state, tag) => state.disclosures.put(("C-1", number), disclosure(sortly, tag)))
    == (number == 1)
}

test "neither a tag nor a disclosure can be removed" {
  expect not is_allowed((state, tag) => state.owners.remove(tag))
  expect not is_allowed((state, _) => state.disclosures.remove(("C-1", 0)))
}
