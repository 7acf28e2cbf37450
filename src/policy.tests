const example: Str = embed "../policy.example.json"

fn parse(text: Str) -> Policy { json.decode_strict<Policy>(text) }

test "a service needs a worker with that firm and that purpose" {
  policy = parse(example)
  expect policy.fault(["shop", "vanco_1"]) is none

  deliveries = policy.purpose_of(Service { firm: "vanco", purpose: "deliveries" })
  expect deliveries is some(purpose) and purpose.get("postcode") == :coarsen(:first(3))
  expect policy.purpose_of(Service { firm: "vanco", purpose: "complaints" }) is none
}

test "a policy with a slip in it is refused" {
  expect parse(example.replace(`"replace"`, `"replaced"`)) fails json.Error { .. }
  expect parse(example.replace(`"band": 10`, `"band": 1`)) fails json.Error { .. }
  expect parse(example.replace(`"note"`, `"Note"`)) fails json.Error { .. }
  expect parse(example.replace(`"iban"`, `"fax"`)) fails json.Error { .. }
  expect parse(example.replace(`"parcels"`, `"address"`)) fails json.Error { .. }

  expect parse(example.replace(`"deliveries":`, `"delivery":`)).fault([]) is not none
  expect parse(example.replace(`"deliveries": [`, `"refunds": [`)).fault([]) is not none
  expect parse(example.replace(`"note"`, `"customer"`)).fault([]) is not none
}

test "a purpose that's unknown is named, with the part of the policy that has it" {
  (known, unknown, section) = each(
    (`"deliveries": [`, `"refunds": [`, "detect"),
    (`"complaints": ["0345`, `"refunds": ["0345`, "readable"),
  )
  fault = parse(example.replace(known, unknown)).fault([]) else panic("it should be refused")
  expect "{fault}" == "\"refunds\" is in {section}, but isn't among the policy's purposes"
}
