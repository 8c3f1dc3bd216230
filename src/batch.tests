fn with_employees(employees: Str) -> Text {
  `{"employer":"acme","batch":"jan","employees":[` + employees + "]}"
}

fn ids_of(employees: Str) -> List<Id> {
  parse(with_employees(employees)).employees.map(employee => employee.id)
}

test "a batch keeps each employee's record as it was sent" {
  expect parse(with_employees(`{"id":"ann","hours": 7},{"id":"bob"}`)) == Batch {
    employer: "acme",
    name: "jan",
    employees: [
      Employee { id: :usable("ann"), record: `{"id":"ann","hours": 7}` },
      Employee { id: :usable("bob"), record: `{"id":"bob"}` },
    ],
  }
}

test "space around the list and its records is ignored, and so are brackets in a string" {
  record = `{"id":"a\"],[","x":[{"y":"}\\"}]}`
  line = with_employees(" \t{record}\r, 7 ").replace(`"employees":`, `"employees" : `)
  expect parse(line).employees.map(employee => employee.record) == [record, "7"]
  expect ids_of(" ").is_empty()
}

test "a record with no id of its own goes by its position, with the reason" {
  shared = "the id ann is shared with another record"
  expect ids_of(`{"id":"ann"},{"id":"bob"},{"id":"ann"},{"id":"ann"}`)
    == [:unusable(0, shared), :usable("bob"), :unusable(2, shared), :unusable(3, shared)]

  (record, reason) = each(
    (`{}`, `"id": is needed`),
    (`{"id":""}`, `"id": must have 1 to 200 bytes`),
    (`{"id":7}`, `"id": must be a string`),
    (`{"id":null}`, `"id": is null`),
    (`{"id":"ann","id":"ann"}`, `"id": appears twice`),
    (`7`, "must be an object"),
    (`null`, "is null"),
  )
  expect ids_of(`{"id":"ann"},` + record) == [:usable("ann"), :unusable(1, reason)]
}

test "a batch may have 250,000 records, and no more" {
  most = "0,".repeat(249_999) + "0"
  expect ids_of(most).size == 250_000
  expect ids_of(most + ",0") fails Refusal { employer: some("acme"), batch: some("jan"), .. }
}

test "an id may have 200 bytes, and no more" {
  longest = "é".repeat(100)
  expect ids_of(`{"id":"` + longest + `"}`) == [:usable(longest)]
  expect ids_of(`{"id":"` + longest + `x"}`) is [:unusable(0, _)]
}

test "an unknown field beside the employees is ignored" {
  expect parse(`{"employer":"acme","batch":"jan","sent_by":"pat","employees":[]}`)
    == parse(with_employees(""))
}

fn with_urgent(value: Str) -> Text {
  `{"employer":"acme","batch":"jan","urgent":` + value + `,"employees":[{"id":"ann"}]}`
}

test "a batch is urgent only if it says so" {
  ordinary = parse(with_employees(`{"id":"ann"}`))
  expect not ordinary.is_urgent
  expect parse(with_urgent("false")) == ordinary
  expect parse(with_urgent(each("true", " \ttrue "))) == Batch { ..ordinary, is_urgent: true }
}

test "any other value for urgent refuses the batch by name" {
  nested = "[".repeat(1000) + "]".repeat(1000)
  value = each("null", "0", "1", "1e999", `"true"`, `""`, `"\ud83d"`, "[true]", "\{}", nested)
  expect parse(with_urgent(value)) fails Refusal {
    employer: some("acme"),
    batch: some("jan"),
    reason: `"urgent": must be true or false`,
  }
}

test "a line that gives urgent twice isn't a batch" {
  expect parse(with_urgent(`true,"urgent":false`)) fails Refusal {
    employer: none,
    batch: none,
    reason: `"urgent": appears twice`,
  }
}

test "a mistake inside a record is left for that employee's turn" {
  expect parse(with_employees(`{"id":"ann","hours":{"x":1,"x":2}}`)).employees.size == 1
}

test "anything else isn't a batch" {
  line = each(
    "",
    "hello",
    `{"employer":"acme","batch":"jan"}`,
    `{"employer":"acme","batch":"jan","employees":[{"id":"ann"}],"employees":[]}`,
  )
  expect parse(line) fails Refusal { employer: none, batch: none, .. }
  expect parse(with_employees(`{"id":"ann","x":"?"}`).bytes.replace("?", [255])) fails Refusal {
    employer: none,
    batch: none,
    ..,
  }
}

// A client writes one when it cuts a name short in the middle of an emoji.
test "a name with half of a surrogate pair is refused, and not changed" {
  expect ids_of(`{"id":"ann\ud83d"}`) == [:unusable(0, `"id": has half of a surrogate pair`)]
  expect parse(with_employees("").replace(each("acme", "jan"), `x\ud83d`)) fails Refusal {
    employer: none,
    batch: none,
    ..,
  }
}

test "a refusal says which name is wrong" {
  expect parse(with_employees("").replace("acme", "")) fails Refusal {
    employer: none,
    batch: none,
    reason: `"employer": must have 1 to 200 bytes`,
  }
}

test "a refusal of employees that aren't a list says only that" {
  line = with_employees("").replace("[]", each("null", "7", `"[]"`, "\{}"))
  expect parse(line) fails Refusal {
    employer: none,
    batch: none,
    reason: `"employees": must be a list`,
  }
}

test "a refusal says if there are no employees" {
  expect parse(`{"employer":"acme","batch":"jan"}`) fails Refusal {
    reason: `"employees": is needed`,
    ..,
  }
}

test "a line with several faults is refused for the first, in a fixed order" {
  too_many = "[" + "0,".repeat(250_000) + "0]"
  (employer, name, employees, urgent, reason) = each(
    ("", "", "null", "1", `"employer": must have 1 to 200 bytes`),
    ("acme", "", "null", "1", `"batch": must have 1 to 200 bytes`),
    ("acme", "jan", "null", "1", `"employees": must be a list`),
    ("acme", "jan", "MANY", "1", `"urgent": must be true or false`),
    ("acme", "jan", "MANY", "true", "a batch may have at most 250000 records"),
  )
  line = "\{\"urgent\":{urgent},\"employees\":{employees.replace("MANY", too_many)},"
    + "\"batch\":\"{name}\",\"employer\":\"{employer}\"}"
  _ = parse(line) catch refusal {
    expect refusal.reason == reason
    return
  }

  panic("it wasn't refused")
}

test "any names are read as they were sent, each with its own record" (
  employer: Name,
  name: Name,
  notes: Map<Name, Text>,
) {
  employees = notes.map((id, note) => Employee {
    id: :usable(id),
    record: json.object().put("note", note).put("id", id).finish(),
  })

  records = employees.map(employee => employee.record).join(" , ")
  line = `{"employees":[`
    + records
    + `],"batch":`
    + json.quote(name)
    + `,"employer":`
    + json.quote(employer)
    + "}"
  expect parse(line) == Batch { employer, name, employees }
}

test "a name is the same however it's escaped" {
  expect ids_of(`{"id":"\ud83d\ude00\ufffd"}`) == [:usable("😀�")]
  expect ids_of(`{"id":"ann"},{"id":"\u0061nn"}`) is [:unusable(0, _), :unusable(1, _)]
}
