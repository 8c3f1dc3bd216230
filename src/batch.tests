fn with_employees(employees: Str) -> Text {
  `{"employer":"acme","batch":"jan","employees":[` + employees + "]}"
}

test "a batch keeps each employee's record as it was sent" {
  expect parse(with_employees(`{"id":"ann","hours": 7},{"id":"bob"}`)) == Batch {
    employer: "acme",
    name: "jan",
    employees: [
      Employee { id: "ann", record: `{"id":"ann","hours": 7}` },
      Employee { id: "bob", record: `{"id":"bob"}` },
    ],
  }
}

test "every employee needs an id of their own" {
  expect parse(with_employees(`{"id":"ann"},{"id":"ann"}`)) fails BadIds {
    employer: "acme",
    batch: "jan",
    reason: "employees[1]: ann is listed twice",
  }

  expect parse(with_employees(each(`{}`, `{"id":""}`, `{"id":7}`, `7`))) fails BadIds { .. }
}

test "an id may have 200 bytes, and no more" {
  longest = "é".repeat(100)
  expect parse(with_employees(`{"id":"` + longest + `"}`)).employees[0].id == longest
  expect parse(with_employees(`{"id":"` + longest + `x"}`)) fails BadIds { .. }
}

test "an unknown field beside the employees is ignored" {
  expect parse(`{"employer":"acme","batch":"jan","sent_by":"pat","employees":[]}`)
    == parse(with_employees(""))
}

test "a mistake inside a record is left for that employee's turn" {
  expect parse(with_employees(`{"id":"ann","hours":{"x":1,"x":2}}`)).employees.size == 1
}

test "anything else isn't a batch" {
  line = each(
    "",
    "hello",
    `{"employer":"acme","batch":"jan"}`,
    `{"employer":"acme","batch":"jan","employees":[{"id":"ann"}],"employees":[]}`,
  )
  expect parse(line) fails NotABatch { .. }
  expect parse(with_employees(`{"id":"ann","x":"?"}`).bytes.replace("?", [255])) fails NotABatch {
    ..,
  }
}

// A client writes one when it cuts a name short in the middle of an emoji.
test "a name with half of a surrogate pair is refused, and not changed" {
  expect parse(with_employees(`{"id":"ann\ud83d"}`)) fails BadIds { .. }
  expect parse(with_employees("").replace(each("acme", "jan"), `x\ud83d`)) fails NotABatch { .. }
}

test "a refusal says which name is wrong" {
  expect parse(with_employees("").replace("acme", "")) fails NotABatch {
    reason: `"employer": must have 1 to 200 bytes`,
  }

  expect parse(with_employees(`{"id":"ann"},{"id":""}`)) fails BadIds {
    reason: `employees[1]: "id": must have 1 to 200 bytes`,
    ..,
  }
}

test "any names are read as they were sent, each with its own record" (
  employer: Name,
  name: Name,
  notes: Map<Name, Text>,
) {
  employees = notes.map((id, note) => Employee {
    id,
    record: json.object().put("note", note).put("id", id).finish(),
  })

  records = employees.map(employee => employee.record).join(" , ")
  line = `{"employees":[`
    + records
    + `],"batch":`
    + json.quote(name)
    + `,"employer":`
    + json.quote(employer)
    + "}"
  expect parse(line) == Batch { employer, name, employees }
}

test "a name is the same however it's escaped" {
  expect parse(with_employees(`{"id":"\ud83d\ude00\ufffd"}`)).employees[0].id == "😀�"
  expect parse(with_employees(`{"id":"ann"},{"id":"\u0061nn"}`)) fails BadIds { .. }
}
