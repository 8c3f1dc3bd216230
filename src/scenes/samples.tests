// What the tests send: records, batches and the lines around them.
import json

// An employee who worked 8 hours at 20, and was paid 150.
pub fn underpaid(id: Str) -> Text {
  `{"id":"`
    + id
    + `","week_starts":"monday","rates":{"2026-01-01":20},"overtime":{},`
    + `"hours":{"2026-03-02":8},"paid":{"2026-03-02":[150]}}`
}

// README.md's first example, who is owed 11.25.
pub fn like_ann(id: Str) -> Text {
  `{"id":"`
    + id
    + `","week_starts":"monday","rates":{"2026-01-01":20,"2026-03-03":21.5},`
    + `"overtime":{"2026-01-01":{"daily_after":8,"weekly_after":40,"multiplier":1.5}},`
    + `"hours":{"2026-03-02":8,"2026-03-03":10},"paid":{"2026-03-02":[380,5.25]}}`
}

pub fn batch_line(employer: Str, name: Str, employees: [Text]) -> Text {
  `{"employer":"`
    + employer
    + `","batch":"`
    + name
    + `","employees":[`
    + employees.join(",")
    + "]}\n"
}

// Gives a batch's line an `urgent` field.
pub fn urgent(line: Str, value: Str = "true") -> Text {
  line.replace(`"employees":`, `"urgent":` + value + `,"employees":`)
}

pub fn ids(count: Int) -> List<Text> { List.filled_by(count, i => "{i}") }

// Returns a batch of employees whose ids are "0", "1" and so on. A few hundred of them have more
// results than a connection holds, so the server has to wait for the test to read.
pub fn staff(employer: Str, name: Str, count: Int) -> Text {
  batch_line(employer, name, ids(count).map(underpaid))
}

// Returns a batch of copies of Ann, whose ids are "0", "1" and so on.
pub fn copies(name: Str, count: Int) -> Text { batch_line("acme", name, ids(count).map(like_ann)) }

// The summaries of all the replies to `copies`.
pub fn replies_to_copies(name: Str, count: Int) -> List<Text> {
  ["accepted {name}"] + ids(count).map(id => "result {name} {id}") + ["finished {name}"]
}

pub fn only_ann(name: Str) -> Text { batch_line("acme", name, [like_ann("ann")]) }

pub fn bolt() -> Text { batch_line("bolt", "feb", [underpaid("bob")]) }

// What a bureau has sent after its batch.
pub type Sequel = nothing | bad_line | half_a_line | overlong_line

pub fn Sequel.text(self) -> Text {
  match self {
    :nothing => ""
    :bad_line => "hello\n"
    :half_a_line => `{"employer":`
    :overlong_line => " ".repeat((16 << 20) + 2)
  }
}

// There are few people, so that records often share an id.
pub type Person = ann | bob | cy

pub type BadId = null | number | list | empty | too_long | half_a_pair

pub type Entry =
  | complete(Person)
  | incomplete(Person)
  | id_twice(Person)
  | bad_id(BadId)
  | no_id
  | not_an_object(BadId)
  | colleague(u16)  // A complete record, with a number for its id.

pub fn BadId.json(self) -> Text {
  match self {
    :null => "null"
    :number => "1042"
    :list => `["ann"]`
    :empty => `""`
    :too_long => json.quote("x".repeat(201))
    :half_a_pair => `"ann\ud83d"`
  }
}

pub fn Entry.json(self) -> Text {
  match self {
    :complete(person) => underpaid(person.name)
    :incomplete(person) => `{"id":"` + person.name + `"}`
    :id_twice(person) => underpaid(person.name + `","id":"` + person.name)
    :bad_id(id) => underpaid("?").replace(`"?"`, id.json())
    :no_id => underpaid("?").replace(`"id":"?",`, "")
    :not_an_object(value) => value.json()
    :colleague(number) => underpaid("{number}")
  }
}

fn Entry.id(self) -> Text? {
  match self {
    :complete(person) | :incomplete(person) => Text(person.name)
    :colleague(number) => "{number}"
    else => none
  }
}

// Returns what replies should call each record: its id if no other has that, or else its position.
pub fn labels_of(entries: [Entry]) -> List<Text> {
  given = entries.map(entry => entry.id())
  List.filled_by(entries.size, at => match given[at] {
    some(id) if given.count(other => other == id) == 1 => Text(id)
    else => "#{at}"
  })
}

pub fn answers_to(entries: [Entry]) -> List<Text> {
  labels = labels_of(entries)
  List.filled_by(entries.size, at => {
    is_good = entries[at] is :complete(_) | :colleague(_) and not labels[at].starts_with("#")
    if is_good { "result jan {labels[at]}" } else { "rejected jan {labels[at]}" }
  })
}
