// Programs keep the JSON in stored.txt, so a later version has to go on reading it. Add to that
// file, and don't change what's there. It has every case of every type in an expression.

import datephrase { Context, Expression, evaluate, parse }
import /src/helpers { day, office }

// Each paragraph is a phrase, its JSON, and its answer under `later_elsewhere`.
const samples: [u8] = embed "stored.txt"

// Thursday, January 20, 2028, in an office that shares no setting with the other tests' office.
fn later_elsewhere() -> Context {
  Context {
    today: day("2028-01-20"),
    week_start: :sunday,
    weekend: Set.of([:friday, :saturday]),
    holidays: Set.of([day("2028-01-17"), day("2028-01-24")]),
    preference: :past,
  }
}

test "every kind of stored expression keeps its text and its meaning" {
  for sample in samples.utf8_lossy().trim().split_text("\n\n") {
    [phrase, stored, answer] = sample.lines() else panic("a sample has three lines")
    expect parse(phrase).to_json() == stored
    expect Expression.from_json(stored) == parse(phrase)
    expect "{evaluate(Expression.from_json(stored), later_elsewhere()).when}" == answer
  }
}

// Each paragraph is a phrase that only earlier versions read, the JSON that they stored for it, and
// then its answer and any assumptions on May 12, 2027.
const samples_from_refused: [u8] = embed "stored_from_refused.txt"

test "a stored expression keeps its meaning after its wording is refused" {
  for sample in samples_from_refused.utf8_lossy().trim().split_text("\n\n") {
    lines = sample.lines()
    answer = evaluate(Expression.from_json(lines[1]), office("2027-05-12"))
    expect "{answer.when}" == lines[2]
    expect answer.assumptions.map(assumption => "{assumption}").join("\n") == lines[3..].join("\n")
  }
}
