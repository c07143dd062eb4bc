// Every entry with its result. The menu's counts, the class list and --results all come from here.
import csv
import unicode
import ./entry { Entry, Outcome, student_identity }
import ./scene { Scene }

// The screen copies its state at every frame, so the entry's two layouts are shared.
pub data Row { entry: Frozen<Entry>, outcome: Outcome, pieces: Size }

pub type Markbook { pub readonly rows: List<Row> }

// Whether this has a row for each entry, and calls it passed exactly when it was, on today's terms.
pub spec fn Markbook.is_true_to(self, menu: [Scene], entries: [Entry]) -> Bool {
  @rows.size == entries.size
    and every entry in entries {
      any row in @rows { row.entry.value == entry }
    }
    and every row in @rows {
      entries.has(row.entry.value)
        and (row.outcome is :passed) == (row.entry.has_passed and row.entry.is_current(menu))
        and (row.outcome is :other_terms) == not row.entry.is_current(menu)
    }
}

pub fn Markbook.new(menu: [Scene], entries: [Entry]) -> Markbook {
  claim result.is_true_to(menu, entries)

  var rows = entries.map(entry => Row {
    entry: Frozen.of(entry),
    outcome: entry.outcome(menu),
    pieces: entry.pieces.piece_count(),
  })

  rows.sort_by(
    row => (
      place_of(row.entry.challenge, menu),
      Int(row.outcome),
      row.pieces,
      student_identity(row.entry.student),
    )
  )

  Markbook { rows }
}

// Challenges are in the menu's order, and those that have gone come last, by name.
fn place_of(challenge: Str, menu: [Scene]) -> (Int, Text, Text) {
  position = menu.find_where(scene => scene.name == challenge and scene.challenge is not none)
  (position else menu.size, unicode.name_key(challenge), challenge)
}

pub fn Markbook.rows_for(self, challenge: Str) -> List<Row> {
  @rows.filter(row => row.entry.challenge == challenge)
}

// Returns words such as "2 of 3 passed", or none if the challenge has no entries.
pub fn Markbook.tally(self, challenge: Str) -> Text? {
  rows = @rows_for(challenge)
  if rows.is_empty() { return none }
  "{rows.count(row => row.outcome is :passed)} of {rows.size} passed"
}

pub fn Markbook.to_csv(self) -> Text {
  var sheet = csv.Writer.for_programs(',', line_ending: :lf)
  sheet.write_row(["challenge", "student", "result", "pieces"])
  for row in @rows {
    challenge = disarmed(row.entry.challenge)
    sheet.write_row([challenge, row.entry.student, row.outcome.title, "{row.pieces}"])
  }

  sheet.take_text()
}

// A spreadsheet would run a cell that begins like a formula. A student's name never does.
fn disarmed(name: Str) -> Text {
  if name.get(0) is some('=' | '+' | '-' | '@') { "'{name}" } else { name }
}
