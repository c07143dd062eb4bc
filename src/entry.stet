// What a student hands in, and what it counts as.
import unicode
import ./attempt { Attempt, Terms }
import ./layout { Layout, Spot }
import ./scene { Scene, has_terms, offers }

pub const longest_name = 20

pub type Student = Text where is_name(it), "isn't a student's name"

fn is_name(text: Str) -> Bool {
  first = text.chars.first() else return false
  (unicode.is_letter(first) or unicode.is_digit(first))
    and text == unicode.trim(text)
    and unicode.grapheme_count(text) <= longest_name
}

pub fn read_name(typed: Str) -> Student? { Student.of(copy unicode.trim(typed)) }

// Names with the same identity are one student's, and students are listed in its order.
pub fn student_identity(name: Str) -> Text {
  // In lower case, İ is an i with a combining dot, which may come after another accent.
  decomposed = unicode.nfd(unicode.name_key(name)).replace("ı", "i")
  var letters = ""
  for letter in unicode.graphemes(decomposed) {
    if letter.starts_with("i") {
      letters.add(letter.replace("\u{307}", ""))
    } else {
      letters.add(letter)
    }
  }

  unicode.nfc(unicode.words(letters).join(" "))
}

// `terms` are those that the student played, whatever has become of the challenge since.
pub data Entry {
  challenge: Text,
  student: Student,
  has_passed: Bool,
  pieces: Layout,
  corks: List<Spot>,
  terms: Terms,
}

// Whether this has the attempt's own terms and pieces, and the verdict on them.
pub spec fn Entry.is_record_of(self, attempt: Attempt) -> Bool {
  @terms == attempt.terms and attempt.has_laid(@pieces) and @has_passed == attempt.is_passed()
}

pub fn Entry.new(challenge: Str, student: Student, attempt: Attempt, corks: [Spot]) -> Entry {
  claim result.is_record_of(attempt)
  claim result.challenge == challenge and result.student == student and result.corks == corks

  Entry {
    challenge,
    student,
    has_passed: attempt.is_passed(),
    pieces: attempt.pieces(),
    corks,
    terms: attempt.terms,
  }
}

// A file with two entries in one slot doesn't open. A slot goes by spelling, ignoring case, and
// not by `student_identity`, since an older file may have two spellings of one student's name.
// Of such a pair, a hand-in replaces the one in its own slot.
pub fn Entry.file_slot(self) -> (Text, Text) { (@challenge, unicode.name_key(@student)) }

pub fn Entry.shares_challenge_and_student(self, other: Entry) -> Bool {
  other.challenge == @challenge and student_identity(other.student) == student_identity(@student)
}

// These are in the order that they're listed.
pub table Outcome | title: Str {
  passed          | "Passed"
  not_yet         | "Not yet"
  other_terms     | "Other terms"
}

pub spec fn Entry.is_current(self, menu: [Scene]) -> Bool { offers(menu, @challenge, @terms) }

pub fn Entry.outcome(self, menu: [Scene]) -> Outcome {
  claim (result is :passed) == (@has_passed and @is_current(menu))
  claim (result is :other_terms) == not @is_current(menu)

  if not has_terms(menu, @challenge, @terms) { return :other_terms }

  if @has_passed { :passed } else { :not_yet }
}
