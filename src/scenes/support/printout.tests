// Reads back the cards and the questions that a run printed.
import server/scenarios { CommandResult }

// The cards, and then whatever is below the heading of the questions. A server's text may have the
// heading's words, but it can't start a line.
fn sections_of(run: CommandResult) -> (Str, Str) {
  (cards, questions) = run.stdout.cut_text("\n== Questions for the supplier ==\n")
  (cards, questions else "")
}

// ## Cards

// `text` is the whole card, without the blank lines that follow it.
pub data Card { title: Text, verdict: Text, text: Text }

pub fn cards_in(run: CommandResult) -> List<Card> {
  cards = "\n{sections_of(run).0}"
  cards.split_text("\n== ").list()[1..].map(rest => {
    text = "== {rest.trim_end()}\n"
    lines = text.lines()
    Card { title: lines[0], verdict: lines[1].cut_text(": ").0, text }
  })
}

pub fn card_of(label: Str, run: CommandResult) -> Card {
  cards_in(run).first_where(card => card.title.starts_with("== Tray {label}: "))
    else panic("that tray has no card")
}

// How each card opens, as far as its verdict.
pub fn openings_in(run: CommandResult) -> List<Text> {
  cards_in(run).map(card => "{card.title}\n{card.verdict}: ")
}

pub const incomplete = "\n  ! The totals are incomplete, "

// ## Questions

// `text` has no number. Each of `trays` is named as in "tray T1 of delivery D-101".
pub data Question { text: Text, trays: List<Text> = [] }

pub fn Question.affects(self, label: Str) -> Bool {
  @trays.any(tray => tray.starts_with("tray {label} "))
}

// The questions exactly as they were printed.
pub fn question_lines(run: CommandResult) -> List<Text> {
  sections_of(run).1.trim_end().lines().map(line => Text(line))
}

pub fn questions_in(run: CommandResult) -> List<Question> {
  var questions = List<Question>()
  for line in question_lines(run) {
    if line.strip_prefix("   Affects ") is some(trays) {
      edit last = questions[questions.size - 1]
      expect last.trays.is_empty()
      last.trays = trays.trim_suffix(".").split_text(", ").map(tray => Text(tray))
    } else {
      text = line.strip_prefix("{questions.size + 1}. ") else panic("they're numbered from 1")
      questions.push(Question { text })
    }
  }

  questions
}

pub fn asked_in(run: CommandResult) -> List<Text> {
  questions_in(run).map(question => question.text)
}
