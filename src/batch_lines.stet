// Reads the lines of a batch, each of which is a JSON object that lists a show, withdraws one,
// changes one's score or ends the batch.
import json { Json }
import ./shows { Line, Show, is_control }

pub data BadLine { reason: Text }

// Ids and titles are printed in tab-separated lines, which a control character would break.
type Name = Text
  where not it.is_blank(), "can't be blank",
    not it.chars.any(is_control), "can't have control characters"

data ChangeLine is Json {
  id: Name,
  title: Name? = none,
  alternates: List<Name> = [],
  score: Int? = none,
  withdraw: Bool = false,
}

// A ChangeLine can't tell a field that's left out from one that's given its default.
data ScoreLine is Json { id: Name, score: Int }

data EndLine is Json { end: Bool }

// Returns none for the end line.
pub fn parse_line(text: [u8]) -> Line? {
  line = json.decode_strict<ChangeLine>(text) catch e {
    if is_end_line(text) { return none }
    if has_end_field(text) {
      fail BadLine { reason: `an end line has to be just {"end":true}` }
    }

    // The decoder sees one line, so its line number would mislead.
    fail BadLine { reason: "{e}".trim_prefix("line 1: ") }
  }

  if line.withdraw {
    if line.title is not none or line.score is not none or not line.alternates.is_empty() {
      fail BadLine { reason: "a withdrawal can't have a title, alternates or a score" }
    }

    return :change(:withdraw(line.id))
  }

  if line.title is none and as_score_line(text) is some(found) {
    return :score(found.id, found.score)
  }

  title = line.title else fail BadLine { reason: "a show needs a title" }
  score = line.score else fail BadLine { reason: "a show needs a score" }
  :change(:put(Show { id: line.id, title, alternates: line.alternates, score }))
}

fn as_score_line(text: [u8]) -> ScoreLine? {
  json.decode_strict<ScoreLine>(text) catch _ { none }
}

fn is_end_line(text: [u8]) -> Bool {
  (json.decode_strict<EndLine>(text).end) catch _ { false }
}

fn has_end_field(text: [u8]) -> Bool {
  (json.parse(text).member("end") is not :missing) catch _ { false }
}
