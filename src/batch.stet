// Reads the lines of a batch, each of which is a JSON object that lists a show, withdraws one or
// ends the batch.
import json { Json }
import ./shows { Change, Show, is_control }

pub data BadLine { reason: Text }

// Ids and titles are printed in tab-separated lines, which a control character would break.
type Name = Text
  where not it.is_blank(), "can't be blank",
    not it.chars.any(is_control), "can't have control characters"

data Line is Json {
  id: Name,
  title: Name? = none,
  alternates: List<Name> = [],
  score: Int? = none,
  withdraw: Bool = false,
}

data EndLine is Json { end: Bool }

// Returns none for the end line.
pub fn parse_line(text: [u8]) -> Change? {
  line = json.decode_strict<Line>(text) catch e {
    if is_end_line(text) { return none }
    if has_end_field(text) {
      fail BadLine { reason: `an end line has to be just {"end":true}` }
    }

    // The decoder sees one line, so its line number would mislead.
    fail BadLine { reason: "{e}".trim_prefix("line 1: ") }
  }

  if line.withdraw {
    if line.title is not none or line.score is not none or not line.alternates.is_empty() {
      fail BadLine { reason: "a withdrawal can't have a title, alternates or a score" }
    }

    return :withdraw(line.id)
  }

  title = line.title else fail BadLine { reason: "a show needs a title" }
  score = line.score else fail BadLine { reason: "a show needs a score" }
  :put(Show { id: line.id, title, alternates: line.alternates, score })
}

fn is_end_line(text: [u8]) -> Bool {
  (json.decode_strict<EndLine>(text).end) catch _ { false }
}

fn has_end_field(text: [u8]) -> Bool {
  (json.parse(text).member("end") is not :missing) catch _ { false }
}
