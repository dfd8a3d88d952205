// SPEC.md's rule for suggestions, written in the slow and obvious way, for ASCII names.
import random
import ./shows { Change, Show }

pub type Model { current: List<Show> = [] }

pub fn Model.new() -> Model { Model {} }

pub fn Model.apply(edit self, batch: [Change]) {
  for change in batch {
    match change {
      :put(show) => {
        @current.retain(other => other.id != show.id)
        @current.push(show)
      }
      :withdraw(id) => @current.retain(other => other.id != id)
    }
  }
}

pub fn Model.suggest(self, prefix: Str, limit: Size) -> List<Show> {
  var matching = @current.filter(show => {
    (show.alternates + [show.title]).any(
      name => name.lower_ascii().starts_with(prefix.lower_ascii())
    )
  })

  matching.sort_by(show => (-show.score, show.title.lower_ascii(), show.title[..], show.id[..]))
  matching.truncate(limit)
  matching
}

pub const prefixes: List<Text> = ["", "a", "B", "aa", "ab", "Ba", "abb", "baab", "aabab", "c", "ac"]

fn random_name(edit rng: random.Rng) -> Text {
  var name = ""
  for _ in 0..=rng.below(6) { name.push("aabbAB"[rng.below(6)]) }
  name
}

// There are few ids, letters and scores, so shows often replace each other, share names and tie.
pub fn random_batch(edit rng: random.Rng) -> List<Change> {
  var batch = List<Change>()
  for _ in 0..=rng.below([3, 20, 120][rng.below(3)]) {
    id = "{rng.below(100)}"
    if rng.below(4) == 0 {
      batch.push(:withdraw(id))
      continue
    }

    title = random_name(edit rng)
    alternates = List.filled_by(rng.below(4), _ => random_name(edit rng))
    batch.push(:put(Show { id, title, alternates, score: rng.below(8) - 2 }))
  }

  batch
}
