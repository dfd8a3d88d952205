// Shows, the changes that a batch makes to them, and the order in which they're suggested.
import bytes { Bytes }
import text_search
import unicode

// The id says which show this is, since a title can change and two shows can share one.
pub data Show { id: Text, title: Text, alternates: List<Text> = [], score: Int }

// A change replaces all that earlier changes said about its id.
pub type Change = put(Show) | withdraw(id: Text)

pub Change is Bytes { is_saved = true }

pub fn Change.id(self) -> Str {
  match self {
    :put(show) => show.id
    :withdraw(id) => id
  }
}

// Returns the form in which names and prefixes are compared, which has no case and no accents.
// Segments store these keys, so changing this changes the file format.
pub fn search_key(text: Str) -> Text {
  if text.is_ascii() { text.lower_ascii() } else { text_search.fold(unicode.nfc(text)) }
}

// A show with the key that it's alphabetized by, which is too slow to work out at each comparison.
pub type Ranked { pub readonly show: Show, pub readonly title_key: Text }

pub fn Ranked.new(take show: Show) -> Ranked {
  title_key = search_key(show.title)
  Ranked { show, title_key }
}

// Returns whether this show is suggested before the other.
pub fn Ranked.outranks(self, other: Ranked) -> Bool {
  claim if @show.score != other.show.score { result == (@show.score > other.show.score) }
  claim if @show.score == other.show.score and @title_key != other.title_key {
    result == (@title_key < other.title_key)
  }

  if @show.score != other.show.score { return @show.score > other.show.score }
  if @title_key != other.title_key { return @title_key < other.title_key }
  if @show.title != other.show.title { return @show.title < other.show.title }
  @show.id < other.show.id
}

// Any set of shows has just one order, so it can't depend on which segments they're in.
pub proof fn ranking_is_a_total_order(a: Ranked, b: Ranked, c: Ranked) {
  claim not (a.outranks(b) and b.outranks(a))
  claim if a.show.id != b.show.id { a.outranks(b) or b.outranks(a) }
  claim if a.outranks(b) and b.outranks(c) { a.outranks(c) }
}
