// A small store from each kind of earlier build, byte for byte as that build wrote it.
import codec
import server/scenarios { write_file }
import ./harness { append_to, with_store }

// `suggestions` is what a search for "s" prints, once the store has been merged.
pub table EarlierStore | suggestions: Str {
  legacy               | "90\te\tÉlite\n40\tst\tStranger Things\n"
  without_fingerprints | "90\tsu\tSuccession\n"
  without_words        | "95\tst\tStranger Things\n"
  with_old_keys        | "5\ta1\tS\u{2007}1\n5\ta2\tS 2\n"
}

// Like `with_store`, but tv starts as the earlier build left it.
pub fn with_earlier_store(earlier: EarlierStore, scene: fn()) {
  with_store([], () => {
    write_earlier_store(earlier)
    scene()
  })
}

pub fn write_earlier_store(earlier: EarlierStore) {
  match earlier {
    :legacy => write_files(legacy_files)
    :without_fingerprints => {
      write_files(files_without_fingerprints)
      append_to("tv/manifest", List.filled(511, u8(0)))
    }
    :without_words => write_files(files_without_words)
    :with_old_keys => write_files(files_with_old_keys)
  }
}

fn write_files(files: [(Text, Text)]) {
  for (name, encoded) in files {
    write_file("tv/{name}", codec.from_base64(encoded) else panic("it's base64"))
  }
}

// What the program wrote in the first format, for two batches and a search for "s".
const legacy_files: List<(Text, Text)> = [
  (
    "000001.segment",
    "IgAAAAAAAAAMk7muwZzwhMwlbC26QthdYE9TdHJhbmdlciBUaGluZ3MYX0JzdB4AAAAAAAAALYdM"
      + "GsGc8ITMJWwtukLYXWFFU25vYnNGw4lsaXRlGFpBZR0AAAAAAAAAkHTh2cGc8ITMJWwtukLYXWBK"
      + "U3VjY2Vzc2lvbhhVQnN1RwAAAAAAAAA3pjD1gSRzpAS6QmrhKvrM/xhaRWVsaXRlGC7gGFpFc25v"
      + "YnMYLuAYX09zdHJhbmdlciB0aGluZ3MA4BhVSnN1Y2Nlc3Npb24YWOAjAAAAAAAAALKZroqBJHOj"
      + "BLpCauEq+sz/GFpBZRgu4BhfQnN0AOAYVUJzdRhY4A==",
  ),
  (
    "000002.segment",
    "IgAAAAAAAAC9vbcFwZzwhMwlbC26QthdYE9TdHJhbmdlciBUaGluZ3MYKEJzdAYAAAAAAAAAAWSo"
      + "ncE5nEJzdSEAAAAAAAAAk47gQIEkc6EEukJq4Sr6zP8YKE9zdHJhbmdlciB0aGluZ3MA4BsAAAAA"
      + "AAAAj4YYMIEkc6IEukJq4Sr6zP8YKEJzdADgAEJzdRgu4A==",
  ),
  ("manifest", "KgAAAAAAAABDyNPrge6BogcmAgAzdmt0iVSTxdH8+hiBGIEBAwAY1BkDARhAGC4CAQEYbRiU"),
  ("waste", "CAAAAAAAAAC3u16agTP7ZAECAgA="),
]

// What the program wrote before segments had fingerprints, for two shows and a withdrawal. The
// manifest goes on with 511 zeros, the rest of its page of bits.
const files_without_fingerprints: List<(Text, Text)> = [
  (
    "000001.segment",
    "JwAAAAAAAAAlOTqCAnN0vgEBHlN0cmFuZ2VyIFRoaW5ncwJzdbQBARRTdWNjZXNzaW9uEAAAAAAA"
      + "AAA6RiilAAAAAAAAAAAzAAAAAAAAAA0AAAAAAAAAQmaL3AJzdAAAAABzdQEAAAAEAAAAAAAAAJlP"
      + "w60Cc3VPKQAAAAAAAADObYhUFnN0cmFuZ2VyIHRoaW5ncwAAAAAAvgERc3VjY2Vzc2lvbgABAAAA"
      + "tAE=",
  ),
  (
    "000002.segment",
    "BQAAAAAAAAAmlfSbAnN0AAAQAAAAAAAAAFolcgMAAAAAAAAAABEAAAAAAAAABwAAAAAAAACedmtH"
      + "AnN0AAAAAAQAAAAAAAAA60tp2wJzdC0AAAAAAAAAAGE18j0=",
  ),
  (
    "manifest",
    "MwAAAAAAAADdoBHxgu6BEPiiCSYCADN2a3SJVJMdoMXRtOv8+hh4GDMBAgABGGgAGK0YUBECAAEA"
      + "GEAAGFwAAAIAAAAAAADR0esOAQ==",
  ),
]

// What the last build without `--words` wrote for Stranger Things and Breaking Bad.
const files_without_words: List<(Text, Text)> = [
  (
    "000001.segment",
    "KQAAAAAAAABf9JXeAnN0vgEBHlN0cmFuZ2VyIFRoaW5ncwJiYrQBARhCcmVha2luZyBCYWQQAAAA"
      + "AAAAAHdinksAAAAAAAAAADUAAAAAAAAADQAAAAAAAACj1EqiAmJiAQAAAHN0AAAAAAQAAAAAAAAA"
      + "jgz3tAJzdFErAAAAAAAAADhrlLoWc3RyYW5nZXIgdGhpbmdzAAAAAAC+ARNicmVha2luZyBiYWQA"
      + "AQAAALQB",
  ),
  (
    "manifest",
    "LgAAAAAAAABKcJsDgu6BEPihCiYCADN2a3SJVJMdoMXRtOv8+vf+GHoYNQECAAAYagAYsRt3g8X2" + "AA==",
  ),
]

// What the last build without versions of keys wrote for two shows that tie. It put "S 2" first.
const files_with_old_keys: List<(Text, Text)> = [
  (
    "000001.segment",
    "GgAAAAAAAAD/XAV5AmEyCgEGUyAyAmExCgELU+KAhzEFc+KAhzEQAAAAAAAAAPkato8AAAAAAAAA"
      + "ACYAAAAAAAAADQAAAAAAAAC/WAU3AmExAQAAAGEyAAAAAAQAAAAAAAAALPaX8gJhMkIWAAAAAAAA"
      + "ANPFy/YJcyAyAAAAAAAKC3PigIcxAAEAAAAKIgAAAAAAAAABQbxPCHMyAAAAAAAKBzIAAAAAAAoI"
      + "czEAAQAAAAoHMQABAAAACg==",
  ),
  (
    "manifest",
    "OQAAAAAAAADa36Ddgu6BEPihCyYCADN2a3SJVJMdoMXRJte06/z69/4YaxgmAQIAABhbgrgu9GEY"
      + "jRiNABi7G9chorUA",
  ),
]
