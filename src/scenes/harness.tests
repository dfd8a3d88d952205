// What the scenes share: sample batches, a store named tv, and ways to inspect and disturb it.
import io
import json
import random
import sim
import server/scenarios {
  CommandResult, main_host, read_file_bytes, remove_file, run_command, write_file,
}
import ../blocks
import ../helpers { put }
import ../main { with_program }
import ../segment { Summary }
import ../shows { Change, Show }
import ../store

const favorites = """
  \{"id":"st","title":"Stranger Things","score":95}
  \{"id":"tng","title":"Star Trek: The Next Generation","alternates":["Star Trek TNG"],"score":80}

  \{"id":"su","title":"Succession","score":90}
  \{"id":"mh","title":"Money Heist","alternates":["La casa de papel"],"score":85}
  """

pub const updates = """
  \{"id":"st","title":"Stranger Things","score":40}
  \{"id":"su","withdraw":true}
  \{"id":"se","title":"Severance","score":80}
  """

pub const late = `{"id":"st","title":"Stranger Things","score":99}`

pub const list_shows = "suggest tv '' -n 100"

pub const word_search = "suggest tv t --words"

// Runs a command that has to succeed quietly, and returns what it prints.
pub fn output_of(command: Str, input: Str = "") -> Text {
  result = run_command(command, input: input)
  expect result.exit_code == 0 and result.stderr == ""
  result.stdout
}

pub fn failure(exit_code: u8, message: Str) -> CommandResult {
  CommandResult { exit_code, stderr: "titles: {message}\n" }
}

pub fn search_warning(fault: Str) -> Text { "titles: {fault}, and no search works without it\n" }

// What a search should print for these shows.
pub fn printed(shows: [Show]) -> Text {
  shows.map(show => "{show.score}\t{show.id}\t{show.title}\n").join("")
}

pub fn batch_line(change: Change) -> Text {
  match change {
    :put(show) => json.object()
      .put("id", show.id)
      .put("title", show.title)
      .put("alternates", show.alternates)
      .put("score", show.score)
      .finish()
    :withdraw(id) => json.object().put("id", id).put("withdraw", true).finish()
  }
}

pub fn score_line(id: Str, score: Int) -> Text {
  json.object().put("id", id).put("score", score).finish()
}

pub fn batch_text(changes: [Change]) -> Text { changes.map(batch_line).join("\n") }

pub fn add_batch(changes: [Change]) -> Text { output_of("add tv", input: batch_text(changes)) }

// Starts with the three batches as files, and a store named tv to which these have been added.
pub fn with_store(added: [Text], scene: fn()) {
  files = [("favorites", favorites.bytes), ("updates", updates.bytes), ("late", late.bytes)]
  with_program(files, () => {
    _ = output_of("create tv")
    for name in added { _ = output_of("add tv {name}") }
    scene()
  })
}

// Takes a store from 2 segments to 16.
pub fn fill_with_pilots() {
  for n in 3..=16 { _ = add_batch([put("{n}", "Pilot {n}", n)]) }
}

// Starts with a store of 16 segments, of which only the first has stale shows.
pub fn with_full_store(scene: fn()) {
  with_store(["favorites", "updates"], () => {
    fill_with_pilots()
    scene()
  })
}

pub fn listed_segments() -> List<Summary> {
  main_host().run_function(() => store.summaries(store.open("tv")))
}

// Returns each segment's number and waste, such as "1:2 2:0".
pub fn waste_by_segment() -> Text {
  output_of("segments tv")
    .lines()
    .map(line => line.words().list())
    .map(words => "{words[1]}{words[words.size - 1]}")
    .join(" ")
}

pub fn segment_path(number: Size) -> Text { "tv/{number.zero_pad(6)}.segment" }

pub fn bytes_of(path: Str) -> List<u8> {
  read_file_bytes(path) else panic("the store has this file")
}

pub fn files_of_store() -> List<(Text, List<u8>)> {
  names = main_host().run_function(() => io.list_names("tv"))
  names.map(name => (copy name, bytes_of("tv/{name}")))
}

pub fn restore_store(files: [(Text, List<u8>)]) {
  for (name, _) in files_of_store() { remove_file("tv/{name}") }
  for (name, contents) in files { write_file("tv/{name}", contents) }
}

pub fn append_to(path: Str, more: [u8]) { write_file(path, concat([bytes_of(path), more])) }

fn flip_byte(path: Str, at: Size) {
  var contents = bytes_of(path)
  contents[at] ^= 1
  write_file(path, contents)
}

// Changes the first byte of a segment's first record.
pub fn damage_record(number: Size) { flip_byte(segment_path(number), blocks.header_size) }

// The ways to damage a segment and leave its ids readable. A merge makes a new tree, so it doesn't
// find damage in the old one.
pub type Harm = in_records | in_tree | cut_short | lengthened

pub fn harmed(edit rng: random.Rng, intact: [u8], summary: Summary, harm: Harm) -> List<u8> {
  var contents = copy intact
  in_tree = summary.names_root + rng.below(summary.size - summary.names_root)
  match harm {
    :in_records => contents[rng.below(summary.shows_end)] ^= 1
    :in_tree => contents[in_tree] ^= 1
    :cut_short => contents.truncate(in_tree)
    :lengthened => contents.push(0)
  }

  contents
}

// Damages each byte of a file in turn, and passes its offset to `check`. Each call starts from the
// store as it is now.
pub fn with_each_byte_flipped(path: Str, check: fn(Size)) {
  files = files_of_store()
  for at in 0..bytes_of(path).size {
    restore_store(files)
    flip_byte(path, at)
    check(at)
  }
}

// Runs the command once for each of its calls to the disk, with that call failing. Each run starts
// from the store as it is now.
pub fn with_each_call_failing(command: Str, input: Str, see: fn(CommandResult)) {
  files = files_of_store()
  var calls = 0
  loop {
    restore_store(files)
    main_host().edit_disk(disk => disk.failing_calls = [calls])
    result = run_command(command, input: input)
    var has_failed = false
    main_host().edit_disk(disk => has_failed = replace(edit disk.failing_calls, []).is_empty())
    if not has_failed { break }
    see(result)
    calls += 1
  }

  expect calls > 3
}

// Runs a command once for each of its file operations, each time after `prepare`. It's paused
// before that operation while `meanwhile` runs, though not for longer than `longest_pause`. It has
// to succeed quietly, and `check` gets what it printed and what `meanwhile` returned.
pub fn pause_at_each_file_operation<T>(
  command: Str,
  longest_pause: Duration,
  prepare: fn(),
  meanwhile: concurrent fn() -> T,
  check: fn(Str, T),
) {
  var operation = 0
  loop {
    operation += 1
    prepare()
    (output, other) = sim.pause_at_file_operation(
      operation,
      longest_pause,
      () => output_of(command),
      _ => meanwhile(),
    )

    check(output, other else break)
  }

  expect operation > 3
}
