// The `titles` command, which drives a store of title suggestions.
import cli
import file_changes
import io
import system
import ./batch_lines
import ./batches { Batch }
import ./blocks
import ./layers
import ./manifest
import ./segment { Summary }
import ./store
import ./usual_arguments
import ./usual_lines
import ./waste

// Only the batch and the store's folder are found by their paths. The other calls take what's open
// already, so they can't end up in another store.
claim never uses files except [
  read_batch,
  io.make_folders,
  store.open,
  io.Folder.list_names,
  io.Folder.lock,
  io.Folder.open,
  io.Folder.open_to_write,
  io.Folder.remove,
  io.Folder.save,
  io.Folder.sync,
  file_changes.with_uncommitted_file_in,
  file_changes.PendingFile.commit,
  io.File.close,
  io.File.lock,
  io.File.read_all,
  io.File.read_at,
  io.File.read_exact,
  io.File.size,
  io.File.write_at,
  system.Disk.write_at,
]

// Only writers wait without limit, for the folder. No other lock may hold up a command for long.
claim before io.File.lock(_, wait, _) { wait <= 1s }

// No segment can outlast the manifest that it was numbered from.
claim before segment.save(_, _, _, _) { io.Folder.sync returned _ }

// The claims about calls of `store.publish` cover every manifest that lists a segment.
claim never uses manifest.save except [store.create, store.publish]

// The claims on `store.publish` cover every segment that's ever removed.
claim never uses io.Folder.remove except [store.remove_segment]
claim never uses store.remove_segment except [store.publish]

// The claims about which segments are chosen cover every merge.
claim never uses layers.Layers.merge except [store.make_room, store.merge]

// Suggests the most popular shows that start with what was typed.
type Command =
  | create(store: cli.File)  // make an empty store in a new folder
  | add(store: cli.File, batch: cli.File?, Add)  // seal a batch, from a file or standard input
  | suggest(store: cli.File, prefix: Text, Suggest)  // print the best shows for a prefix
  | merge(store: cli.File, Merge)  // merge the segments that waste the most effort
  | segments(store: cli.File)  // list the segments, and the effort wasted on each

data Add {
  needs_end_line: Bool,  // refuse a batch that doesn't close with {"end":true}
}

const default_limit = 10

data Suggest {
  limit: Count = default_limit,  // how many shows to print
  by_words: Bool,                // match from any word of a name, and ignore punctuation
}

data Merge {
  count: Count = 2,  // how many segments to merge
}

type Count = Int where it >= 1

Command is cli.Cli
Add is cli.Cli { needs_end_line as "--whole" }
Suggest is cli.Cli { limit as "-n --limit", by_words as "--words" }
Merge is cli.Cli { count as "-n --count" }

data BadBatch { line_number: Int, reason: Text }

// Whatever was writing the batch may have died.
data NoEndLine {}

fn read_batch(file: cli.File?, needs_end_line: Bool) -> Batch {
  var input = io.reader_or_stdin(file?.path())
  var lines = Batch(), usual = usual_lines.Reader(), line_number = 0
  loop {
    progress = usual.add_lines(input.buffered(), edit lines)
    input.skip(progress.bytes)
    line_number += progress.lines + 1

    // This line is unusual, or goes on past what has been read.
    line = input.read_line() else {
      if needs_end_line { fail NoEndLine {} }
      return lines
    }

    if line.trim().is_empty() { continue }
    parsed = batch_lines.parse_line(line) catch e {
      fail BadBatch { line_number, reason: e.reason }
    }

    lines.add(parsed else break)
  }

  while input.read_line() is some(line) {
    line_number += 1
    if not line.trim().is_empty() {
      fail BadBatch { line_number, reason: "only blank lines may follow the end line" }
    }
  }

  lines
}

fn describe(summary: Summary) -> Text {
  shows = summary.shows.with_noun("show", "shows")
  withdrawals = summary.withdrawals.with_noun("withdrawal", "withdrawals")
  "segment {summary.number}: {shows}, {withdrawals}"
}

fn add(path: Path, file: cli.File?, options: Add) {
  // A store that isn't opened can't be changed.
  claim before store.open(_) {
    batch_lines.parse_line never failed
      and (not options.needs_end_line or batch_lines.is_end_line returned true)
  }

  // The batch may be slow to arrive, and goes to the store that's at the path once it has.
  lines = read_batch(file, options.needs_end_line)
  added = store.add(store.open(path), lines)
  if added.merge is some(done) { print_merge(done) }
  Console.print("sealed {describe(added.sealed)}")
}

fn suggest(folder: io.Folder, prefix: Str, options: Suggest) {
  claim before waste.record(_, amounts) {
    last store.suggest returned found and identical(amounts, found.waste)
  }

  claim if succeeds { waste.record.calls.size == 1 }

  outcome = store.suggest(folder, prefix, options.limit, options.by_words)
  io.write_stdout(outcome.shows.map(show => "{show.score}\t{show.id}\t{show.title}\n").join(""))

  // The suggestions are right whether or not this works, as it won't on a read-only store.
  waste.record(folder, outcome.waste) catch e {
    io.print_error("titles: couldn't record wasted effort: {e.unquoted()}")
  }
}

fn merge(folder: io.Folder, count: Count) {
  done = store.merge(folder, count) else return Console.print("there's nothing to merge")
  print_merge(done)
}

fn print_merge(done: store.Merge) {
  numbers = done.replaced.map(summary => "{summary.number}").join(", ")
  Console.print("merged {numbers} into {describe(done.merged)}")
}

fn list_segments(folder: io.Folder) {
  summaries = store.summaries(folder)
  wasted = waste.read(folder)
  for summary in summaries {
    Console.print(
      "{describe(summary)}, {summary.size} bytes, waste {wasted.of_segment(summary.number)}"
    )
  }
}

fn run() {
  claim store.open.calls.size <= 1

  arguments = Env.args()
  if usual_arguments.search(arguments.map(argument => argument[..])) is some(search) {
    folder = store.open("{arguments[search.store]}")
    options = Suggest { limit: search.limit else default_limit, by_words: search.by_words }
    return suggest(folder, arguments[search.prefix], options)
  }

  match cli.read<Command>("titles") {
    :create(folder) => store.create(folder.path())
    :add(folder, file, options) => add(folder.path(), file, options)
    :suggest(folder, prefix, options) => suggest(store.open(folder.path()), prefix, options)
    :merge(folder, options) => merge(store.open(folder.path()), options.count)
    :segments(folder) => list_segments(store.open(folder.path()))
  }
}

// The exit codes. cli.report gives 2 for a wrong command line.
const refused: u8 = 1
const file_failed: u8 = 3
const damaged: u8 = 4

table exit_code_for(fault: blocks.Fault) -> u8 {
  :damaged(_)    => damaged
  :unreadable(_) => file_failed
}

fn report(exit_code: u8, message: Str) -> u8 {
  io.report(exit_code, "titles: {system.unquoted_line(message)}")
}

fn main() -> u8 {
  run() catch failure {
    return match failure {
      cli.Error(e) => cli.report(e)
      BadBatch(bad) => report(refused, "line {bad.line_number}: {bad.reason}")
      NoEndLine(_) => report(refused, "the batch has no end line")
      store.Refusal(refusal) => report(refused, refusal.message)
      io.Error(e) => report(file_failed, e.unquoted())
      blocks.Fault(fault) => report(exit_code_for(fault), fault.message())
      store.NoRoom(_) => report(damaged, "too many segments are damaged to make room for the batch")
    }
  }

  0
}
