// Commands that overlap act as if one ran after the other (rule 6 of NOTES.md), and each keeps to
// the store that it opened.
import io
import server/scenarios { check_concurrent, main_host }
import ./harness { list_shows, output_of, pause_at_each_file_operation, with_store, word_search }

table Concurrent | command: Str {
  add_updates    | "add tv updates"
  add_late       | "add tv late"
  merge          | "merge tv"
  suggest        | "suggest tv s"
}

test "two commands at once act as if one ran after the other" with scenarios {
  set_time_limit(120s)
  first = each(Concurrent.all)
  second = each(Concurrent.all)
  with_store(["favorites", "late"], () => {
    check_concurrent(first.command, second.command, reads: [list_shows])
  })
}

test "a search by words can run at the same time as any other command" with scenarios {
  set_time_limit(120s)
  other = each(Concurrent.all)
  with_store(["favorites", "late"], () => {
    check_concurrent(word_search, other.command, reads: [word_search])
  })
}

// Makes two stores in a new folder: the one in use, and one that's ready to take its place.
fn make_rivals(folder: Str) {
  for store in ["tv", "next"] { _ = output_of("create {folder}/{store}") }
  for name in ["favorites", "updates"] { _ = output_of("add {folder}/tv {name}") }
  for name in ["late", "favorites", "late"] { _ = output_of("add {folder}/next {name}") }
  _ = output_of("suggest {folder}/next str")
}

fn replace_store(folder: Str) {
  main_host().run_function(() => {
    io.rename("./{folder}/tv", "./{folder}/retired")
    io.rename("./{folder}/next", "./{folder}/tv")
  })
}

fn contents_of_rivals(folder: Str) -> List<Text> {
  ["retired", "tv"].map(
    store => output_of("segments {folder}/{store}") + output_of("suggest {folder}/{store} ''")
  )
}

// Replaces the store before each of the command's file operations in turn. The outcome has to be as
// if the command had run wholly before that, or wholly after.
fn check_replacement(command: Str) {
  with_store([], () => {
    for folder in ["before", "after"] { make_rivals(folder) }
    ran_before = output_of(command.replace("tv", "before/tv"))
    for folder in ["before", "after"] { replace_store(folder) }
    ran_after = output_of(command.replace("tv", "after/tv"))
    allowed = [(ran_before, contents_of_rivals("before")), (ran_after, contents_of_rivals("after"))]

    pause_at_each_file_operation(
      command.replace("tv", "during/tv"),
      1m,
      prepare: () => {
        main_host().run_function(() => io.remove_tree("during"))
        make_rivals("during")
      },
      meanwhile: () => replace_store("during"),
      check: (output, _) => { expect allowed.has((output, contents_of_rivals("during"))) },
    )
  })
}

test "a command keeps to its store, even if another takes that one's place" with scenarios {
  set_time_limit(120s)
  check_replacement(each("add tv late", "merge tv", "suggest tv s", "segments tv"))
}
