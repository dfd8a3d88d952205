// An earlier build's store takes batches, refuses searches until it's merged or converted, and is
// then right (rule 11 of NOTES.md).
import server/scenarios {
  CommandResult, check_all_or_nothing, check_concurrent, read_file_bytes, run_command, write_file,
}
import ../helpers { put }
import ./earlier_stores { EarlierStore, with_earlier_store, write_earlier_store }
import ./harness {
  add_batch, append_to, bytes_of, failure, files_of_store, list_shows, output_of,
  pause_at_each_file_operation, restore_store, score_line, waste_by_segment, with_each_byte_flipped,
  with_store, word_search,
}

fn asks_for_a_merge() -> CommandResult {
  failure(1, "another build wrote some of this store, so run `merge STORE -n 16` first")
}

// Checks that no search changes a file, such as the counts of waste, until a merge. After it, "s"
// has to give these suggestions.
fn check_refused_until_merged(suggestions: Str) {
  before = files_of_store()
  for typed in ["s", "", "¿", "zz"] {
    expect run_command("suggest tv '{typed}'") == asks_for_a_merge()
    expect run_command("suggest tv '{typed}' --words") == asks_for_a_merge()
  }

  expect files_of_store() == before
  _ = output_of("merge tv -n 16")
  expect output_of("suggest tv s") == suggestions
  expect output_of("suggest tv s --words") == suggestions
}

test "an earlier build's store refuses every search until it's merged" with scenarios {
  earlier = each(EarlierStore.all)
  with_earlier_store(earlier, () => check_refused_until_merged(earlier.suggestions))
}

test "one earlier segment is enough to refuse a search, even if it's all replaced" with scenarios {
  with_earlier_store(:without_words, () => {
    _ = add_batch([put("st", "S", 1)])
    _ = add_batch([:withdraw("bb")])
    expect output_of("merge tv").starts_with("merged 2, 3 ")
    check_refused_until_merged("1\tst\tS\n")
  })
}

test "a merge gives an earlier build's shows this one's keys and order" with scenarios {
  with_earlier_store(:with_old_keys, () => {
    _ = add_batch([put("a3", "S\u{2009}3", 5)])
    check_refused_until_merged("5\ta1\tS\u{2007}1\n5\ta2\tS 2\n5\ta3\tS\u{2009}3\n")
    expect output_of("suggest tv 's 1'") == "5\ta1\tS\u{2007}1\n"
  })
}

test "a score line finds the names that an earlier build stored" with scenarios {
  earlier = each(EarlierStore.all)
  (id, title, typed) = match earlier {
    :legacy => ("e", "Élite", "snobs")
    :without_fingerprints => ("su", "Succession", "s")
    :without_words => ("bb", "Breaking Bad", "b")
    :with_old_keys => ("a1", "S\u{2007}1", "s 1")
  }

  with_earlier_store(earlier, () => {
    expect output_of("add tv", input: score_line(id, 7)).ends_with(": 1 show, 0 withdrawals\n")
    _ = output_of("merge tv -n 16")
    expect output_of("suggest tv '{typed}'") == "7\t{id}\t{title}\n"
  })
}

test "a search is refused before an earlier segment is found to be damaged" with scenarios {
  with_earlier_store(:without_words, () => {
    write_file("tv/000001.segment", "")
    expect run_command("suggest tv s --words").exit_code == 1
    expect run_command("merge tv -n 16") == failure(4, "tv/000001.segment is damaged")
  })
}

test "whatever fails, an earlier build's store is merged whole or not at all" with scenarios {
  set_time_limit(120s)
  with_earlier_store(:without_words, () => {
    check_all_or_nothing("merge tv -n 16", reads: [list_shows, word_search])
  })
}

test "a search is refused or right while an earlier build's store is merged" with scenarios {
  set_time_limit(120s)
  with_earlier_store(:without_words, () => check_concurrent("merge tv -n 16", word_search))
}

test "an earlier build's segment can't stand in for one from the same batch" with scenarios {
  with_store([], () => {
    _ = add_batch([put("st", "Stranger Things", 95), put("bb", "Breaking Bad", 90)])
    listing = bytes_of("tv/manifest")
    write_earlier_store(:without_words)
    write_file("tv/manifest", listing)
    expect run_command(word_search) == failure(4, "tv/000001.segment is damaged")
  })
}

test "segments without fingerprints are added to and merged" with scenarios {
  with_earlier_store(:without_fingerprints, () => {
    for command in ["add tv late", "merge tv -n 3"] {
      expect run_command("suggest tv s") == asks_for_a_merge()
      _ = output_of(command)
    }

    expect output_of("suggest tv s") == "99\tst\tStranger Things\n90\tsu\tSuccession\n"
  })
}

test "a batch doesn't trust the ids of a segment with no fingerprint and the wrong size"
    with scenarios {
  with_earlier_store(:without_fingerprints, () => {
    append_to("tv/000001.segment", "more")
    expect run_command("add tv late") == failure(4, "tv/000001.segment is damaged")
  })
}

test "a legacy store is converted by its first change, and can then be searched" with scenarios {
  with_earlier_store(:legacy, () => {
    expect run_command("suggest tv s") == asks_for_a_merge()
    expect waste_by_segment() == "1:2 2:0"
    expect read_file_bytes("tv/000001.converted") is none

    expect output_of("add tv", input: "") == "sealed segment 3: 0 shows, 0 withdrawals\n"
    expect output_of("suggest tv s") == EarlierStore.legacy.suggestions
    expect waste_by_segment() == "1:4 2:0 3:0"
    expect read_file_bytes("tv/000001.segment") is none

    expect output_of("merge tv -n 3") == "merged 1, 2, 3 into segment 4: 2 shows, 0 withdrawals\n"
    expect output_of("suggest tv s") == EarlierStore.legacy.suggestions
    expect read_file_bytes("tv/000001.converted") is none
  })
}

test "a converted store can be searched by words too" with scenarios {
  with_earlier_store(:legacy, () => {
    _ = add_batch([])
    expect output_of("suggest tv thi --words") == "40\tst\tStranger Things\n"
  })
}

test "whatever fails, a conversion loses nothing" with scenarios {
  set_time_limit(120s)
  with_earlier_store(:legacy, () => check_all_or_nothing("merge tv -n 1", reads: [list_shows]))
}

const legacy_and_late = "99\tst\tStranger Things\n90\te\tÉlite\n"

test "whatever fails, a batch that converts a store is stored whole or not at all" with scenarios {
  set_time_limit(120s)
  with_earlier_store(:legacy, () => {
    is_acknowledged = simulate(() => run_command("add tv late").exit_code == 0)
    _ = add_batch([])
    shown = output_of(list_shows)
    expect shown == legacy_and_late
      or (shown == EarlierStore.legacy.suggestions and not is_acknowledged)
  })
}

test "other writers can run during a conversion" with scenarios {
  set_time_limit(120s)
  other = each("add tv updates", "add tv late", "merge tv")
  with_earlier_store(:legacy, () => check_concurrent("add tv late", other, reads: [list_shows]))
}

test "a search is refused until a conversion is done, and then is right" with scenarios {
  set_time_limit(120s)
  with_earlier_store(:legacy, () => {
    files = files_of_store()
    var results = List<CommandResult>()
    pause_at_each_file_operation(
      "add tv late",
      800ms,
      prepare: () => restore_store(files),
      meanwhile: () => run_command("suggest tv s"),
      check: (_, searched) => {
        expect output_of(list_shows) == legacy_and_late
        results.push(searched)
      },
    )

    expect output_of(list_shows) == legacy_and_late
    results.dedup()
    expect results == [
      asks_for_a_merge(),
      CommandResult { stdout: EarlierStore.legacy.suggestions },
      CommandResult { stdout: legacy_and_late },
    ]
  })
}

test "damage to any byte of a legacy store is never searched or converted as right" with scenarios {
  set_time_limit(120s)
  with_earlier_store(:legacy, () => {
    file = each("tv/manifest", "tv/000001.segment", "tv/000002.segment")
    damaged = failure(4, "{file} is damaged")
    with_each_byte_flipped(file, _ => {
      flipped = bytes_of(file)
      searched = run_command(list_shows)
      expect searched == if file == "tv/manifest" { damaged } else { asks_for_a_merge() }

      merged = run_command("merge tv -n 1")
      if merged.exit_code == 0 {
        expect output_of(list_shows) == EarlierStore.legacy.suggestions
      } else {
        expect merged == damaged and read_file_bytes(file) == flipped
      }
    })
  })
}
