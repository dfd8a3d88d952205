// A file that's damaged, lost or from another store gives an error or a warning, and never a wrong
// suggestion (rule 7 of NOTES.md).
import random
import server/scenarios {
  CommandResult, main_host, read_file_bytes, remove_file, run_command, write_file,
}
import ../helpers { put }
import ./harness {
  Harm, add_batch, append_to, batch_line, bytes_of, failure, harmed, list_shows, listed_segments,
  output_of, search_warning, segment_path, with_each_byte_flipped, with_store, word_search,
}

test "damage to any byte gives an error or the right suggestions" with scenarios {
  set_time_limit(120s)
  with_store(["favorites", "updates"], () => {
    // The empty prefix reads a segment's records, and any other reads one of its trees too.
    search = each(list_shows, "suggest tv s", word_search)
    right = output_of(search)
    file = each("tv/manifest", "tv/000001.segment", "tv/000002.segment")
    with_each_byte_flipped(file, _ => {
      result = run_command(search)
      expect result == failure(4, "{file} is damaged") or result == CommandResult { stdout: right }
    })
  })
}

test "a batch that meets damage fails, or replaces the right shows" with scenarios {
  set_time_limit(120s)
  with_store(["favorites"], () => {
    intact = bytes_of("tv/000001.segment")
    listing = bytes_of("tv/manifest")
    _ = output_of("add tv updates")
    right = output_of(list_shows)
    write_file("tv/manifest", listing)
    with_each_byte_flipped("tv/000001.segment", _ => {
      result = run_command("add tv updates")
      write_file("tv/000001.segment", intact)
      if result.exit_code == 0 {
        expect output_of(list_shows) == right
      } else {
        expect result == failure(4, "tv/000001.segment is damaged")
        expect read_file_bytes("tv/manifest") == listing
      }
    })
  })
}

test "a lost segment is an error" with scenarios {
  with_store(["favorites", "updates"], () => {
    main_host().edit_disk(disk => { _ = disk.files.swap_remove("tv/000002.segment") })
    for command in ["suggest tv s", "merge tv"] {
      expect run_command(command) == failure(3, "tv/000002.segment: no such file or folder")
    }
  })
}

test "a segment of the wrong size stops a merge that doesn't choose it, but no batch"
    with scenarios {
  with_store(["favorites", "updates"], () => {
    append_to("tv/000001.segment", "more")
    expect run_command("add tv late") == CommandResult {
      stdout: "sealed segment 3: 1 show, 0 withdrawals\n",
      stderr: search_warning("tv/000001.segment is damaged"),
    }

    expect run_command("merge tv") == failure(4, "tv/000001.segment is damaged")
  })
}

test "add and segments warn of a segment whose last byte is cut off" with scenarios {
  with_store(["favorites"], () => {
    (listing, intact) = (output_of("segments tv"), bytes_of(segment_path(1)))
    write_file(segment_path(1), intact[..intact.size - 1])

    stderr = search_warning("tv/000001.segment is damaged")
    expect run_command("segments tv") == CommandResult { stdout: listing, stderr }
    expect run_command("add tv late")
      == CommandResult { stdout: "sealed segment 2: 1 show, 0 withdrawals\n", stderr }
  })
}

test "a command that succeeds names each file that would stop a search, once" (seed: u64)
    with scenarios {
  set_time_limit(120s)
  with_store([], () => {
    var rng = random.new(seed)
    for n in 0..[1, 4, 16][rng.below(3)] { _ = add_batch([put("{rng.below(20)}", "Pilot", n)]) }

    (listing, before) = (output_of("segments tv"), listed_segments())
    loses_files = rng.below(3) == 0
    var warnings = Map<Size, Text>()
    for summary in before {
      path = segment_path(summary.number)
      if rng.below(3) == 0 {
        harm = [Harm.cut_short, Harm.lengthened][rng.below(2)]
        write_file(path, harmed(edit rng, bytes_of(path), summary, harm))
        warnings[summary.number] = search_warning("{path} is damaged")
      } else if loses_files and rng.below(3) == 0 {
        remove_file(path)
        warnings[summary.number] = search_warning("{path}: no such file or folder")
      }
    }

    expect run_command("segments tv")
      == CommandResult { stdout: listing, stderr: warnings.values().join("") }
    expect (run_command(list_shows).exit_code == 0) == warnings.is_empty()

    lost = warnings.keys().map(segment_path).filter(path => read_file_bytes(path) is none)
    added = run_command("add tv late")
    if lost.first() is some(path) {
      expect added == failure(3, "{path}: no such file or folder")
      return
    }

    // A segment that's all replaced may have been merged away, and then it stops nothing.
    left = listed_segments().filter(summary => warnings.has(summary.number))
    expect added.exit_code == 0 and added.stderr.lines().size == left.size
    for summary in left { expect added.stderr.count(summary.file_name()) == 1 }
  })
}

// Makes a store of shows with these scores, and withdraws the first of them.
fn make_lookalike(store: Str, scores: [Int]) {
  _ = output_of("create {store}")
  lines = List.filled_by(scores.size, n => batch_line(put("{n}", "Show {n}", scores[n])))
  _ = output_of("add {store}", input: lines.join("\n"))
  _ = output_of("add {store}", input: batch_line(:withdraw("0")))
}

test "a segment from another store is damage, even with the same number and size" with scenarios {
  with_store([], () => {
    make_lookalike("ours", [30, 20])
    make_lookalike("theirs", [10, 20])
    write_file("ours/000001.segment", bytes_of("theirs/000001.segment"))
    expect run_command("suggest ours s") == failure(4, "ours/000001.segment is damaged")
  })
}

test "a segment from a store that was given the same batches can stand in" with scenarios {
  with_store([], () => {
    for store in ["ours", "theirs"] { make_lookalike(store, [30, 20]) }
    write_file("ours/000001.segment", bytes_of("theirs/000001.segment"))
    expect output_of("suggest ours s") == "20\t1\tShow 1\n"
  })
}

// A copy that's made in place, and is interrupted or read meanwhile, is part one file and part the
// other.
test "no mix of two stores' files gives a wrong suggestion" (seed: u64) with scenarios {
  set_time_limit(120s)
  with_store([], () => {
    var rng = random.new(seed), scores = List.filled_by(2 + rng.below(2), _ => rng.below(60))
    make_lookalike("ours", scores)
    scores[0] = (scores[0] + 1 + rng.below(59)) % 60
    make_lookalike("theirs", scores)

    search = ["suggest ours s", "suggest ours ''", "suggest ours s --words"][rng.below(3)]
    right = CommandResult { stdout: output_of(search) }
    for name in ["manifest", "000001.segment", "000002.segment"] {
      (ours, theirs) = (bytes_of("ours/{name}"), bytes_of("theirs/{name}"))
      for _ in 0..8 {
        cut = rng.below(ours.size)
        write_file("ours/{name}", concat([ours[..cut], theirs[min(cut, theirs.size)..]]))
        result = run_command(search)
        expect result == right or (result.exit_code == 4 and result.stdout == "")
      }

      write_file("ours/{name}", ours)
    }
  })
}
