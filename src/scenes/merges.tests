// `merge` takes the most wasteful segments first, and changes no suggestion (rules 4 and 5 of
// NOTES.md).
import server/scenarios {
  check_all_or_nothing, read_file, read_file_bytes, run_command, write_file,
}
import ./harness {
  bytes_of, damage_record, failure, list_shows, output_of, waste_by_segment, with_each_call_failing,
  with_store, word_search,
}

test "the most wasteful segments are merged first, even if they're the largest" with scenarios {
  with_store(["favorites", "updates", "late", "late"], () => {
    _ = output_of("suggest tv s")
    _ = output_of("suggest tv su")
    expect waste_by_segment() == "1:3 2:1 3:1 4:0"

    expect output_of("merge tv -n 1") == "merged 1 into segment 5: 2 shows, 0 withdrawals\n"
    expect output_of("merge tv") == "merged 2, 3 into segment 6: 1 show, 0 withdrawals\n"
    _ = output_of(list_shows)
    expect waste_by_segment() == "4:0 5:0 6:0"
    for number in 1..=6 {
      expect (read_file_bytes("tv/00000{number}.segment") is none) == (number <= 3)
    }
  })
}

test "a withdrawal outlives a merge that leaves out its show" with scenarios {
  with_store(["favorites", "updates", "late"], () => {
    expect output_of("merge tv") == "merged 2, 3 into segment 4: 2 shows, 1 withdrawal\n"
    expect output_of("suggest tv su") == ""
    expect output_of("merge tv -n 99") == "merged 1, 4 into segment 5: 4 shows, 0 withdrawals\n"
    expect output_of("suggest tv su") == ""
  })
}

test "an empty store has nothing to merge" with scenarios {
  with_store([], () => { expect output_of("merge tv") == "there's nothing to merge\n" })
}

test "a merge leaves other people's files alone" with scenarios {
  with_store(["favorites", "updates"], () => {
    names = ["1.segment", "000001.segment.bak", "notes"]
    for name in names { write_file("tv/{name}", "mine") }
    _ = output_of("merge tv")
    for name in names { expect read_file("tv/{name}") == "mine" }
  })
}

test "whatever fails, a merge changes no suggestion" with scenarios {
  with_store(["favorites", "updates", "late"], () => {
    check_all_or_nothing("merge tv -n 3", reads: [list_shows, word_search])
  })
}

test "a merge stops at a damaged show, and keeps the segments" with scenarios {
  with_store(["favorites", "updates"], () => {
    intact = bytes_of("tv/000001.segment")
    write_file("tv/000001.segment", intact.replace("Money Heist", "Honey Heist"))
    expect run_command("merge tv") == failure(4, "tv/000001.segment is damaged")
    expect waste_by_segment() == "1:0 2:0"
  })
}

test "merge passes over no segment that it can't read" with scenarios {
  with_store(["favorites", "updates"], () => {
    with_each_call_failing("merge tv", "", result => {
      expect result.exit_code == 3
        or result.stdout.starts_with("merged 1, 2 into segment 3: 4 shows")
    })
  })
}

test "a damaged segment is merged without being read, once all of it is replaced" with scenarios {
  with_store(["favorites"], () => {
    damage_record(1)
    _ = output_of("add tv favorites")
    expect output_of("merge tv") == "merged 1, 2 into segment 3: 4 shows, 0 withdrawals\n"
  })
}
