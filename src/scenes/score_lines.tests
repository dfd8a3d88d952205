// A score line changes a show's score and nothing else (rule 10 of NOTES.md), even beside damage, a
// crash or another command.
import server/scenarios { check_all_or_nothing, check_concurrent, run_command, write_file }
import ../blocks
import ../helpers { put }
import ./earlier_stores { with_earlier_store }
import ./harness {
  add_batch, batch_line, batch_text, bytes_of, damage_record, failure, files_of_store, list_shows,
  listed_segments, output_of, score_line, segment_path, waste_by_segment, with_each_byte_flipped,
  with_full_store, with_store, word_search,
}

const new_scores = """
  \{"id":"st","score":1}
  \{"id":"su","score":2}
  \{"id":"mh","score":3}
  """

test "a score line changes a show's score, and leaves its names" with scenarios {
  with_store([], () => {
    expect add_batch([
      put("st", "Stranger Things", 95),
      put("su", "Succession", 90),
      put("tng", "Star Trek: The Next Generation", 80, ["STNG"]),
      put("mh", "Money Heist", 75, ["La casa de papel", "The Paper House"]),
      put("se", "Severance", 70),
    ]) == "sealed segment 1: 5 shows, 0 withdrawals\n"

    figures = """
      \{"id":"st","score":70}
      \{"score":99,"id":"tng"}
      \{"id":"tl","score":100}
      \{"id":"mh","score":75}
      """
    expect output_of("add tv", input: figures) == "sealed segment 2: 3 shows, 0 withdrawals\n"
    expect output_of("suggest tv s").lines() == [
      "99\ttng\tStar Trek: The Next Generation",
      "90\tsu\tSuccession",
      "70\tse\tSeverance",
      "70\tst\tStranger Things",
    ]
    expect output_of("suggest tv la") == "75\tmh\tMoney Heist\n"
    expect waste_by_segment() == "1:3 2:0"

    mixed = """
      \{"id":"su","title":"Succession (2018)","alternates":["The Roys"],"score":1}
      \{"id":"su","score":60}
      \{"id":"mh","score":5}
      \{"id":"mh","score":-3}
      \{"id":"tl","score":88}
      \{"id":"tl","title":"Ted Lasso","score":50}
      \{"end":true}
      """
    expect output_of("add tv --whole", input: mixed) == "sealed segment 3: 3 shows, 0 withdrawals\n"

    bad = score_line("tl", 1) + "\n" + `{"id":"tng","score":7,"alternates":[]}` + "\n"
    expect run_command("add tv", input: bad) == failure(1, "line 2: a show needs a title")

    expect output_of("merge tv -n 16") == "merged 1, 2, 3 into segment 4: 6 shows, 0 withdrawals\n"
    expect output_of(word_search).lines() == [
      "99\ttng\tStar Trek: The Next Generation",
      "70\tst\tStranger Things",
      "60\tsu\tSuccession (2018)",
      "50\ttl\tTed Lasso",
      "-3\tmh\tMoney Heist",
    ]
  })
}

test "score lines for unknown and withdrawn shows make an empty batch" with scenarios {
  with_store(["favorites", "updates"], () => {
    listing = bytes_of("tv/manifest")
    sealed = output_of("add tv", input: "")
    files = files_of_store()

    write_file("tv/manifest", listing)
    expect output_of("add tv", input: "{score_line("su", 1)}\n{score_line("x", 1)}\n") == sealed
    expect files_of_store() == files
  })
}

test "score lines that meet damage to the names or the ids store nothing" with scenarios {
  set_time_limit(120s)
  with_store(["favorites"], () => {
    listing = bytes_of("tv/manifest")
    trees_start = listed_segments()[0].names_root
    _ = output_of("add tv", input: new_scores)
    right = bytes_of(segment_path(2))
    write_file("tv/manifest", listing)
    with_each_byte_flipped(segment_path(1), at => {
      result = run_command("add tv", input: new_scores)
      if at < trees_start {
        expect result == failure(4, "tv/000001.segment is damaged")
        expect bytes_of("tv/manifest") == listing
      } else {
        expect result.exit_code == 0 and bytes_of(segment_path(2)) == right
      }
    })
  })
}

test "damage to names that no score line needs doesn't stop a batch" with scenarios {
  with_store(["favorites", "updates"], () => {
    damage_record(1)
    lines = [
      new_scores,
      batch_line(put("mh", "Money Heist", 4)),
      batch_line(put("tng", "Star Trek", 5)),
      score_line("tng", 6),
    ]

    expect output_of("add tv", input: lines.join("\n"))
      == "sealed segment 3: 3 shows, 0 withdrawals\n"
  })
}

test "a full store only makes room once the names have been read" with scenarios {
  with_full_store(() => {
    damage_record(1)
    before = files_of_store()
    expect run_command("add tv", input: new_scores) == failure(4, "tv/000001.segment is damaged")
    expect files_of_store() == before
  })
}

test "a score line doesn't take another show's record, even with a right checksum" with scenarios {
  with_earlier_store(:without_fingerprints, () => {
    intact = bytes_of(segment_path(1))
    end = listed_segments()[0].shows_end
    var writer = blocks.Writer(1)
    _ = writer.add_with(
      (edit out) => out.extend(intact[blocks.header_size..end].replace("su", "mh"))
    )
    write_file(segment_path(1), concat([writer.finish(), intact[end..]]))
    expect run_command("add tv", input: new_scores) == failure(4, "tv/000001.segment is damaged")
  })
}

test "whatever fails, score lines are stored together or not at all" with scenarios {
  set_time_limit(120s)
  with_store(["favorites", "late"], () => {
    write_file("scores", new_scores)
    check_all_or_nothing("add tv scores", reads: [list_shows, word_search])
  })
}

test "score lines don't undo a new title or a withdrawal that comes at the same time"
    with scenarios {
  set_time_limit(120s)
  other = each("add tv edits", "merge tv", word_search)
  with_store(["favorites", "late"], () => {
    write_file("scores", new_scores)
    write_file("edits", batch_text([put("st", "Tales", 50), :withdraw("su")]))
    check_concurrent("add tv scores", other, reads: [list_shows])
  })
}
