// `add` merges half of a full store, and passes over segments that it can't use (rules 4 to 6 of
// NOTES.md).
import io
import random
import server/scenarios {
  CommandResult, check_all_or_nothing, check_concurrent, main_host, read_file_bytes, run_command,
  write_file,
}
import ../blocks
import ../helpers { put }
import ../model { Model }
import ../store
import ../waste
import ./harness {
  Harm, add_batch, batch_line, batch_text, bytes_of, damage_record, failure, files_of_store,
  fill_with_pilots, harmed, list_shows, listed_segments, output_of, printed, restore_store,
  score_line, search_warning, segment_path, waste_by_segment, with_each_byte_flipped,
  with_each_call_failing, with_full_store, with_store,
}

test "a full store makes room by merging, wasteful segments first" with scenarios {
  with_full_store(() => {
    before = output_of(list_shows)
    expect output_of("add tv", input: `{"id":"nobody","withdraw":true}`).lines() == [
      "merged 1, 3, 4, 5, 6, 7, 8, 9 into segment 17: 9 shows, 0 withdrawals",
      "sealed segment 18: 0 shows, 1 withdrawal",
    ]
    expect output_of("segments tv").lines().size == 10
    expect output_of(list_shows) == before
  })
}

test "a full store takes a withdrawal, though its most wasteful segment is damaged" with scenarios {
  set_time_limit(120s)
  with_store([], () => {
    catalog = List.filled_by(20_000, n => put("s{n + 1}", "Show {n + 1}", n + 1))
    _ = add_batch(catalog)
    _ = add_batch([:withdraw("s20000")])
    for n in 3..=16 { _ = add_batch([put("n{n}", "News {n}", n)]) }

    _ = output_of("suggest tv show")
    damaged = bytes_of("tv/000001.segment").replace("Show 5000", "Xhow 5000")
    write_file("tv/000001.segment", damaged)

    expect run_command("add tv", input: batch_line(:withdraw("s19999"))) == CommandResult {
      stdout: "merged 2, 3, 4, 5, 6, 7, 8, 9 into segment 17: 7 shows, 1 withdrawal\n"
        + "sealed segment 18: 0 shows, 1 withdrawal\n",
      stderr: "titles: tv/000001.segment is damaged, so it wasn't merged\n",
    }

    expect bytes_of("tv/000001.segment") == damaged and waste_by_segment().starts_with("1:1 10:0")
    expect output_of("suggest tv show -n 1") == "19998\ts19998\tShow 19998\n"
    expect run_command("merge tv") == failure(4, "tv/000001.segment is damaged")
    expect add_batch(catalog) == "sealed segment 19: 20,000 shows, 0 withdrawals\n"
  })
}

test "two sound segments are enough to make room, and one isn't" with scenarios {
  with_full_store(() => {
    intact = bytes_of(segment_path(15))
    for number in 1..=15 { damage_record(number) }
    expect run_command("add tv late").exit_code == 4

    write_file(segment_path(15), intact)
    expect run_command("add tv late").stdout.lines() == [
      "merged 15, 16 into segment 17: 2 shows, 0 withdrawals",
      "sealed segment 18: 1 show, 0 withdrawals",
    ]
  })
}

fn passed_over_warning(number: Size) -> Text {
  "titles: {segment_path(number)} is damaged, so it wasn't merged"
}

test "whichever segments are damaged, the rest make room, and no show is lost or brought back" (
  seed: u64,
) with scenarios {
  set_time_limit(120s)
  with_store([], () => {
    var rng = random.new(seed), expected = Model()
    for n in 1..=16 {
      // No later batch replaces this show, so a merge has to read each segment that it's given.
      changes = model.random_batch(edit rng) + [put("own{n}", "Pilot {n}", n)]
      _ = add_batch(changes)
      expected.apply(changes)
    }

    _ = output_of("suggest tv a -n {1 + rng.below(20)}")
    (before, listing) = (listed_segments(), bytes_of("tv/manifest"))
    var waste_left = waste_by_segment()
    wasted = main_host().run_function(() => waste.read(store.open("tv")))
    in_order = before.sorted_by(summary => (-wasted.of_segment(summary.number), summary.size))

    var victims = copy before, intact = Map<Size, List<u8>>()
    var damaged = List<Size>(), resized = List<Size>()
    rng.shuffle(edit victims)
    for summary in victims[..[1, 2, 5, 9, 14, 15, 16][rng.below(7)]] {
      path = segment_path(summary.number)
      harm = if rng.below(2) == 0 { Harm.in_records } else { Harm.all[rng.below(Harm.all.size)] }
      intact[summary.number] = bytes_of(path)
      write_file(path, harmed(edit rng, bytes_of(path), summary, harm))
      if harm != :in_tree { damaged.push(summary.number) }
      if harm is :cut_short | :lengthened { resized.push(summary.number) }
    }

    changes = model.random_batch(edit rng)
    result = run_command("add tv", input: batch_text(changes))
    warnings = result.stderr.lines().map(line => copy line)
    if model.make_room(in_order.map(summary => summary.number), damaged) is some(room) {
      numbers = room.merged.sorted().map(number => "{number}").join(", ")
      expect result.exit_code == 0
        and result.stdout.starts_with("merged {numbers} into segment 17:")

      resized.retain(number => not room.passed_over.has(number))
      of_size = resized.map(number => search_warning("{segment_path(number)} is damaged")).join("")
      expect warnings.sorted()
        == (
          room.passed_over.map(passed_over_warning) + of_size.lines().map(line => copy line)
        ).sorted()

      left = waste_left.words().filter(word => room.merged.all(n => not word.starts_with("{n}:")))
      waste_left = left.join(" ") + " 17:0 18:0"
      intact.retain((number, _) => not room.merged.has(number))
      expected.apply(changes)
    } else {
      expect result.exit_code == 4 and result.stdout == ""
      expect warnings.size == 16
        and damaged.count(number => warnings.has(passed_over_warning(number))) == 15
      expect warnings[15] == "titles: too many segments are damaged to make room for the batch"
      expect bytes_of("tv/manifest") == listing and read_file_bytes(segment_path(17)) is none
    }

    // With the files mended, a search can tell all that the store holds.
    for number, contents in intact {
      expect bytes_of(segment_path(number)) != contents
      write_file(segment_path(number), contents)
    }

    expect waste_by_segment() == waste_left
    expect output_of("suggest tv '' -n 200") == printed(expected.suggest("", 200))
    expect output_of("suggest tv 1 --words -n 200")
      == printed(expected.suggest("1", 200, by_words: true))
  })
}

test "add passes over a segment at just the failures that are reads of its records" with scenarios {
  set_time_limit(300s)
  with_store([], () => {
    // These records take two reads.
    _ = add_batch(List.filled_by(32, n => put("s{n}", "Show" + "!".repeat(9000), n)))
    for n in 2..=16 { _ = add_batch([put("s{33 - n}", "Pilot", n)]) }
    _ = output_of("suggest tv s -n 1")

    var warnings = ""
    with_each_call_failing(
      "add tv",
      "{batch_line(:withdraw("s16"))}\n{score_line("s15", 99)}",
      result => {
        if result.exit_code != 0 {
          expect result.exit_code == 3 and not result.stderr.contains("merged")
        } else if result.stderr.contains("merged") {
          warnings.add(result.stderr)
          expect output_of("suggest tv s -n 2").replace("!", "") == "99\ts15\tShow\n14\ts14\tShow\n"
        }
      },
    )

    unread =
      [1, 1, 2, 3, 4, 5, 6, 7, 8].map(n => io.Error { path: segment_path(n), reason: :other })
    expect warnings == unread.map(e => "titles: {e.unquoted()}, so it wasn't merged\n").join("")
  })
}

test "only damage to a segment's ids makes a full store refuse a batch" with scenarios {
  set_time_limit(120s)
  with_full_store(() => {
    before = output_of(list_shows)
    segments = listed_segments()
    files = files_of_store()
    withdrawal = batch_line(:withdraw("mh"))
    _ = output_of("add tv", input: withdrawal)
    after = output_of(list_shows)
    restore_store(files)

    // The first of these is due to be merged, and the second isn't.
    summary = segments[each(0, 1)]
    file = segment_path(summary.number)
    intact = bytes_of(file)

    // Between the records and the ids is a block with two offsets.
    ids_start = summary.shows_end + blocks.header_size + 16
    with_each_byte_flipped(file, at => {
      result = run_command("add tv", input: withdrawal)
      write_file(file, intact)
      if result.exit_code == 0 {
        expect output_of(list_shows) == after
      } else {
        expect ids_start <= at < summary.names_root and result == failure(4, "{file} is damaged")
        expect output_of(list_shows) == before
      }
    })
  })
}

test "a merge that can't look up an id in a damaged segment refuses the batch" with scenarios {
  with_store(["favorites"], () => {
    _ = add_batch([:withdraw("su")])
    fill_with_pilots()
    _ = output_of("suggest tv s")
    listing = bytes_of("tv/manifest")

    // This is in a record, and also in the index that says whether the withdrawal is still needed.
    write_file("tv/000001.segment", bytes_of("tv/000001.segment").replace("mh", "hm"))
    expect run_command("add tv late") == CommandResult {
      exit_code: 4,
      stderr: "{passed_over_warning(1)}\ntitles: tv/000001.segment is damaged\n",
    }

    expect bytes_of("tv/manifest") == listing
  })
}

// A segment whose read fails is passed over, so faults can change which of these a full store
// keeps.
fn first_16_segments() -> List<Text> { List.filled_by(16, at => segment_path(at + 1)) }

test "whatever fails while room is made, a batch is stored whole or not at all" with scenarios {
  set_time_limit(120s)
  with_full_store(() => {
    check_all_or_nothing("add tv late", reads: [list_shows], ignored_files: first_16_segments())
  })
}

// Just 8 segments are left sound, so the same ones are merged whatever waste a search has added.
fn with_damaged_full_store(scene: fn()) {
  with_full_store(() => {
    for number in 9..=16 { damage_record(number) }
    scene()
  })
}

test "whatever fails while a segment is passed over, a batch is stored whole or not at all"
    with scenarios {
  set_time_limit(120s)
  with_damaged_full_store(() => {
    check_all_or_nothing(
      "add tv late",
      reads: ["suggest tv s", "suggest tv 'pilot 4'"],
      ignored_files: first_16_segments(),
    )
  })
}

test "other commands can run while a segment is passed over" with scenarios {
  set_time_limit(120s)
  other = each("add tv favorites", "suggest tv 'pilot 4'")
  with_damaged_full_store(() => check_concurrent("add tv late", other, reads: ["suggest tv s"]))
}
