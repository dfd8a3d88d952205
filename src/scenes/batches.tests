// A batch is stored whole or not at all, whether it has a bad line, is cut off or meets a crash
// (rule 6 of NOTES.md).
import random
import server/scenarios { check_all_or_nothing, run_command, write_file }
import ../helpers { put }
import ../model
import ./earlier_stores { with_earlier_store }
import ./harness {
  batch_line, batch_text, failure, files_of_store, late, list_shows, output_of, with_full_store,
  with_store, word_search,
}

const end_line = `{"end":true}`

const no_end_line = "the batch has no end line"

test "a batch with a bad line changes nothing" with scenarios {
  with_store(["favorites"], () => {
    expect run_command("add tv", input: late + "\n\n" + `{"id":"x"}`)
      == failure(1, "line 3: a show needs a title")
    expect output_of("suggest tv str") == "95\tst\tStranger Things\n"
  })
}

test "line numbers and endings are right across the input's chunks" with scenarios {
  with_store([], () => {
    lines = List.filled_by(300, n => batch_line(put("{n}", "Pilot {n}", n)) + ["\n", "\r\n"][n % 2])
    batch = "\u{feff}" + lines.join("")
    expect run_command("add tv", input: batch + `{"id":"x"}`)
      == failure(1, "line 301: a show needs a title")
    expect output_of("add tv", input: batch) == "sealed segment 1: 300 shows, 0 withdrawals\n"
  })
}

test "only blank lines may follow the end line, which isn't a change" with scenarios {
  command = each("add tv", "add tv --whole")
  with_store([], () => {
    for line in [late, end_line, "x"] {
      expect run_command(command, input: "{late}\n{end_line}\n \r\n{line}\n{late}\n")
        == failure(1, "line 4: only blank lines may follow the end line")
    }

    expect output_of(command, input: "\u{feff}{end_line}\r\n\t\n ")
      == "sealed segment 1: 0 shows, 0 withdrawals\n"
  })
}

test "a move to a new id that's cut off is refused, and a whole one is sealed" with scenarios {
  with_store([], () => {
    catalog = batch_text([put("old", "Andor", 50), put("ar", "Arcane", 40)])
    expect output_of("add tv --whole", input: "{catalog}\n{end_line}\n\n")
      == "sealed segment 1: 2 shows, 0 withdrawals\n"

    (drop_arcane, drop_old) = (batch_line(:withdraw("ar")), batch_line(:withdraw("old")))
    for input in ["{drop_old}\n", "{drop_arcane}\n", ""] {
      expect run_command("add tv --whole", input: input) == failure(1, no_end_line)
    }

    moved = batch_line(put("new", "Andor", 30))
    write_file("late.jsonl", "{drop_arcane}\n{end_line}\n\n{moved}\n")
    expect run_command("add tv late.jsonl --whole")
      == failure(1, "line 4: only blank lines may follow the end line")
    expect run_command("add tv --whole", input: "{drop_arcane}\n\{\"end\":false}\n")
      == failure(1, "line 2: an end line has to be just {end_line}")

    expect output_of("add tv", input: "{drop_old}\n{moved}\n\{ \"end\" : true }")
      == "sealed segment 2: 1 show, 1 withdrawal\n"
    expect output_of("suggest tv a") == "40\tar\tArcane\n30\tnew\tAndor\n"
  })
}

// Checks that each part of a batch is refused and leaves every file as it was, until it's whole.
fn check_every_cut(whole: [u8]) {
  before = files_of_store()
  for size in 0..whole.size {
    write_file("cut", whole[..size])
    result = run_command("add tv cut --whole")
    expect result.exit_code == 1 and result.stdout == "" and files_of_store() == before

    // Part of a line is a bad line, which is reported first.
    lines = whole[..size].split('\n').list()
    if lines[lines.size - 1].trim().is_empty() or whole[size] is '\r' | '\n' {
      expect result == failure(1, no_end_line)
    } else {
      expect result.stderr.starts_with("titles: line {lines.size}: ")
    }
  }

  write_file("cut", whole)
  expect output_of("add tv cut --whole").contains("sealed segment")
}

test "with --whole, a batch that's cut off at any byte changes nothing" (seed: u64) with scenarios {
  set_time_limit(120s)
  var rng = random.new(seed), whole = ""
  var changes = model.random_batch(edit rng).first_items(2) + [put("end", end_line, 1)]
  rng.shuffle(edit changes)
  for change in changes {
    whole.add(batch_line(change) + ["\n", "\r\n", "\n \n"][rng.below(3)])
  }

  for token in ["\{", `"end"`, ":", "true", "}"] {
    whole.add(["", " ", "\t"][rng.below(3)] + token)
  }

  with_store(["favorites"], () => check_every_cut(whole))
}

test "a batch that's cut off doesn't merge a full store, or convert a legacy one" with scenarios {
  set_time_limit(120s)
  whole = "{late}\n{end_line}"
  if each(true, false) {
    with_full_store(() => check_every_cut(whole))
  } else {
    with_earlier_store(:legacy, () => check_every_cut(whole))
  }
}

test "whatever fails, a batch is stored whole or not at all" with scenarios {
  with_store(["favorites"], () => {
    check_all_or_nothing("add tv updates", reads: [list_shows, word_search])
  })
}
