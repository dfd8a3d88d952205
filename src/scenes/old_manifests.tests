// A manifest that's behind its folder is refused, and a sound one never is (rules 7 and 8 of
// NOTES.md). A kill and then a power cut are tried in ../store.tests.
import random
import server/scenarios { run_command, write_file }
import ../helpers { put }
import ./earlier_stores { EarlierStore, write_earlier_store }
import ./harness {
  add_batch, bytes_of, failure, files_of_store, list_shows, output_of, pause_at_each_file_operation,
  with_store, word_search,
}

// Checks that each command names the manifest as damaged, and leaves every file as it was.
fn check_manifest_is_refused() {
  before = files_of_store()
  for command in ["suggest tv a", word_search, "add tv late", "merge tv", "segments tv"] {
    expect run_command(command) == failure(4, "tv/manifest is damaged")
    expect files_of_store() == before
  }
}

test "an old manifest, or an empty store's, brings back no show and loses none" with scenarios {
  with_store([], () => {
    _ = output_of("create empty")
    _ = add_batch([put("ar", "Arcane", 40)])
    outdated = bytes_of(each("tv/manifest", "empty/manifest"))
    _ = add_batch([:withdraw("ar")])
    _ = add_batch([put("an", "Andor", 30)])
    current = bytes_of("tv/manifest")

    write_file("tv/manifest", outdated)
    check_manifest_is_refused()
    write_file("tv/manifest", current)
    expect output_of("suggest tv a") == "30\tan\tAndor\n"
  })
}

test "every manifest that's two or more segments behind its folder is refused" (seed: u64)
    with scenarios {
  set_time_limit(120s)
  with_store([], () => {
    var rng = random.new(seed), manifests = List<List<u8>>()
    manifests.push(bytes_of("tv/manifest"))
    match EarlierStore.all.get(rng.below(EarlierStore.all.size + 2)) {
      some(earlier) => write_earlier_store(earlier)
      none => _ = output_of("add tv favorites")
    }

    // Each of these makes one segment.
    for _ in 0..=rng.below(4) {
      manifests.push(bytes_of("tv/manifest"))
      _ = output_of(["add tv updates", "add tv late", "merge tv", "merge tv -n 16"][rng.below(4)])
    }

    for outdated in manifests[..manifests.size - 1] {
      write_file("tv/manifest", outdated)
      check_manifest_is_refused()
    }
  })
}

test "only a segment's file that's two past the newest makes the manifest damaged" with scenarios {
  with_store(["favorites"], () => {
    for name in ["000002.segment", "9.segment", "000009.segment.bak", "000009"] {
      write_file("tv/{name}", "left over")
    }

    for command in [list_shows, "segments tv", "add tv late"] { _ = output_of(command) }
    write_file("tv/{each("000004.segment", "000004.converted", "{Int.max_value()}.segment")}", "")
    check_manifest_is_refused()
  })
}

test "a reader finds no damage, however many changes are made while it's paused" with scenarios {
  set_time_limit(120s)
  command = each("suggest tv money", "segments tv")
  with_store(["favorites", "updates"], () => {
    var before = output_of(command)
    pause_at_each_file_operation(
      command,
      1m,
      prepare: () => {},
      meanwhile: () => {
        for change in ["add tv late", "merge tv -n 16", "add tv updates"] { _ = output_of(change) }
      },
      check: (seen, _) => {
        after = output_of(command)
        expect seen == before or seen == after
        before = after
      },
    )
  })
}
