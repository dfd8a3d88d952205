// The counts of waste add up what searches discard, and never stop a command ("Waste" in NOTES.md).
import file_details
import io
import server/scenarios {
  check_concurrent, main_host, read_file, remove_file, run_command, start_command, write_file,
}
import ./harness {
  list_shows, output_of, pause_at_each_file_operation, waste_by_segment, with_full_store,
  with_store,
}

test "each search adds what it discarded to a segment's waste" with scenarios {
  with_store(["favorites", "updates"], () => {
    _ = output_of("suggest tv money")
    expect read_file("tv/waste") is none

    _ = output_of("suggest tv s")
    expect waste_by_segment() == "1:2 2:0"
    _ = output_of("add tv late")
    _ = output_of("suggest tv str")
    expect waste_by_segment() == "1:3 2:1 3:0"
  })
}

test "counts of waste can be saved over longer ones, or in an empty file" with scenarios {
  with_store(["favorites", "updates", "late", "late"], () => {
    write_file("tv/waste", "")
    _ = output_of("suggest tv s")
    _ = output_of("merge tv -n 4")
    _ = output_of("add tv late")
    _ = output_of("suggest tv s")
    expect waste_by_segment() == "5:1 6:0"
  })
}

// The first is paused for less time than the other will wait for its lock.
test "searches at the same time lose none of each other's waste" with scenarios {
  with_store(["favorites", "updates"], () => {
    (all, one) = (output_of("suggest tv s"), output_of("suggest tv str"))
    pause_at_each_file_operation(
      "suggest tv s",
      800ms,
      prepare: () => remove_file("tv/waste"),
      meanwhile: () => output_of("suggest tv str"),
      check: (first, second) => {
        expect first == all and second == one and waste_by_segment() == "1:3 2:0"
      },
    )
  })
}

test "the counts of waste are never seen half written" with scenarios {
  with_store(["favorites", "updates"], () => check_concurrent("suggest tv s", "segments tv"))
}

test "damaged counts of waste start again, and don't stop a search" with scenarios {
  with_store(["favorites", "updates"], () => {
    write_file("tv/waste", "torn")
    result = run_command("suggest tv str")
    expect result.exit_code == 0 and result.stdout == "40\tst\tStranger Things\n"
    expect result.stderr.contains("start again from zero")
    expect waste_by_segment() == "1:1 2:0"
  })
}

test "a search works on a full disk, and says that it couldn't record its waste" with scenarios {
  with_store(["favorites", "updates"], () => {
    main_host().edit_disk(disk => disk.free_bytes = 0)
    result = run_command("suggest tv str")
    expect result.exit_code == 0 and result.stdout == "40\tst\tStranger Things\n"
    expect result.stderr.starts_with("titles: couldn't record wasted effort")
  })
}

test "a read-only store is searched, with a warning" with scenarios {
  with_store(["favorites", "updates"], () => {
    main_host().run_function(() => file_details.chmod("tv", 0o555))
    result = run_command("suggest tv str")
    expect result.exit_code == 0 and result.stdout == "40\tst\tStranger Things\n"
    expect result.stderr.starts_with("titles: couldn't record wasted effort")
  })
}

test "a full store takes a batch, though its counts of waste can't be read" with scenarios {
  with_full_store(() => {
    _ = output_of("suggest tv s")
    main_host().edit_disk(disk => disk.denied = ["tv/waste"])
    expect run_command("add tv late").exit_code == 0
    expect run_command("suggest tv str").stdout == "99\tst\tStranger Things\n"
  })
}

type Obstacle = denied | folder | pipe | link | lock | shared_lock

// Keeps commands from the file of waste, until the result is dropped.
fn obstruct_waste(obstacle: Obstacle) -> io.Lock? {
  main_host().run_function(() => {
    match obstacle {
      :denied => {
        io.save("tv/waste", "")
        file_details.chmod("tv/waste", 0)
      }
      :folder => io.make_folders("tv/waste")
      :pipe => file_details.make_pipe("tv/waste", 0o600)
      :link => file_details.make_symlink("manifest", "tv/waste")
      :lock | :shared_lock => return io.lock("tv/waste", shared: obstacle is :shared_lock)
    }

    none
  })
}

test "whatever keeps a command from the counts of waste, it does as if there were none"
    with scenarios {
  set_time_limit(120s)
  command = each("suggest tv s", "segments tv", "merge tv")
  obstacle = each(Obstacle.all)
  with_store(["favorites", "updates", "late"], () => {
    _ = output_of("create twin")
    for name in ["favorites", "updates", "late"] { _ = output_of("add twin {name}") }

    _lock = obstruct_waste(obstacle)
    process = start_command(command)
    expect process.wait_for_exit(5s) == 0
    expect process.stdout() == output_of(command.replace("tv", "twin"))

    // A shared lock only keeps out a search, which writes.
    is_kept_out = obstacle != :shared_lock or command.starts_with("suggest")
    expect process.stderr().contains("wasted effort") == is_kept_out
    expect run_command(list_shows).stdout == output_of(list_shows.replace("tv", "twin"))
  })
}
