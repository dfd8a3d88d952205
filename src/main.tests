// These tests run the real main on a simulated machine, and so do those in src/scenes. Each file
// there has one subject, and tries it beside damage, crashes and other commands where those matter.
//
//   Rules of NOTES.md    Files
//   1 to 3, and 9        suggestions
//   4 and 5              merges, making_room, wasted_effort
//   6                    batches, concurrency, making_room
//   7 and 8              damage, old_manifests
//   10                   score_lines
//   11                   earlier_builds
import server/scenarios { check_all_or_nothing, read_file, run_command, write_file }
import ./scenes/harness { failure, with_store }

// Runs a scene on a machine that has these files, where `run_command` starts the program.
pub fn with_program(files: [(Str, [u8])], scene: fn()) {
  scenarios.run(main, autostart: false, files: files, scene)
}

test "each kind of failure has its exit code" with scenarios {
  with_store(["favorites"], () => {
    expect run_command("suggest radio s") == failure(1, "there's no store here")
    expect run_command("add radio late") == failure(1, "there's no store here")
    expect run_command("create tv") == failure(1, "a store can only be created in an empty folder")
    expect run_command("suggest tv s -n 0").exit_code == 2
    expect run_command("add tv absent") == failure(3, "absent: no such file or folder")

    write_file("tv/000001.segment", "")
    expect run_command("suggest tv s") == failure(4, "tv/000001.segment is damaged")
    write_file("tv/manifest", "")
    expect run_command("add tv late") == failure(4, "tv/manifest is damaged")
    expect read_file("tv/manifest") == ""
  })
}

test "whatever fails, a store is created or can be created again" with scenarios {
  with_store([], () => check_all_or_nothing("create radio", reads: ["suggest radio s"]))
}
