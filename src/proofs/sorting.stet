// Two keys are in order unless they're in the same run, and each piece splits a run into smaller
// ones.
part of sorting

spec fn is_partly_sorted(keys: [List<u8>], runs: [Run]) -> Bool {
  are_apart(runs, keys.size)
    and (every run in runs {
      every later, key in keys {
        every at in 0..later {
          if run.has(at) and run.has(later) { agree(keys[at], key, run.depth) }
        }
      }
    })
    and every later in 0..keys.size {
      every at in 0..later {
        keys[at] < keys[later] or any run in runs { run.has(at) and run.has(later) }
      }
    }
}

spec fn have_ended(keys: [List<u8>], ties: [Run]) -> Bool {
  every tie in ties {
    every at, key in keys {
      if tie.has(at) { ends_by(key, tie.depth) }
    }
  }
}

// Whether these are the runs of equal ones among the first `count` pieces, which begin at `offset`.
spec fn are_runs_of(pieces: [u64], count: Int, offset: Int, depth: Int, runs: [Run]) -> Bool {
  count <= pieces.size
    and are_apart(runs, offset + count)
    and (every run in runs { offset <= run.start < run.end and run.depth == depth })
    and every later in 0..count {
      every at in 0..later {
        (pieces[at] == pieces[later])
          == any run in runs { run.has(offset + at) and run.has(offset + later) }
      }
    }
}

proof fn run_is_added(
  pieces: [u64],
  start: Int,
  end: Int,
  offset: Int,
  depth: Int,
  earlier: [Run],
  runs: [Run],
) {
  require 0 <= start < end <= pieces.size,
    offset >= 0,
    are_runs_of(pieces, start, offset, depth, earlier)
  require every later in 0..pieces.size {
    every at in 0..later { pieces[at] <= pieces[later] }
  }

  require start == 0 or pieces[start - 1] != pieces[start]
  require every at in start..end { pieces[at] == pieces[start] }
  require if end - start > 1 {
    runs.last() is some(run)
      and runs == earlier + [run]
      and run.start == offset + start
      and run.end == offset + end
      and run.depth == depth
  } else {
    runs == earlier
  }

  claim are_runs_of(pieces, end, offset, depth, runs)
}

// Whether only the keys in this run have moved, and only within it.
spec fn is_rearranged(was: [List<u8>], now: [List<u8>], run: Run) -> Bool {
  now.size == was.size and every at, key in now {
    if run.has(at) {
      any from, other in was { run.has(from) and other == key }
    } else {
      key == was[at]
    }
  }
}

proof fn run_is_refined(
  was: [List<u8>],
  now: [List<u8>],
  others: [Run],
  run: Run,
  position_bits: PositionBits,
  tagged: [u64],
  runs: [Run],
) {
  spec pieces = tagged.map(item => item >> position_bits)

  require is_partly_sorted(was, others + [run]), is_rearranged(was, now, run)
  require tagged.size == run.end - run.start,
    run.end <= now.size,
    Size.of(run.depth + 64 - position_bits) is not none
  require every later in 0..tagged.size {
    every at in 0..later { tagged[at] <= tagged[later] }
  }

  require every at in 0..tagged.size {
    tagged[at] >> position_bits == piece_of(now[run.start + at], run.depth, position_bits)
  }

  require are_runs_of(pieces, pieces.size, run.start, run.depth + 64 - position_bits, runs)

  claim is_partly_sorted(now, others + runs)

  prove every other in others { other.end <= run.start or run.end <= other.start }
  prove every a in run.start..run.end {
    every b in run.start..run.end { agree(was[a], was[b], run.depth) }
  }

  prove every inside in run.start..run.end {
    (every at in 0..run.start { now[at] < now[inside] })
      and every at in run.end..now.size { now[inside] < now[at] }
  }

  prove every later in run.start..run.end {
    every at in run.start..later {
      if any each in runs { each.has(at) and each.has(later) } {
        Size.of(run.depth + 64 - position_bits) is some(depth) and agree(now[at], now[later], depth)
      } else {
        now[at] < now[later]
      }
    }
  } by {
    (first, second) = (at - run.start, later - run.start)
    prove pieces[first] <= pieces[second]
    if Size.of(run.depth + 64 - position_bits) is some(to) {
      pieces_compare(now[at], now[later], run.depth, to, position_bits)
    }
  }
}

proof fn runs_commute(keys: [List<u8>], a: [Run], b: [Run], c: [Run]) {
  require is_partly_sorted(keys, a + b + c)
  claim is_partly_sorted(keys, a + c + b)
}

proof fn ties_are_equal(keys: [List<u8>], ties: [Run]) {
  require is_partly_sorted(keys, ties), have_ended(keys, ties), can_be_padded(keys)
  claim is_sorted_with(keys, ties)

  prove every tie in ties {
    every later in 0..keys.size {
      every at in 0..later {
        if tie.has(at) and tie.has(later) { keys[at] == keys[later] }
      }
    }
  } by {
    ended_keys_are_equal(keys[at], keys[later], tie.depth)
  }
}
