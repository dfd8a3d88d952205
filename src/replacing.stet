// Works out which changes in the older segments a new batch replaces.
import ./changes { Settled }
import ./replaced
import ./segment { Segment }

// A segment as a writer sees it. Of all the changes to one id in a store's segments, each is marked
// as replaced if a newer one has ever been added.
pub type Listed { pub segment: Segment, pub replaced: replaced.Ranks }

// This many ids are looked up at a time, which keeps them in the processor's cache.
const lot_size = 1024

// Marks the newest change to each of the batch's ids. Any older ones are marked already.
pub fn mark_replaced(edit older: [Listed], batch: Settled) {
  var indexes =
    older.map(listed => if listed.replaced.is_full() { none } else { some(listed.segment.ids()) })
  if indexes.all(index => index is none) { return }

  var ids = List<[u8]>()
  for start in 0..batch.size() by lot_size {
    ids.clear()
    for at in start..min(start + lot_size, batch.size()) { ids.push(batch.id(at).id) }
    for at in reverse 0..older.size {
      edit index = indexes[at] else continue
      edit listed = older[at]
      var is_found = [false; lot_size], found_any = false
      listed.segment.find_ids(edit index, ids, (found, rank) => {
        listed.replaced.add(rank)
        (is_found[found], found_any) = (true, true)
      })

      if found_any { remove_found(edit ids, is_found) }
    }
  }
}

fn remove_found(edit ids: List<[u8]>, is_found: [Bool]) {
  var kept = 0
  for at in 0..ids.size {
    ids[kept] = ids[at]
    kept += Int(not is_found[at])
  }

  ids.truncate(kept)
}
