// The formats that stores have had, oldest first, and what this build may do with each.
//
//   Format           How it shows                            Searched  What `add` and `merge` do
//   Legacy           `Manifest.is_legacy`                    No        Convert the store first
//   No fingerprints  `Summary.fingerprint` is 0              No        Use it if its size is right
//   No words         `Summary.word_tree` is none             No        Use it
//   Other keys       `Summary.key_version` is another's      No        Use it
//   Current          `Summary.key_version` is this build's   Yes       Use it
//
// The first three all have 0 as their version of keys. So that version is all that a search has to
// look at, and a segment that passes has both of its trees.
//
// Only the legacy format has another layout (see legacy/segment.stet), and a store is either all in
// it or not at all. One store can mix the rest. A batch, a merge and a conversion all write the
// current format, so `Summary.is_converted` only decides the name of a segment's file.
import ./manifest { Manifest }
import ./segment { Summary }
import ./shows { key_version }

pub fn needs_conversion(listing: Manifest) -> Bool { listing.is_legacy }

pub fn can_be_searched(summary: Summary) -> Bool { summary.key_version == key_version }

// Where there's no fingerprint, only a file's size shows that it isn't another store's. An empty
// segment's fingerprint is 0 in every format.
pub fn needs_right_size(summary: Summary) -> Bool { summary.fingerprint == 0 }
