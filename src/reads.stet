// How the proofs deal with files, which they can't see.
//
// A proof takes any account of what the files hold: a `Catalog` for a search, or a `RankTable` for
// a writer. Beside it goes a flag, always named `is_as_read`, which says that the account was sound
// and that every read has agreed with it. Claims about the files hold while the flag is true. No
// code can read the account, so what's proved for each one is true of the one that's right.
//
// A false flag empties those claims. So `Search` and `Layers`, which each keep one, also claim that
// it starts true for a sound store, and stays true while the reads agree. slow/emptied.py checks
// that those claims notice a false flag at each place where it's started, copied or noted.

pub type Flag = ProofOnly<Bool>

// Clears the flag if a read didn't agree. Nothing else changes a flag once it has been started.
pub inline fn note(edit is_as_read: Flag, agrees: ProofOnly<Bool>) {
  is_as_read = proof_only(is_as_read and agrees)
}
