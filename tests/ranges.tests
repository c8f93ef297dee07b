// The ranges that generated tests draw their shapes and sizes from.

pub type DataCount = Int where 1 <= it <= 30
pub type ParityCount = Int where 1 <= it <= 9

// These are smaller, for tests that ask the slow model what determines what.
pub type ModelDataCount = Int where 1 <= it <= 14
pub type ModelParityCount = Int where 1 <= it <= 6

// With one data shard, a repair reads just one helper, and has no other size to compare.
pub type SeveralData = Int where 2 <= it <= 30

// With one parity, a repair can't spare a helper.
pub type SeveralParities = Int where 2 <= it <= 9

// Piggybacks make every data shard cheaper from 3 + 2 on.
pub type SavingDataCount = Int where 3 <= it <= 40
pub type SavingParityCount = Int where 2 <= it <= 12

// These serve for either count.
pub type UpTo6 = Int where 1 <= it <= 6
pub type UpTo12 = Int where 1 <= it <= 12
pub type UpTo20 = Int where 1 <= it <= 20
pub type UpTo255 = Int where 1 <= it <= 255

// The wrong size for a half of a 6-byte shard.
pub type WrongSize = Int where 0 <= it <= 6 and it != 3
