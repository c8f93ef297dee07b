# Notes

## Rules that must always hold
1. I get back exactly the bytes that I stored, from a repair, a decode or a read of any range. Any `k` first halves with any `k` second halves are enough for that, so I can lose as many shards as there are parities, just as with Reed-Solomon. Naming shards that only come whole doesn't change this.
2. If I give the shard size, a shard or half of any other size costs only itself, and never affects the bytes that I get back.
3. Piggybacks cost me no storage: there are as many shards as with Reed-Solomon, and a parity is no larger than a data shard.
4. Neither a repair nor a read fetches more than ordinary decoding would, whichever halves are refused, and whichever shards only come whole. That's `k` whole shards for a repair, and for a read `2k` bytes at each position where a byte is wanted.
5. A shard that I said was lost or unavailable is never asked for either half.
6. A plan never lists just one half of a shard that only comes whole.
7. The savings that I'm told are the bytes that I really didn't fetch.
8. Shards that I stored with one version can be repaired by the next, so the field, the coefficients and the choice of groups never change.
9. My program doesn't crash on whatever a failing drive leaves of a shard, on any shard size that I give to a call, or on any offset, length or shard number that I give to a read.

## Other rules
- The groups are chosen for the least total traffic if every shard, parities included, is equally likely to fail by itself.
- When piggybacks save nothing, the `k` shards that a plan reads whole are the lowest-numbered available ones.
- A shard may be named twice, or in more than one of `lost`, `unavailable` and `whole_only`. One that's lost twice is returned twice.
- `plan` looks for an unknown shard among the lost, then the unavailable, and then those that only come whole, even if nothing is lost or too few are left.
- A plan for no shards fetches nothing, and a repair of none calls `fetch` once, with an empty list.
- When a repair has to go back to helpers that have refused, it only asks them for what all the others lack, even if that means fetching more in total.
- The count in `too_few_shards` is of whole shards, so it leaves out one that's known to lack a half.
- `unequal_halves` names the same shard twice only if the repair read no other. Sizes that differ fail a decode or a rebuild with `wrong_size`.
- `decode_halves` needs all the data shards to be determined, however few bytes are wanted.
- A call that fails leaves the caller's output buffers as they were.
- A shard size that's negative or over 128 TiB fails with `bad_shard_size`, even if it's odd too.
- After the shard size, `read` checks the unavailable shards, and then the range, even if that's empty.
- A read's request lists its pieces by shard, and then by offset.
- A repair or a read fails with `wrong_count` if `fetch` gives more or fewer answers than it was asked for.
- A read lists a half as refused if any piece of it was, even if another piece of it arrived and was used.
