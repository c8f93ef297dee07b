# Notes

## Rules that must always hold
1. A repair gives me back exactly the bytes that I lost.
2. I can lose any shards, up to as many as there are parities, and still read my data, just as with Reed-Solomon.
3. Piggybacks cost me no storage: there are as many shards as with Reed-Solomon, and a parity is no larger than a data shard.
4. A repair never fetches more than ordinary decoding would, whichever halves are refused, and whichever shards only come whole.
5. A shard that I said was lost or unavailable is never asked for either half.
6. The savings that I'm told are the bytes that I really didn't fetch.
7. Shards that I stored with one version can be repaired by the next, so the field, the coefficients and the choice of groups never change.
8. Whatever a failing drive leaves of a shard, reading it doesn't crash my program.
9. If `k` first halves and `k` second halves can be had, I get back exactly my bytes, from a repair, from a decode, or from a read of any range.
10. A read gives me exactly the bytes that I stored in that range.
11. A read never fetches more than ordinary decoding would, which is `2k` bytes at each position where a byte is wanted.
12. No shard size that I give to any call crashes my program, and nor does any offset, length or shard number that I give to a read.
13. A plan never lists just one half of a shard that only comes whole.
14. Naming shards that only come whole never makes a rebuild impossible, and I get back exactly the bytes that I lost.
15. If I give the shard size, a shard or half of any other size never affects the bytes that I get back.
16. If I give it, a wrong size costs only that shard or half. If the rest are as I stored them, and are enough, I get back exactly my bytes.

## Other rules
- The groups are chosen for the least total traffic if every shard, parities included, is equally likely to fail by itself.
- When piggybacks save nothing, a plan reads the `k` lowest-numbered available shards whole. That includes when the other halves of the shards that only come whole would bring it to `2k` halves or more.
- `plan` looks for an unknown shard among the lost, then the unavailable, and then those that only come whole, even if nothing is lost or too few are left.
- A shard that only comes whole may also be lost or unavailable, and then neither half is listed.
- Ordinary repair counts as `k` whole shards, however many shards are lost. A plan for no shards fetches nothing and saves nothing, and a repair of none calls `fetch` once, with an empty list.
- A shard may be named twice, or as both lost and unavailable. One that's lost twice is returned twice.
- A half that `fetch` couldn't get, or that a given shard size rules out, doesn't count as fetched. A half that arrived is still used, and counts, even if its helper failed later or refused its other half in the same request.
- When a repair has to go back to helpers that have refused, it only asks them for what all the others lack, even if that means fetching more in total.
- The count in `too_few_shards` is of whole shards, so it leaves out one that's known to lack a half.
- `unequal_halves` names the same shard twice only if the repair read no other. `decode`, `decode_halves` and `rebuild` name none, and fail with `wrong_size`.
- `decode_halves` needs all the data shards to be determined, however few bytes are wanted, and with no shard size it compares the sizes of halves that it doesn't use too.
- A call that fails leaves the caller's output buffers as they were.
- Every call that's given a shard size checks it first, and takes up to 128 TiB. It fails with `bad_shard_size` for a larger or a negative size, and with `odd_shard_size` for any other odd one.
- `read` checks the shard size, then the unavailable shards, and then the range, even if that's empty.
- A request lists its pieces by shard, and then by offset.
- A read fails with `wrong_count`, as a repair does, if `fetch` gives more or fewer answers than there are pieces.
- A half is listed as refused if any piece of it was, even if another piece of it arrived and was used.
