# Notes

## Open questions
- **May a shard's size be odd?** The spec speaks of halves, so here a shard is two equal halves and its size is even. `encode` pads the data to fit, which makes a shard one byte longer than the least possible when that would be odd. Data whose size is a multiple of twice the number of data shards gets no padding.
- **Which Reed-Solomon code is underneath?** The spec doesn't name one. It's a systematic Cauchy code over GF(2^8), so a stripe has at most 256 shards, and other libraries can't be expected to read its parities.

## Rules that must always hold
1. A repair gives me back exactly the bytes that I lost.
2. I can lose any shards, up to as many as there are parities, and still read my data, just as with Reed-Solomon.
3. Piggybacks cost me no storage: there are as many shards as with Reed-Solomon, and a parity is no larger than a data shard.
4. A repair never fetches more than ordinary decoding would, even if a helper goes down in the middle of it.
5. A plan never asks for a shard that I said was lost or unavailable.
6. The savings that I'm told are the bytes that I really didn't fetch.
7. Shards that I stored with one version can be repaired by the next, so the field, the coefficients and the choice of groups never change.
8. Whatever a failing drive leaves of a shard, reading it doesn't crash my program.

## Other rules
- The groups are chosen for the least total traffic if every shard, parities included, is equally likely to fail by itself.
- When piggybacks save nothing, a plan reads the `k` lowest-numbered available shards whole.
- Ordinary repair counts as `k` whole shards, however many shards are lost. A plan for no shards fetches nothing and saves nothing.
- A shard may be named twice, or as both lost and unavailable. One that's lost twice is returned twice.
- A half that `fetch` couldn't get doesn't count as fetched. A half that arrived is still used, and counts, even if its helper failed later or refused its other half in the same request.
- Halves of different sizes make the repair fail, since nothing says which size is the right one. So does a shard of an odd size that's given to `within`. Neither is treated as a helper that's down.
- A call that fails leaves the caller's output buffers as they were.
- Reports of savings take shards of up to 128 TiB.
