# Reviews

## 2027-01-08, at 86ac192
**No bug was found.**

### What was tried
- About 290,000 calls of a built program, on 680 random codes of up to 256 shards, against a separate model written from README.md. They covered `encode`, `plan` with and without `whole_only`, `rebuild`, `repair`, `decode`, `decode_halves` and `read`, with repeated and overlapping shard lists, dead servers, bad halves, pieces refused just once, short answers, and halves of 0 to 4,099 bytes. The bytes, reports, failures and requests all kept to README.md, NOTES.md and the tickets.
- The plans for the first and last data shards and parity 0, in all 32,640 shapes. Each costs what README.md says.
- A stripe of 4.4 GB, with a rebuild and a read across offset 2^32. Reads and reports for shards of 128 TiB. The smallest and largest integers as shapes, shard numbers, a read's sizes and offsets, and `decode`'s size.
- Wide codes in which every request meets a refusal. The slowest call took 0.5 s, for 129 requests with 128 + 128.
- An older caller that passes `Code.plan` as a function with no `whole_only`. It still works.

### Gaps for the owner to decide
None of these breaks a rule as it's written, but each could hurt a user. U is the 4 + 2 stripe of the bytes 1 to 80, and V the 10 + 4 stripe of the bytes 1 to 200. Both have shards of 20 bytes. 3b is the second half of shard 3.

1. **A repair can return a wrong shard when its helpers are all cut short alike.** With 1 + 2 and the bytes 1 to 8, lose shard 0 and cut shard 1 to 4 bytes. `repair` returns 1, 2, 3, 4 and reports success, though shard 2 is intact. With every shard of U cut to 16 bytes, it returns 16 bytes that begin 21, 22, 3 in place of 1, 2, 3. NOTES.md names this, and README.md's `fetch` that checks the size avoids it. Should `repair` be told the shard size, as `read` is?
2. **A read with the wrong shard size can return other bytes, with no warning.** In U, `read(18, 20, 4, [], fetch)` gives 23 to 26, where 21 to 24 are stored. It can't know better, but README.md didn't name this condition. It does now.
3. **Damaged or misordered halves give wrong bytes, with no warning.** With one bit flipped in U's 1b, a repair of shard 0 has two wrong bytes. Misordering is easier with `whole_only`, since a server's two halves arrive together but are listed apart. U's `plan([0], whole_only: [5])` lists 1b, 2b, 3b, 4b, 5b, 1a, 5a, and `rebuild` returns 20 bytes of nonsense if it's given them server by server. README.md warns of both.
4. **A repair's report can show a saving when more than `k` shards' worth crossed the network.**
   - In V, lose shard 4, and have `fetch` download 3b and 5b and then refuse them for their checksums, as README.md advises. That moves 210 bytes, and the report says "190 of 200 bytes fetched, 5.0% saved". NOTES.md leaves out a half that `fetch` "couldn't get", but its rule 6 promises the bytes that really weren't fetched.
   - If all of V's servers only send whole shards, `repair` of shard 4 asks 11 of them, which moves 220 bytes, and reports "130 of 200". The ticket left `repair` as it was, so only `plan` is right for such servers.
5. **A plan with `whole_only` can miss a saving that's there.** With 6 + 3, `plan([5], [], [0, 1, 2])` lists 12 halves and saves nothing, but with shard 2 also unavailable it lists 10. With 10 + 4 and up to four shards named, leaving out one helper is cheaper in 678 of 15,302 cases, by up to 2 halves. That's within the ticket's bound.
6. **`decode` fails over a shard that it doesn't need.** Given all of U with parity shard 5 cut to 18 bytes, it fails with "one buffer has 20 bytes, but another has 18" and names no shard, though every data shard is intact. Passing `none` for that shard avoids it.

### What's called proved
The claims on a read's traffic count only the answers that `read` records. A copy that made each request twice, and dropped the first answers, passed `stet prove`, though it fetched double and reported half. The tests caught it. README.md now says that this part is only tested.

## 2027-01-08, at f84aa1d
**No bug was found.** This review looked where the one above didn't. It didn't check what README.md calls proved.

### What was tried
- 7,400 random stripes of up to 256 shards, with halves that end near the edge of a vector or a cache block. Each had its parities held to README.md's formula, `encode_into` and `rebuild_into` with used buffers of the wrong number and size, a rebuild in uneven windows, a failed rebuild that must leave its buffers alone, and a `decode`, a `repair` and a `read`. They were shared among an importer's ordinary, development and release builds, a run under valgrind, which has no AVX-512, and builds for Wasm and JavaScript. A `Code` made as a constant works too.
- Five earlier versions, back to the first one finished (091f59a). Each gives the same shards as today's for all 32,640 shapes, and the same halves, order, report or failure for 20,000 random plans.
- 400 repairs and reads of real files, 40 at a time, with a `fetch` that waits and runs its own tasks, two files missing and two cut short. None gave a wrong byte. One code and one plan also served 2,000 stripes on several cores.
- A read's peak memory, which was 1.3 to 4 times the bytes that it fetched, for ranges of 2 to 1,000 MiB. A million repeats in `lost` took 1.6 s to plan, and in the other two lists 18 ms. An empty file encodes, repairs and decodes.
- Every plan with one shard lost and another unavailable, in README.md's four codes. Leaving out one more helper was never cheaper.
- `stet prove deps` in an importer, which gets none of proofs/found. It passes, in under five minutes.

### More gaps for the owner to decide
None of these breaks a rule as it's written. U and V are as above.

1. **A code with another number of parities returns wrong bytes, with no warning.** The groups depend on that number, so parities 1 to 3 of 10 + 4 and of 10 + 5 differ, though their Reed-Solomon weights are the same. Repairing V with `Code(10, 2)`, `Code(10, 3)` or `Code(10, 5)` succeeds, and is wrong for every data shard. With 10 + 3, shard 4 begins 152, 152, 152 in place of 81, 82, 83. README.md asks for "the same shape", but someone who retires or adds a parity server may not expect this. Should it say that all but the first parity must then be encoded again?
2. **`decode` returns wrong bytes if the shards are all padded alike,** as by a store that rounds up to a block. With 12 zeros after each shard of U, `decode(shards, 80)` gives 1 to 20, then 12 zeros, then 21 onward, and stops at 56. It could tell, since `encode` makes shards of 20 bytes from 80, but shards given to `encode_into` may rightly be larger.
3. **A stripe that's rewritten during a repair gives a shard of neither version.** In V, lose shard 4, have server 12 refuse, and store the bytes 7 to 206 between the two requests. `repair` succeeds, and its shard begins 185, 247, 246. Each half would pass its own checksum, so README.md's advice doesn't catch this. `fetch` has to check a version too.
4. **One brief outage ends a repair.** In V, lose shard 4, and refuse all of the first request, as a dropped link would. It fails with "needs 10 shards, but has only 2" and asks no more, though all 13 helpers are intact. That follows from never asking for a half twice, but the message reads as lost data, and README.md doesn't tell `fetch` to retry before it refuses.
5. **A few bad sectors can fail a read whose every byte can be had.** In U, refuse any piece that covers byte 11 of shard 0, byte 14 of shard 1 or byte 17 of shard 2. `read(20, 10, 10, [], fetch)` fails with `too_few_shards`, since each refusal costs a whole half, as the ticket asked. Reading a byte at a time gets all 80 bytes back. README.md doesn't mention trying smaller ranges.
6. **With two shards down, a read of a second half usually costs more than Reed-Solomon's.** README.md says that it can. With 10 + 4 it does for 100 of the 130 pairs, at up to 13 bytes for each in place of 10. With 4 + 2 and 6 + 3 it reaches double, as it does for `read(20, 10, 1, [0, 1, 3, 6], fetch)` with 10 + 4.
7. **`savings` panics on a shard size that `read` fails on.** `code.savings(-2)` and `plan.savings(-2)` panic, and so does `code.savings` above 128 TiB, while an odd size is an ordinary failure. The parameter's type gives that range, but README.md doesn't.
