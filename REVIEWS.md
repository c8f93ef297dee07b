# Reviews

## 2027-01-08, at 86ac192
**No bug was found.**

### What was tried
- About 290,000 calls of a built program, on 680 random codes of up to 256 shards, against a separate model written from README.md. They covered `encode`, `plan` with and without `whole_only`, `rebuild`, `repair`, `decode`, `decode_halves` and `read`, with repeated and overlapping shard lists, dead servers, bad halves, pieces refused just once, short answers, and halves of 0 to 4,099 bytes. The bytes, reports, failures and requests all kept to README.md, NOTES.md and the tickets.
- The plans for the first and last data shards and parity 0, in all 32,640 shapes. Each costs what README.md says.
- A stripe of 4.4 GB, with a rebuild and a read across offset 2^32. Reads and reports for shards of 128 TiB. The smallest and largest integers as shapes, shard numbers, a read's sizes and offsets, and `decode`'s size.
- Wide codes in which every request meets a refusal. The slowest call took 0.5 s, for 129 requests with 128 + 128.
- An older caller that passes `Code.plan` as a function with no `whole_only`. It still works.

### Gaps for the owner to decide
None of these breaks a rule as it's written, but each could hurt a user. U is the 4 + 2 stripe of the bytes 1 to 80, and V the 10 + 4 stripe of the bytes 1 to 200. Both have shards of 20 bytes. 3b is the second half of shard 3.

1. **A repair can return a wrong shard when its helpers are all cut short alike.** With 1 + 2 and the bytes 1 to 8, lose shard 0 and cut shard 1 to 4 bytes. `repair` returns 1, 2, 3, 4 and reports success, though shard 2 is intact. With every shard of U cut to 16 bytes, it returns 16 bytes that begin 21, 22, 3 in place of 1, 2, 3. NOTES.md names this, and README.md's `fetch` that checks the size avoids it. Should `repair` be told the shard size, as `read` is?
2. **A read with the wrong shard size can return other bytes, with no warning.** In U, `read(18, 20, 4, [], fetch)` gives 23 to 26, where 21 to 24 are stored. It can't know better, but README.md didn't name this condition. It does now.
3. **Damaged or misordered halves give wrong bytes, with no warning.** With one bit flipped in U's 1b, a repair of shard 0 has two wrong bytes. Misordering is easier with `whole_only`, since a server's two halves arrive together but are listed apart. U's `plan([0], whole_only: [5])` lists 1b, 2b, 3b, 4b, 5b, 1a, 5a, and `rebuild` returns 20 bytes of nonsense if it's given them server by server. README.md warns of both.
4. **A repair's report can show a saving when more than `k` shards' worth crossed the network.**
   - In V, lose shard 4, and have `fetch` download 3b and 5b and then refuse them for their checksums, as README.md advises. That moves 210 bytes, and the report says "190 of 200 bytes fetched, 5.0% saved". NOTES.md leaves out a half that `fetch` "couldn't get", but its rule 6 promises the bytes that really weren't fetched.
   - If all of V's servers only send whole shards, `repair` of shard 4 asks 11 of them, which moves 220 bytes, and reports "130 of 200". The ticket left `repair` as it was, so only `plan` is right for such servers.
5. **A plan with `whole_only` can miss a saving that's there.** With 6 + 3, `plan([5], [], [0, 1, 2])` lists 12 halves and saves nothing, but with shard 2 also unavailable it lists 10. With 10 + 4 and up to four shards named, leaving out one helper is cheaper in 678 of 15,302 cases, by up to 2 halves. That's within the ticket's bound.
6. **`decode` fails over a shard that it doesn't need.** Given all of U with parity shard 5 cut to 18 bytes, it fails with "one buffer has 20 bytes, but another has 18" and names no shard, though every data shard is intact. Passing `none` for that shard avoids it.

### What's called proved
The claims on a read's traffic count only the answers that `read` records. A copy that made each request twice, and dropped the first answers, passed `stet prove`, though it fetched double and reported half. The tests caught it. README.md now says that this part is only tested.
