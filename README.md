# piggyback
This package spreads a file over several servers so that it survives the failure of some of them, and it makes replacing a failed server cheaper. It's an erasure code that takes the same storage as Reed-Solomon and survives the same losses, but fetches fewer bytes in a repair. With a file on 14 servers, of which any 4 may fail, replacing one that holds a part of the file takes 30% or 35% less traffic.

The package does no input or output. You store the bytes, and fetch those that it asks for.

## Store a file, and replace a server
Add the package to your program with `stet add PATH_TO_THIS_FOLDER storage/piggyback`.

A *shard* is what one server stores. This program cuts a file into 10 *data shards*, and computes 4 more, the *parities*, from those. It then rebuilds one shard from the others. A repair fetches *halves* of shards, and saves traffic because it often needs only one of a shard's two.

```stet
import storage/piggyback { Code }

fn main() {
  code = Code(10, 4)
  file = "Drive replacements slow every customer. ".repeat(1000)
  shards = code.encode(file)  // Store one on each of 14 servers.
  shard_size = code.shard_size(file.size)  // Keep this, and the file's size.

  // Server 4 has failed, and no other is down. This stands in for your requests to the others.
  repair = code.repair([4], [], wanted => {
    wanted.map(half => some(copy half.within(shards[half.shard])))
  }, shard_size)

  Console.print("The new shard is right: {repair.shards[0] == shards[4]}")
  Console.print("{repair.savings}")
}
```

It prints this:

```text
The new shard is right: true
26,000 of 40,000 bytes fetched, 35.0% saved
```

The rest of this page uses these words too:
- A code's *shape* is its `k` data shards and `r` parities, and is written as in 10 + 4. It can have at most 256 shards in all.
- A *stripe* is all the shards of one file. They're numbered from 0 with the data first, and have one size, which is even.
- A `Half` names a shard and a side, which is `:first` or `:second`.
- A shard is *lost* if you want it rebuilt, and *unavailable* if it just mustn't be asked for. The others are the *helpers*.
- Some halves *determine* a shard if its bytes can be worked out from theirs.
- *Ordinary* repair, or decoding, is Reed-Solomon's, which fetches `k` whole shards.

## When a helper fails too
The function that you give `repair` is called `fetch` here. It's given a list of halves, and returns the bytes of each in that order, or `none` to *refuse* one. The repair keeps what arrived, and asks only for what it still needs.

```stet
import storage/piggyback { Code, Half }

fn main() {
  code = Code(10, 4)
  file = "Drive replacements slow every customer. ".repeat(1000)
  shards = code.encode(file)
  shard_size = code.shard_size(file.size)

  // Server 4 has failed, server 12 has nothing to give, and server 2's shard was cut short.
  var stored = shards.map(shard => some(copy shard))
  stored[4] = none
  stored[12] = none
  stored[2] = copy shards[2][..999]

  repair = code.repair([4], [], wanted => fetch(stored, wanted), shard_size)
  Console.print("The new shard is right: {repair.shards[0] == shards[4]}")
  Console.print("The file is whole: {code.decode(stored, file.size, shard_size) == file.bytes}")
}

// A failure here would end the repair, so a shard that has no equal halves is refused instead.
fn fetch(stored: [List<u8>?], wanted: [Half]) -> List<List<u8>?> {
  wanted.map(half => some(copy half.within(try stored[half.shard])) catch :odd_shard(_) { none })
}
```

```text
The new shard is right: true
The file is whole: true
```

A refusal costs just that half:
- A repair succeeds whenever the halves that `fetch` will deliver determine the lost shards. Any `k` first halves with any `k` second halves do. Fewer of one side sometimes do.
- A helper that has refused may be down, and slow to say so. It's only asked for its other half when the halves that have arrived and those of the helpers that have refused nothing aren't enough.
- No half is asked for twice. Once those that have arrived and those not yet asked for aren't enough, the repair fails with `too_few_shards`, and asks for no more.

Your `fetch` has three more jobs:
- **Check each half.** The code repairs shards that are missing, and doesn't detect damage that leaves their size alone. Keep a checksum for each half, and refuse a bad one.
- **Check the stripe's version.** If a stripe is rewritten between a repair's requests, the result can be a shard of neither version. Checksums of halves don't catch that, since each half passes its own.
- **Retry before you refuse.** A refusal is final, so without retries a brief outage can fail a repair with `too_few_shards`, though nothing more is lost.

demo/main.stet shows what's fetched as more servers go down. Build it with `stet build demo/main.stet -o tmp/demo`, and run `tmp/demo`.

## Give the shard size
The shards alone can't say which size is right, so give it to `repair`, `decode` and `decode_halves`. A shard that isn't that size, or a half that isn't half of it, then counts as missing. Nothing is trimmed or padded to fit. In a repair such a half is a refusal, and doesn't count as fetched. A failure of your `fetch` still ends the repair, so catch `within`'s `odd_shard`, as the example above does.

Without the size, these calls can only compare what they're given, and that's all that `plan.rebuild`, below, ever does:
- **If the sizes are all wrong alike, you can get wrong bytes with no warning.** That happens if a store pads every shard, or if every helper that a repair reads was cut short. With one data shard, it reads just one.
- If the sizes differ, the call fails, even over a shard that it could do without. A repair's `unequal_halves` names two shards, with the size of a half of each, as `odd_shard` names one with its whole size.

A shard size is an even number from 0 to 128 TiB. Every call that takes one, reads and reports included, fails on any other with `bad_shard_size` or `odd_shard_size`. But `code.shard_size` and `Side.offset`, which take the size of the data and of a half, panic on a negative number.

## Planning a repair yourself
A *plan* lists the halves that a repair needs, so that you can fetch them in your own way. It holds no data, so one plan serves every stripe that has the same shards down.

```stet
import storage/piggyback { Code }

fn main() {
  code = Code(10, 4)
  shards = code.encode("Drive replacements slow every customer. ".repeat(1000))

  // Fetch the halves that the plan lists, in its order.
  plan = code.plan([4])
  halves = plan.halves.map(half => copy half.within(shards[half.shard]))
  Console.print("The new shard is right: {plan.rebuild(halves) == [shards[4]]}")
  Console.print("{plan.savings(shards[0].size)}")

  // This plan is for when servers 7 and 12 can only send a whole shard.
  wider = code.plan([4], whole_only: [7, 12])
  Console.print("{wider.savings(shards[0].size)}")
}
```

```text
The new shard is right: true
26,000 of 40,000 bytes fetched, 35.0% saved
30,000 of 40,000 bytes fetched, 25.0% saved
```

To repair a shard that's too large to hold, give `rebuild` the same window of each half. It returns that window of the first half, followed by that of the second.

If some servers can only send a whole shard, name their shards, data or parity, in `plan`'s `whole_only`. The plan lists both halves of each or neither, and its report counts them all. A shard's halves may be far apart in the list, so fetch it once and cut it with `half.within`. Give `rebuild` every listed half, in the plan's order, as usual.

Where the usual plan has just one half of a named shard, the other is added. If that would leave no saving, the plan reads `k` whole shards instead, so it never costs more than ordinary repair. `repair`, `read` and `code.savings` take no such list, and count as if every server could send a part of its shard.

## Reading a range
`read` takes an offset and a length in the data, which is the data shards end to end, padding included. It returns those `bytes`, the count of `fetched_bytes`, and the halves that were `refused`, so that you can repair them later. Its time and memory follow the bytes that it fetches, with shards of any size up to 128 TiB.

```stet
import storage/piggyback { Code }

fn main() {
  code = Code(10, 4)
  shards = code.encode("Drive replacements slow every customer. ".repeat(1000))

  // These 18 bytes from offset 16,000 are on server 4, which is unavailable.
  reading = code.read(shards[0].size, 16_000, 18, [4], pieces => {
    pieces.map(piece => {
      some(copy try shards[piece.shard].slice(piece.offset, piece.offset + piece.length))
    })
  })

  Console.print("{reading.bytes.utf8_lossy()}: {reading.fetched_bytes} bytes fetched")
}
```

```text
Drive replacements: 180 bytes fetched
```

Its `fetch` is given *pieces*. Each is a `shard`, an `offset` in that shard and a `length`, and lies within one half. Give each piece's bytes, or `none` to refuse it. An answer of the wrong length is a refusal too. Later requests leave out that piece's half, and only go back to its shard's other half where nothing else will do. Once the bytes can't be had, the read fails with `too_few_shards`. A range outside the data fails with `bad_range`, before any request.

**A refused piece costs a read its whole half,** so smaller ranges can succeed where one read fails, as when several servers each have a bad sector.

The cost goes by position, which is a distance from the start of a half. With at most one shard down:

| Wanted bytes that a position lacks | The most that's fetched there |
|-|-|
| None | Its wanted bytes, if it has any. |
| One | `k` bytes, plus those that are wanted from the other side's halves. |
| Both of that shard's | A byte for each half in its repair plan, plus the other shards' wanted bytes that the plan doesn't list. |

So with 10 + 4, serving 4 KiB from one half of a failed server fetches 40 KiB. **With several shards down, a second half can cost more than with plain Reed-Solomon,** since the piggyback that a parity carries, which is explained below, has to be taken out before it can stand in. With 4 + 2 and shards 2 and 4 down, a byte of shard 2's second half costs 6 bytes instead of 4. No position costs more than `2k`.

## Retiring or adding a parity server
**A stripe only works with the number of parities that encoded it.** What the parities hold depends on that number, and nothing in a shard records it. So another number can give wrong bytes with no warning, even if you give the shard size, as when a 10 + 3 code repairs a 10 + 4 stripe.

To retire a parity server, keep the code and name its shard as unavailable, or pass `none` for it when you decode. Or else encode the parities again with the new shape, which is also how to add one. `encode_into` does that from the data shards, which stay as they are.

## How it works
The shards' first halves, `a`, are one Reed-Solomon stripe, and their second halves, `b`, are another. In GF(2^8) with the polynomial 0x11d, data shard `i` has the weight `(k xor i) / ((k + j) xor i)` in parity `j`, so parity 0 is a plain XOR. Each other parity's `b` also carries a piggyback, which is the XOR of the `a` halves of one group of data shards.

To rebuild a data shard, fetch `k` halves that carry no piggyback, which give all of `b`. Take that out of the group's parity to leave the piggyback, and take the group's other members out of that. This costs `k` halves plus the size of the group, instead of `2k`. Parity 0, and any data shard that's in no group, come from each other and all the piggybacks. The other parities cost the ordinary amount, as does everything in a code with one parity.

| Code | Sizes of the groups | Halves for a data shard | Ordinary | Saved if every shard fails once |
|-|-|-|-|-|
| 4 + 2 | 2 | 6 or 7 | 8 | 14.6% |
| 6 + 3 | 2, 3 | 8 or 9 | 12 | 21.3% |
| 10 + 4 | 3, 3, 3 | 13 or 14 | 20 | 26.8% |
| 17 + 3 | 6, 6 | 23 or 24 | 34 | 28.2% |

On one core of an AMD EPYC with AVX-512, bench/main.stet encodes 10 + 4 at 14 GB/s of data with shards of 1 MiB, and 11 GB/s with shards of 256 MiB. It rebuilds a data shard at 27 and 16 GB/s of fetched halves. A plan takes about 20 microseconds, and under a millisecond for one shard of the widest codes.

## All the calls
| Call | What it does |
|-|-|
| `Code(k, r)` | It makes a code with `k` data shards and `r` parities, and chooses its groups. |
| `code.encode(bytes)` | It returns the stripe. Keep `bytes.size` for `decode`. |
| `code.decode(shards, size, shard_size)` | It returns the bytes from any `k` shards. Pass `none` for each missing one. The shard size is optional. |
| `code.decode_halves(halves, size, shard_size)` | It does the same from an entry for each half: shard 0's first and second, then shard 1's, and so on. It succeeds whenever those that you have determine the data. |
| `code.read(shard_size, offset, length, unavailable, fetch)` | It returns a range of the data, and fetches only what that takes. |
| `code.repair(lost, unavailable, fetch, shard_size)` | It plans, fetches and rebuilds. The shard size is optional here too. |
| `code.plan(lost, unavailable, whole_only)` | It lists the halves to fetch. The last two lists are optional. |
| `plan.rebuild(halves)` | It returns the lost shards. |
| `plan.savings(shard_size)` | It reports the bytes fetched, the bytes that ordinary repair fetches, and the difference. |
| `code.savings(shard_size)` | It reports the same in total, if each shard is lost once. |
| `half.within(shard)` | It borrows that half of a whole shard's bytes, and fails with `odd_shard` if their size is odd. |
| `code.groups()`, `code.shard_size(size)` | They say which shards ride on each parity, and how large `encode`'s shards will be. |
| `code.encode_into(…)`, `plan.rebuild_into(…)` | They work on borrowed bytes, and reuse your output buffers. |

## What's proved
Stet's prover checks that these hold for every shape of code and all data. proved.stet states the main ones for a whole round trip, from `encode` until you have your bytes back.
- **You get back the bytes that you lost.** Given the halves that they ask for, `rebuild`, `rebuild_into` and `repair` return exactly the lost shards, whichever halves `fetch` refuses. `decode` and `decode_halves` return the bytes that were encoded. This covers the field's tables, the elimination and the vector loop.
- **Any `k` shards are enough.** With that many left, `plan`, `rebuild` and `decode` finish and succeed, with no panic. So does `repair`, if `k` helpers refuse nothing, since they give it `k` halves on each side.
- **A bad half costs only itself.** `repair` succeeds if the helpers' halves that `fetch` doesn't refuse determine the lost shards, and `decode_halves` does if those that it's given determine the data. Any `k` first halves with any `k` second halves do both.
- **If you give the true shard size, a wrong size costs only that shard or half.** Whatever bytes of another size take its place, `repair`, `decode` and `decode_halves` return exactly your bytes or fail, and they succeed if the rest are enough. The rest have to be as you stored them. A repair never returns a shard of any size but the one that it was given.
- **No shard size can cause a panic,** in a repair, a decode, a read or a report. A report succeeds for just the even sizes from 0 to 128 TiB, and a repair with any other fails before any request.
- **Damaged shards can't cause a panic.** Whatever bytes they're given, of whatever size, `within`, `rebuild`, `repair`, `decode` and `decode_halves` don't panic. They may fail, or return wrong bytes.
- **The parities are those of the definition above,** for the groups that the code chose.
- **They take no more storage.** `encode` makes `k + r` shards of one size, which is the least that holds the data, rounded up to an even number. `encode_into` makes `r` parities of the data shards' size.
- **A repair never fetches more than ordinary decoding.** A plan lists at most `2k` halves. In `repair`, the halves that have arrived and those that it asks for next never come to more than `2k`, whichever halves are refused.
- **It only asks helpers that are up.** Neither a plan nor `repair` asks for a shard that's lost or unavailable. `repair` doesn't go back to a helper that has refused a half, if the halves that have arrived and those of the helpers that have refused nothing are enough.
- **It doesn't ask in vain.** `repair` never asks for a half twice, and only makes a request that would finish the repair if all of it arrived.
- **The piggybacks are used.** If one shard is lost, no other is unavailable and none only comes whole, its plan lists at most `k` halves plus the size of its group. For parity 0, or a data shard that's in no group, it's at most `k`, plus the number of groups, plus the number of data shards that are in none.
- **A plan never lists just one half of a shard that only comes whole,** or any half twice. It still gives back your bytes, asks only helpers that are up, and lists at most `2k` halves.
- **Naming such shards never makes a rebuild impossible.** Each adds at most one half, and only if the usual plan lists just one of its halves. If that's true of none of them, you get the usual plan, in the same order.
- **The byte counts in the reports are exact.** Fetched bytes are the size of the halves that a plan lists, or that arrived in a `repair`. Ordinary bytes are `k` whole shards, however many are lost, or 0 if none is. `code.savings` gives the totals for the plans that lose each shard by itself.
- **`read` returns exactly the bytes that were stored in its range,** whichever pieces `fetch` refuses or answers with the wrong length.
- **Any range can be read from `k` first halves and `k` second halves.** Fewer will do if they determine the wanted bytes. They have to be available, and never refused.
- **`read` only asks shards that are up.** No piece is empty or crosses the end of a half.
- **`read` never fetches more than ordinary decoding,** taken as `2k` bytes for each wanted position, and so at most `k` whole shards. That's proved of the pieces that it has kept together with those that it asks for next, and `fetched_bytes` is the size of those that it kept. That it keeps every piece that arrives is only tested.
- **No number makes `read` panic or hang.** A bad shard size, shard or range fails before any request.

The proofs stop at these points:
- You have to hand over the bytes that were stored, in the order asked for, from one version of one stripe, of a code with the same shape. A shard size that you give has to be the true one. Otherwise a call may return wrong bytes with no warning.
- The limits and reports leave out whatever is refused, even if your `fetch` downloaded it before finding a bad checksum. That includes a half of the wrong size, if you gave the shard size.
- Your own `fetch` may panic or hang. `repair` and `read` are proved to finish without a panic if it serves shards from memory, whichever halves it refuses. That `repair` finishes is only proved for undamaged shards, with no shard size given.
- The rules on what `repair` and `read` fetch are proved of their requests. That each request is one call of your `fetch`, and that there are no other calls, is only tested. So is a `fetch` that fails with an error of your own.
- They don't cover running out of memory, or say anything about speed.

## What's only tested
- The choice of groups is only tested. The tests pin those of all 32,640 shapes, and the stored bytes of ten shapes from 1 + 255 to 255 + 1, to answers from a separate program. That the groups fit in the data and spare parity 0 is also checked whenever a code is made.
- The tests show that those groups are good ones. No other sizes fetch less in total, for codes up to 10 + 4, and every data shard costs less than ordinary repair in samples from 3 + 2 to 40 + 12.
- They check the saving when several shards are down, and that `repair` starts with the halves of `plan`. A plan that works around missing helpers, or shards that only come whole, isn't promised to be the cheapest possible.
- They check which `k` shards a plan reads when piggybacks save nothing, and that repeating or reordering the shards in `whole_only` changes nothing.
- They check that a repair or a `decode_halves` whose halves aren't enough fails with `too_few_shards`, and that a repair which goes back to several helpers needs each of them. Both are held to a slow model, for every set of bad halves in four small codes, and in samples up to 14 + 6.
- They check the other rules on a read's requests: the costs in the table above, that pieces which touch are joined, that no byte is spare or asked for twice, and what's asked for after a refusal. They also check its list of refused halves, and that a hopeless read stops with `too_few_shards`. These are held to the slow model, for every range of small stripes and in samples up to 14 + 6, and the costs with one shard unavailable are checked for every shape up to 17 + 6.
- They check that decoding with the shard size gives just what it would with the wrong-sized entries left empty, even if it fails or the others are damaged, and that a bad size is the first thing that a call checks.
- They check that a repair with no shard size fails, and names the shards, if its halves differ in size.
- They also cover rebuilding a window of each half, the list that `code.groups()` returns, a report's percentage and wording, which `Problem` a bad call gets, and the examples on this page.

## Changing the package
Run `stet test` as you work, and `stet prove --thorough` and `stet test --thorough --scripts` before you finish. NOTES.md has the rules that must always hold.

piggyback.stet has `Code` and encoding, and decode.stet, plan.stet, repair.stet and read.stet have the other main calls. The files whose names end in `_terms` define the words that those calls' claims use. core/ has the arithmetic and the planner, with the longer proofs in core/cauchy.stet and core/proofs/. To read a file without its proofs, run `stet doc repair.stet --code`.

The tests in tests/ are filed by subject. They share the fake cluster in servers.tests, the slow model in model.tests, and the helpers in stripes.tests and ranges.tests.
