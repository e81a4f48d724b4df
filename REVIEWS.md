# Reviews

## 2027-01-08, at 5acf156

Two bugs, both in searches and plans of wide pedigrees. I saw no wrong kinship, pair or plan, and no panic.

### What I tried
All of it was on the built server.
- 37,500 random changes, kinships, searches and plans in six pedigrees, against a model of my own, with paused searches on a second connection and 14 kills. Every answer, revision and restart agreed.
- About 100 odd requests: repeated and misspelled fields, odd names, and the edges of scores, `below` and ids. Also the longest line.
- Four tools that mixed slow calls, corrections and cancels, beside quick questions, which took at most 32 ms. 20,000 questions sent at once.
- 15 kills and shutdowns during large uploads and removals, a write that fails, a second server through a link, the data folder replaced while in use, and each data file cut, altered or deleted. Only a journal that I cut short lost a confirmed change (see below).
- A chain of 200,000 clones, 20,000 generations of selfing, 10,000 inbred lines, overlapping generations, and wide populations.

### Bugs
`population` and `scored` are from test/harness.py. The server has its default memory unless I say otherwise.

**1. A search or plan is refused as `too_large`, though its kinships fit one at a time.**
- Input: upload `plants = population([2000] * 15)`, which is 30,000 plants. Search `scored(plants[-50:])` with `below` "1/8" and `count` 30.
- Right answer: 30 pairs and `paused`. README.md says that a search forgets what it has remembered at about two thirds of its memory, and that its memory doesn't keep growing with the pairs that it has tried. The five pairs that come next are all below the limit, and the same server answers each as a `kinship` in under 6 s. The first is "29950" with "29960", at "142695/67108864".
- What it did: sent 25 pairs, and then `refused` with `too_large`, after 8 s. A plan of 30 crosses from `scored(plants[-2000:])`, with `uses` 2 and that limit, was refused likewise. So was a search of just eight candidates, two from each of four unrelated populations of 20 generations of 1,000, after its first pair.

**2. A search or plan takes many minutes where seconds would do.**
- Input: upload `plants = population([2000] * 12)`, which is 24,000 plants. Search `scored(plants[-200:])` with `below` "1/8".
- Right answer: 19,857 pairs and `done`, in well under a minute. With `--call-memory 4096` it takes 19 s, and the server peaks at 1.5 GiB. README.md does say that a wide and deep search "is faster with more", but this is over 100 times slower, for 200 candidates in an eighth of the largest pedigree, and the client gets no sign of why.
- What it did: sent 1,748 pairs in 300 s, when I stopped it. At that rate it needs about an hour. A plan of 1,000 crosses from `scored(plants[-2000:])`, with `uses` 2 and that limit, took 194 s, against 14 s with the larger memory. These runs shared four cores with up to three others.

### For the owner to decide
Each of these is as documented, or could fairly be wanted, but could hurt a breeder.
- **An old upload undoes a removal, and a correction with it.** Upload founders A and X, correct X to be selfed from A, remove X, and send the first upload again. It's `saved`, X is a founder again, and its kinship with A is "0/1", with no flag. A tool that resends its whole file brings back every mistake. Before the removal, that upload was refused as `conflict`.
- **A clone can't be removed while a plant names it as a parent.** It's `still_needed`, though the ticket says that removing a clone removes only that name. This is the open question in NOTES.md.
- **Pairs that are already on their way still arrive after a removal.** A client that was behind in reading a search with no `count` read 132 pairs with a plant after another connection had its `saved` for removing it. Then came `restarted`. A tool that acts on each pair as it reads it could use that plant.
- **A score of `NaN` ends the whole connection.** Python's `json.dumps` writes that for a missing rating. It isn't JSON, so the reply is `closing` with `not_a_call`, and the connection's other calls are lost. NOTES.md could be read as promising `invalid`, with the candidate's position.
- **A journal that has lost its end is taken for a crash.** With the last 60 bytes of records cut from `state.1`, as by a bad copy, the server started without the last confirmed removal, and said so only in its log. That's the store's way. README.md says nothing of backups.

## 2027-01-08, second review, at 6619c0b

I looked where the review above didn't. Two bugs: a slow search that may be its bug 2 on a much smaller pedigree, and a wrong reason for a refusal. I saw no wrong kinship, pair or plan, no lost change and no panic.

### What I tried
All of it was on the built server.
- Searches and plans with candidates from every generation, the order of 50,000 tied pairs among 10,000 candidates, and a cancel during a flood of pairs.
- A server that's short of memory, by `STET_MEMORY`, whether from searches or from saved plants. Also 760 slow calls with a `--call-memory` of 1 to 64, most of them refused, after which later calls still got their turns.
- Time limits: a silent client, half a line, slow and stalled readers, and searches that were paused for over 10 minutes. Also 1,500 connections, of which 752 were served and the rest got `server_full`.
- A search read a pair at a time, and 16 paused ones, beside 243,000 changes to other plants of their pedigree. None hung or restarted, and memory stayed flat. Questions beside a queue of 400 slow corrections.
- Data from the version before `remove`, opened by this one and then by the old one again. A kill after 150 rounds of uploading and removing 10,000 plants. A data folder with other files in it, and pedigrees whose names begin alike.
- Lines of megabytes with deep nesting, 340,000 fields or one long number, and replies of up to 20 MB.

### Bugs
`population` and `scored` are from test/harness.py. The numbers carry on from the review above.

**3. A search of all the plants in a pedigree of 9,000 is on course for hours, where 80 s would do.**
- Input: upload `plants = population([300] * 30)`. With `rng = random.Random(1)`, make every plant a candidate, in order, scoring `rng.randint(100, 900) / 100`. Search with `below` "1/1000" and no `count`, at the default memory.
- Right answer: 2,828,322 pairs and `done`, in a minute or two. With `--call-memory 6144` it takes 80 s, and the server peaks at 2.6 GiB. README.md gives about 50 s for 10,000 candidates, and under a second for a kinship in this very shape of pedigree.
- What it did: sent 134,000 pairs in the first 30 s, and had slowed to under 400 a second when I stopped it, at 397,940 pairs in 520 s. At that rate it needs nearly two hours. Both runs shared four cores with two others.
- This may be bug 2 again, but the pedigree isn't wide, so try a fix on both. Among all the plants of `population([1000] * 10)`, a search with `below` "0" hadn't ended after 130 s. With `population([500] * 10)` it took 18 s.

**4. A search that fits is refused as `too_large` when the server is only busy.**
- Input: start the server with `STET_MEMORY=2G`, as in a 2 GiB container, and upload `plants = population([2000] * 10)`. On three connections at once, search `scored(plants[-200:])` with `below` "1/8" and `count` 3000.
- Right answer: 3,000 pairs and `paused`, or else `unavailable`, which src/refusal.stet gives for a server that's short of memory. `too_large` says that the answer needs more than one call can have, so a tool wouldn't try again. Sent alone to the same server, that search gives its 3,000 pairs.
- What it did: one of the three sent 302 pairs and was refused as `too_large`, in all four runs. With more searches on 4G or 8G, the refusals were rightly `unavailable`.

### For the owner to decide
Each of these is as documented, or is the server library's way, but could hurt a breeder.
- **A correction that gives only the newly found parent erases the other.** Dune has seed Ace and an unknown pollen parent. Correct it with just `"origin":"cross","pollen":"Bay"`. That's `saved`, and its kinship with Ace goes from "1/4" to "0/1". Dune is flagged, but it was before too. No call reads a record back, so the old seed can't be looked up.
- **Correcting parentage under a clone's name splits it from its source.** Cove is Ace by Bay, and Cove 2 is its clone. Correct Cove 2 to Ace by Fen. Cove keeps the wrong parent, and a search below 1/4 offers Cove with Cove 2, at "1/8" with no flag, though they're one plant.
- **A slow reader is cut off with no `closing`.** In a search with no `count`, a client that read 5 pairs a second was reset after 1,219 of them. So was one that stopped reading for 75 s, which lost its other calls too. One that read 20 a second was fine. README.md advises a `count` for slow readers, but says that a search "streams as fast as you read", and doesn't give the library's limit of 60 s.
- **A paused search keeps its memory for as long as it's open.** Each of bug 4's holds about 620 MiB. With `STET_MEMORY=4G`, four paused ones got a fifth refused as `unavailable`, and one of the four was ended that way too, while it was paused.
- **A large removal from a full server resets the connection.** With `STET_MEMORY=300M`, I uploaded founders with 100-byte names until that was `unavailable`, at 7.6 million, and restarted. Removing 10,000 then got no reply, three times out of three. Removing 1,000 was `saved`.
