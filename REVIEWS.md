# Reviews

## 2027-01-08, at 5acf156

Two bugs, both in searches and plans of wide pedigrees. I saw no wrong kinship, pair or plan, and no panic.

### What I tried
All of it was on the built server.
- 37,500 random changes, kinships, searches and plans in six pedigrees, against a model of my own, with paused searches on a second connection and 14 kills. Every answer, revision and restart agreed.
- About 100 odd requests: repeated and misspelled fields, odd names, and the edges of scores, `below` and ids. Also the longest line.
- Four tools that mixed slow calls, corrections and cancels, beside quick questions, which took at most 32 ms. 20,000 questions sent at once.
- 15 kills and shutdowns during large uploads and removals, a write that fails, a second server through a link, the data folder replaced while in use, and each data file cut, altered or deleted. Only a journal that I cut short lost a confirmed change (see below).
- A chain of 200,000 clones, 20,000 generations of selfing, 10,000 inbred lines, overlapping generations, and wide populations.

### Bugs
`population` and `scored` are from test/harness.py. The server has its default memory unless I say otherwise.

**1. A search or plan is refused as `too_large`, though its kinships fit one at a time.**
- Input: upload `plants = population([2000] * 15)`, which is 30,000 plants. Search `scored(plants[-50:])` with `below` "1/8" and `count` 30.
- Right answer: 30 pairs and `paused`. README.md says that a search forgets what it has remembered at about two thirds of its memory, and that its memory doesn't keep growing with the pairs that it has tried. The five pairs that come next are all below the limit, and the same server answers each as a `kinship` in under 6 s. The first is "29950" with "29960", at "142695/67108864".
- What it did: sent 25 pairs, and then `refused` with `too_large`, after 8 s. A plan of 30 crosses from `scored(plants[-2000:])`, with `uses` 2 and that limit, was refused likewise. So was a search of just eight candidates, two from each of four unrelated populations of 20 generations of 1,000, after its first pair.

**2. A search or plan takes many minutes where seconds would do.**
- Input: upload `plants = population([2000] * 12)`, which is 24,000 plants. Search `scored(plants[-200:])` with `below` "1/8".
- Right answer: 19,857 pairs and `done`, in well under a minute. With `--call-memory 4096` it takes 19 s, and the server peaks at 1.5 GiB. README.md does say that a wide and deep search "is faster with more", but this is over 100 times slower, for 200 candidates in an eighth of the largest pedigree, and the client gets no sign of why.
- What it did: sent 1,748 pairs in 300 s, when I stopped it. At that rate it needs about an hour. A plan of 1,000 crosses from `scored(plants[-2000:])`, with `uses` 2 and that limit, took 194 s, against 14 s with the larger memory. These runs shared four cores with up to three others.

### For the owner to decide
Each of these is as documented, or could fairly be wanted, but could hurt a breeder.
- **An old upload undoes a removal, and a correction with it.** Upload founders A and X, correct X to be selfed from A, remove X, and send the first upload again. It's `saved`, X is a founder again, and its kinship with A is "0/1", with no flag. A tool that resends its whole file brings back every mistake. Before the removal, that upload was refused as `conflict`.
- **A clone can't be removed while a plant names it as a parent.** It's `still_needed`, though the ticket says that removing a clone removes only that name. This is the open question in NOTES.md.
- **Pairs that are already on their way still arrive after a removal.** A client that was behind in reading a search with no `count` read 132 pairs with a plant after another connection had its `saved` for removing it. Then came `restarted`. A tool that acts on each pair as it reads it could use that plant.
- **A score of `NaN` ends the whole connection.** Python's `json.dumps` writes that for a missing rating. It isn't JSON, so the reply is `closing` with `not_a_call`, and the connection's other calls are lost. NOTES.md could be read as promising `invalid`, with the candidate's position.
- **A journal that has lost its end is taken for a crash.** With the last 60 bytes of records cut from `state.1`, as by a bad copy, the server started without the last confirmed removal, and said so only in its log. That's the store's way. README.md says nothing of backups.
