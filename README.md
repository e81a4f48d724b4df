# Grass Pedigree Questions

This server helps turfgrass breeders cross good plants that aren't too closely related. You upload a pedigree, which may have self-pollinated plants and clones, and give each candidate a score. The server then lists the best pairs whose kinship is below your limit. Kinship is the chance that two plants pass on the same ancestral gene copy, so it's 0 for unrelated plants and 1/4 for full siblings.

It can also give the kinship of any two plants, or plan a set of crosses that can be made together. You can correct parentage or remove plants at any time.

## Finding good crosses

Build the server and start it. It's ready once it says that it's listening.

```sh
stet build
tmp/main --port 7400 --data data
```

A client connects over TCP, and each message is a JSON object on one line. Run this with bash in another terminal. It connects, uploads a pedigree of seven plants, and searches four of them for pairs with a kinship below 1/4.

```bash
exec 3<>/dev/tcp/127.0.0.1/7400
cat >&3 <<'END'
{"id":1,"call":"upload","pedigree":"rye","plants":[{"name":"Ace","origin":"founder"},{"name":"Bay","origin":"founder"},{"name":"Fen","origin":"founder"},{"name":"Cove","origin":"cross","seed":"Ace","pollen":"Bay"},{"name":"Dune","origin":"cross","seed":"Ace","pollen":null},{"name":"Dune S1","origin":"selfed","parent":"Dune"},{"name":"Cove 2","origin":"clone","source":"Cove"}]}
{"id":2,"call":"search","pedigree":"rye","below":"1/4","candidates":[{"name":"Ace","score":9},{"name":"Cove 2","score":8.5},{"name":"Dune S1","score":7},{"name":"Fen","score":6}]}
END
head -n 6 <&3
```

It prints these replies.

```json
{"reply":"saved","id":1,"revision":1}
{"reply":"pair","id":2,"a":"Cove 2","b":"Dune S1","score":15.500000,"kinship":"1/8","has_unknown_parents":true}
{"reply":"pair","id":2,"a":"Ace","b":"Fen","score":15.000000,"kinship":"0/1","has_unknown_parents":false}
{"reply":"pair","id":2,"a":"Cove 2","b":"Fen","score":14.500000,"kinship":"0/1","has_unknown_parents":false}
{"reply":"pair","id":2,"a":"Dune S1","b":"Fen","score":13.000000,"kinship":"0/1","has_unknown_parents":true}
{"reply":"done","id":2,"pairs":4,"revision":1}
```

A pair's score is the sum of its two plants' scores, and the best pair comes first. Ace isn't offered with Cove 2 or Dune S1, since they descend from it and their kinship with it is 1/4. The pairs with Dune S1 are flagged because nobody knows what pollinated Dune, so their true kinship may be higher.

## What's proved, and what's only tested

The calculations behind an answer are proved right for every pedigree. That you get an answer, how soon it comes, and the reading and writing of messages are only tested. The numbers below are those of the rules in [NOTES.md](NOTES.md).

**These are proved:**
- A kinship is the textbook kinship of the two plants as they were saved during the call, in lowest terms. It's the same in either direction, and the same for a clone as for its source. The reply names just the plants that lack a parent, among the two and their ancestors (1, 2, 5).
- A search that's done has found every pair below your limit, once and best first, and no other pair. One that has paused has skipped no better pair. Each pair has its own plants' kinship, score and flag (2, 4, 5).
- A plan begins with your fixed crosses, and keeps within all of your limits. Each later cross scored as well as any that could have been added, and the plan is short only if no more could be. Its kinships, flags and unknown parents are right. A `cannot_fix` is for the first fixed cross that can't be taken, and for the first reason that applies (1, 5, 9, 10).
- No change makes a plant its own ancestor, or leaves a named parent missing. The server checks that on every change, and the proof shows that the check is enough. Data that's loaded at a start isn't checked again (3).
- An accepted change alters just the plants that it lists. A removal takes all of its plants or none. Unless the server can't save it, it's accepted exactly when its plants are recorded and listed once, and no plant that stays comes from one of them (3, 11).
- An answer is queued for you only while its plants and their ancestors are still saved as the call read them. A call restarts only if one of those was corrected or removed (6).
- A question waits with the slow ones only after its medium try, which does a limited amount of arithmetic and never waits in their line (7).
- The memory that a call has never changes a kinship (13).

The proofs begin at a request that has been parsed, and end at the reply or batch of pairs that's handed on for writing. They take the word of Stet's libraries, such as the store's. [src/textbook.stet](src/textbook.stet) defines the textbook kinship, and [src/terms.stet](src/terms.stet) a right plan.

**These are only tested:**
- The textbook kinship is the chance of passing on the same gene copy. A model counts every way of passing the copies down.
- Requests are read and replies are written correctly. That includes the limits, the rounding of scores (8), a correction that leaves a parent out (12), the fields of a refusal, the `revision`, and a group kinship's lowest terms.
- Valid requests are accepted and calls end, and a search or a plan finishes if each of its kinships fits in memory.
- Pairs with equal scores come in the right order, whatever the memory (13). So a plan takes the right one of them, with the right plant as `a`.
- A confirmed change survives a crash, none is half saved, and an old upload can't undo a correction. A refused change leaves nothing behind, even when the server is short of memory (6, 11).
- Quick and medium questions pass longer calls (7).
- An affected call restarts promptly, and the others carry on. Calls can be paused and canceled, and they stop once their client has gone.

## Running the server

The server listens on 127.0.0.1, and saves its pedigrees in the `--data` folder. There's no sign-in, so every client may read and change every pedigree.

`--call-memory` is the most memory that one call may use, in MiB, and is 1,024 by default. The variable `STET_MEMORY`, as in `STET_MEMORY=2G`, limits the whole server's memory, which is otherwise the container's or the machine's.

**To back up,** stop the server with SIGTERM, wait for it to exit, copy the whole data folder, and compare the copy with `diff -r`. To restore, start the server on a copy of that. Don't skip the comparison: a journal that has lost its end is taken for a crash, so the server starts without its last changes, and says so only in its log.

## The protocol

The client gives each call an `id`, which its replies repeat, and needn't wait for one call to end before it sends the next. A `revision` counts a pedigree's changes.

| `call` | Fields | Replies |
|-|-|-|
| `upload` | `pedigree`, and `plants` to add, in any order | `saved`, once they're all on disk |
| `correct` | `pedigree`, and `plants` with their new origins | `saved`, likewise |
| `remove` | `pedigree`, and `plants`, which are just names, in any order | `saved`, likewise |
| `kinship` | `pedigree`, `a`, `b` | `kinship` |
| `search` | `pedigree`, `candidates`, `below`, and optionally `count` | Each `pair`, highest total score first, and then `done`. After `count` pairs it says `paused`, and stays open |
| `plan` | `pedigree`, `candidates`, `below`, `crosses`, `uses`, and optionally `family_uses`, `fixed` and `barred` | `plan` |
| `more` | `count`, with an open search's `id` | That search carries on |
| `cancel` | An open call's `id` | That call ends with `canceled`, unless it finishes first |

### The other calls at work

This conversation carries on from the example above. `>` marks what the client sends, and `<` what it gets. To try it in the same terminal, run `cat <&3 & cat >&3`, and paste each request without its mark.

Ask about one pair, and then for just the best pair of a search.

    > {"id":3,"call":"kinship","pedigree":"rye","a":"Cove 2","b":"Dune S1"}
    < {"reply":"kinship","id":3,"kinship":"1/8","unknown_parents":["Dune"],"revision":1}
    > {"id":4,"call":"search","pedigree":"rye","below":"1/4","count":1,"candidates":[{"name":"Cove 2","score":8.5},{"name":"Dune S1","score":7},{"name":"Fen","score":6}]}
    < {"reply":"pair","id":4,"a":"Cove 2","b":"Dune S1","score":15.500000,"kinship":"1/8","has_unknown_parents":true}
    < {"reply":"paused","id":4,"pairs":1,"revision":1}

Dune turns out to be Cove's full sibling, so the open search starts again.

    > {"id":5,"call":"correct","pedigree":"rye","plants":[{"name":"Dune","origin":"cross","seed":"Ace","pollen":"Bay"}]}
    < {"reply":"saved","id":5,"revision":2}
    < {"reply":"restarted","id":4}
    < {"reply":"pair","id":4,"a":"Cove 2","b":"Fen","score":14.500000,"kinship":"0/1","has_unknown_parents":false}
    < {"reply":"paused","id":4,"pairs":1,"revision":2}
    > {"id":4,"call":"more","count":10}
    < {"reply":"pair","id":4,"a":"Dune S1","b":"Fen","score":13.000000,"kinship":"0/1","has_unknown_parents":false}
    < {"reply":"done","id":4,"pairs":2,"revision":2}

Plan two crosses that use no plant twice. Taking the best pair leaves Bay with its own offspring, so the plan is one short. Fixing another cross first makes it full.

    > {"id":6,"call":"plan","pedigree":"rye","below":"1/4","crosses":2,"uses":1,"candidates":[{"name":"Ace","score":9},{"name":"Fen","score":8},{"name":"Bay","score":7},{"name":"Cove 2","score":6}]}
    < {"reply":"plan","id":6,"crosses":[{"a":"Ace","b":"Fen","score":17.000000,"kinship":"0/1","has_unknown_parents":false}],"missing":1,"group_kinship":"1/4","unknown_parents":[],"revision":2}
    > {"id":7,"call":"plan","pedigree":"rye","below":"1/4","crosses":2,"uses":1,"fixed":[["Cove","Fen"]],"candidates":[{"name":"Ace","score":9},{"name":"Fen","score":8},{"name":"Bay","score":7},{"name":"Cove 2","score":6}]}
    < {"reply":"plan","id":7,"crosses":[{"a":"Fen","b":"Cove 2","score":14.000000,"kinship":"0/1","has_unknown_parents":false},{"a":"Ace","b":"Bay","score":16.000000,"kinship":"0/1","has_unknown_parents":false}],"missing":0,"group_kinship":"3/16","unknown_parents":[],"revision":2}

Dune can't be removed while its offspring stays, but they can go together.

    > {"id":8,"call":"remove","pedigree":"rye","plants":["Dune"]}
    < {"reply":"refused","id":8,"reason":"still_needed","plants":["Dune","Dune S1"]}
    > {"id":9,"call":"remove","pedigree":"rye","plants":["Dune","Dune S1"]}
    < {"reply":"saved","id":9,"revision":3}

### Uploads and corrections

A plant's origin is `founder`, `cross` (with `seed` and `pollen`), `selfed` (with `parent`) or `clone` (with `source`). A parent that is null is unknown, and so is one that an upload leaves out. Founders and unknown parents count as unrelated and not inbred. An answer's `unknown_parents` names the plants that lack a parent, among those that it's about and their ancestors, and a pair has `has_unknown_parents` instead.

A correction replaces a plant's whole origin, so a `cross` has to give both `seed` and `pollen`, and a `selfed` its `parent`, each as a name or null. Otherwise the whole correction is `invalid`, whatever is recorded, and `detail` gives the first missing field, as in `plants[1].seed`. Correcting a clone's origin separates it from its source. To correct both, correct the source. A change that would make a plant its own ancestor is refused as `own_ancestor`.

### Removals

A removed name is as if it had never been uploaded. It doesn't count toward its pedigree's limit, and may be uploaded again with any origin. No other plant's record changes, so removing a clone removes only that name. A pedigree that's left empty still exists, and its revisions carry on.

A removal is refused for the first that applies of `invalid`, `no_such_pedigree`, `no_such_plant`, `listed_twice` and `still_needed`. The last means that a plant which would stay names a listed one as its parent or source. `plants` has the listed one, and then the one that would stay. Remove that one too, or correct it first.

### Searches

`below` is a string with a fraction or a decimal from 0 to 1, and a pair at exactly that kinship is left out. Clones count as one plant, under the name with the best score, and are never paired with each other.

A `score` is any JSON number, and not one in quotes. It's rounded to six decimal places from its digits as written, and an exact half goes away from zero. Only the rounded score counts, and nothing else is rounded. `NaN` isn't JSON, so a line that has it closes the connection as `not_a_call`.

A search with no `count` streams as fast as you read, so a quick answer arrives behind whatever the network already holds. A client that reads slowly should give a `count`.

### Plans

A plan has a search's `pedigree`, `candidates` and `below`, and these fields.

| Field | Meaning | Range |
|-|-|-|
| `crosses` | How many you want | 1 to 1,000 |
| `uses` | The most crosses that one plant may be in | 1 to 1,000 |
| A candidate's own `uses` | Replaces that, for this plant | 0 to 1,000 |
| `family_uses` | The most places that one family may fill. A cross has two places | 1 to 2,000 |
| `fixed` | Pairs that you've promised, as in `[["A","B"]]` | At most `crosses` |
| `barred` | Pairs that you don't want, of any of the pedigree's plants | At most 10,000 |

A family is one recorded plant's offspring, by seed, pollen or selfing, so a plant may be in two. An unknown parent makes no family. A pair is the same either way round. Clones are one plant, whether or not they're candidates: they share their uses, families, offspring, and fixed and barred pairs. If several have their own `uses`, the lowest counts.

The plan takes the fixed crosses first, in your order, and they count toward every limit. Then it goes through the pairs in a search's order. It takes each that isn't barred or already taken, and keeps within the plants' and families' uses, until it's full. **No choice is undone, so a plan may be short where another would be full.** It never pauses, and ignores `more`.

The reply has the `crosses` in the order taken, each as the search would give it, and `missing` is how many it's short. `group_kinship` is the mean kinship over all ordered pairs of the plan's places, including each place with itself. The lower it is, the more diversity you keep. It's an exact fraction in lowest terms, or null if there are no crosses.

A plan is refused wherever a search would be, and as `no_such_plant` for an unrecorded name in any pair. After that, it's refused as `cannot_fix` at the first fixed cross that can't be taken. `plants` has its two names as you sent them, and `detail` is the first that applies of `not_a_candidate`, `same_plant`, `too_related`, `barred`, `repeated`, `uses` and `family_uses`.

### Restarts, refusals and closing

`restarted` means that a plant which the call names, even in a barred pair, or an ancestor of one, was corrected or removed on any connection. Discard the pairs that the call has sent. It begins again, and sends as many as you've asked for in all. If a name that it gave is still gone, it's refused as `no_such_plant`. Replies that were already queued still arrive ahead of it, even after another connection has its `saved`.

`refused` ends a call, and [src/refusal.stet](src/refusal.stet) explains each reason. A refused change changes nothing, except that after `outcome_unknown` it may have been saved.

`closing` has no id, and ends the connection and its calls. Its reason is `not_a_call` (a line with no valid id), `id_in_use`, `line_too_long`, `idle`, `server_full` or `shutting_down`. A client that reads nothing for 60 s while replies are waiting is reset with no `closing`. The system only reports reading in steps of up to 360 KB, so keep to at least 6 KB a second.

A client may close its sending side and still get its replies, but a search that pauses is then canceled. To find out whether that client is still there, the server writes a space after each second of silence, so a reply may begin with spaces.

## Limits

| What | At most |
|-|-|
| A line | 4 MiB |
| A name | 100 bytes |
| An id | 2^53 − 1 |
| A score | ±1,000,000,000, once it's rounded |
| `below` | 5,000 digits in each number |
| Plants | 10,000 in a change, and 200,000 in a pedigree |
| Candidates | 10,000 |
| Open calls on a connection | 16 searches and plans together, and 256 kinship questions, of which 8 have their medium try at a time, and 8 slow ones run |
| Silence with no call open | 10 minutes |

### Which calls wait

Changes wait in one queue and are saved one at a time, whichever pedigree they're for. Calculations take turns on one core, and a kinship question is one of three kinds.

- A **quick** one involves at most 1,000 plants, ancestors included, and about 2 ms of arithmetic. Each question gets that much as it arrives, without waiting for a turn.
- A **medium** one is within ten times those limits. Each question that isn't quick gets a try of that size, in short turns that quick questions pass. It waits for the others' tries, but never for a slow question, a search or a plan to finish. Those keep getting their turns meanwhile.
- Any other is **slow.** It passes searches too, but starts afresh after its medium try, and waits in line with its connection's slow questions.

### Memory

A kinship's memory grows with the square of the number of ancestors in a generation, and a call that outgrows its limit is refused as `too_large`, even after it has sent some pairs. A search or a plan remembers the ancestors' kinships, and forgets earlier pairs' work when its memory is nearly full, which takes time but changes no answer. So it's `too_large` only if one kinship doesn't fit beside the records of its plants and their ancestors. That kinship may need more or less memory than it does as a question.

When the whole server is short, which begins at three quarters of its limit, it answers `unavailable`, and you can try again later. There's no quota on the memory of all calls together.
- A call that runs short while within its own limit is `unavailable`, even if it's alone. A search doesn't forget for the server's sake, so on a small server, set `--call-memory` lower too.
- A paused search holds its memory, and can end as `unavailable`. Cancel one that you've finished with.
- A change that runs short is `unavailable`, and its connection carries on. If the store had begun to take it, and its pedigree's revision has moved, as by another tool's change, it's `outcome_unknown`. Rarely, a large correction leaves no memory for its own reply, and gets `outcome_unknown` or a reset connection. It may then have been saved.
- Even a removal can run short, and then a smaller one, a restart or a higher limit may help. Each removed name stays in memory until the server stops.
- A line that there's no room even to read gets `closing` with `server_full`, and isn't run.

## Speed

**Searches slow down at 30 generations of 2,000 plants.** A larger `--call-memory` helps there. These times were measured at the default memory, unless they say otherwise.

| What | Time |
|-|-|
| A quick question, beside a search | Under 2 ms, typically |
| A medium question, behind 40 slow ones | 2 to 3 s |
| A kinship in 30 generations of 300 | Under 1 s |
| A kinship in 100 generations of 2,000 | Refused as `too_large` after 35 s |
| The best 20 pairs of 10,000 candidates | 50 ms |
| A search or a plan that tries all 50 million of their pairs | 50 s |
| A plan of 1,000 crosses from 10,000 candidates | 0.1 to 1 s |
| A search of the last 200 plants in 12 generations of 2,000 | 8 s |
| The same in 25 generations | 28 s |
| The same in 30 generations | 180 s for 60% of the pairs, or 33 s for all with `--call-memory 4096` |
| A correction, or a removal of 10,000, among 200,000 plants | 0.1 to 0.4 s |
