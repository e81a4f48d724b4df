# Grass Pedigree Questions

A TCP server that helps turfgrass breeders cross good plants that aren't too closely related. It keeps pedigrees with self-pollinated plants and clones, gives the kinship of any two plants as an exact fraction, streams the best pairs below a limit, and plans crosses that can be made together. Parentage can be corrected and plants removed at any time, which restarts only the calls that it affects.

    stet build
    tmp/main --port 7400 --data data

It listens on 127.0.0.1, and saves its pedigrees in the `--data` folder. There's no sign-in, so every client may read and change every pedigree. `STET_MEMORY`, as in `STET_MEMORY=2G`, limits the whole server's memory, which is otherwise the container's or the machine's.

**To back up,** stop the server with SIGTERM, wait for it to exit, copy the whole data folder, and compare the copy with `diff -r`. To restore, start the server on a copy of that. Don't skip the comparison: a journal that has lost its end is taken for a crash, so the server starts without its last changes, and says so only in its log.

## A conversation

Each message is a JSON object on one line. Here `>` marks what the client sends, and `<` what it gets. The client gives each call an `id`, and needn't wait for one call to end before it sends the next.

Upload a pedigree. Nobody knows what pollinated Dune.

    > {"id":1,"call":"upload","pedigree":"rye","plants":[{"name":"Ace","origin":"founder"},{"name":"Bay","origin":"founder"},{"name":"Fen","origin":"founder"},{"name":"Cove","origin":"cross","seed":"Ace","pollen":"Bay"},{"name":"Dune","origin":"cross","seed":"Ace","pollen":null},{"name":"Dune S1","origin":"selfed","parent":"Dune"},{"name":"Cove 2","origin":"clone","source":"Cove"}]}
    < {"reply":"saved","id":1,"revision":1}

Ask about one pair.

    > {"id":2,"call":"kinship","pedigree":"rye","a":"Cove 2","b":"Dune S1"}
    < {"reply":"kinship","id":2,"kinship":"1/8","unknown_parents":["Dune"],"revision":1}

Search for the best pair below 1/4.

    > {"id":3,"call":"search","pedigree":"rye","below":"1/4","count":1,"candidates":[{"name":"Cove 2","score":8.5},{"name":"Dune S1","score":7},{"name":"Fen","score":6}]}
    < {"reply":"pair","id":3,"a":"Cove 2","b":"Dune S1","score":15.500000,"kinship":"1/8","has_unknown_parents":true}
    < {"reply":"paused","id":3,"pairs":1,"revision":1}

Dune turns out to be Cove's full sibling, so the open search starts again.

    > {"id":4,"call":"correct","pedigree":"rye","plants":[{"name":"Dune","origin":"cross","seed":"Ace","pollen":"Bay"}]}
    < {"reply":"saved","id":4,"revision":2}
    < {"reply":"restarted","id":3}
    < {"reply":"pair","id":3,"a":"Cove 2","b":"Fen","score":14.500000,"kinship":"0/1","has_unknown_parents":false}
    < {"reply":"paused","id":3,"pairs":1,"revision":2}
    > {"id":3,"call":"more","count":10}
    < {"reply":"pair","id":3,"a":"Dune S1","b":"Fen","score":13.000000,"kinship":"0/1","has_unknown_parents":false}
    < {"reply":"done","id":3,"pairs":2,"revision":2}

A plant can't be its own ancestor.

    > {"id":5,"call":"correct","pedigree":"rye","plants":[{"name":"Ace","origin":"selfed","parent":"Cove 2"}]}
    < {"reply":"refused","id":5,"reason":"own_ancestor","plants":["Ace","Cove 2","Cove"]}

Plan two crosses that use no plant twice. Taking the best pair leaves Bay with its own offspring, so the plan is one short.

    > {"id":6,"call":"plan","pedigree":"rye","below":"1/4","crosses":2,"uses":1,"candidates":[{"name":"Ace","score":9},{"name":"Fen","score":8},{"name":"Bay","score":7},{"name":"Cove 2","score":6}]}
    < {"reply":"plan","id":6,"crosses":[{"a":"Ace","b":"Fen","score":17.000000,"kinship":"0/1","has_unknown_parents":false}],"missing":1,"group_kinship":"1/4","unknown_parents":[],"revision":2}

Fixing another cross first makes it full.

    > {"id":7,"call":"plan","pedigree":"rye","below":"1/4","crosses":2,"uses":1,"fixed":[["Cove","Fen"]],"candidates":[{"name":"Ace","score":9},{"name":"Fen","score":8},{"name":"Bay","score":7},{"name":"Cove 2","score":6}]}
    < {"reply":"plan","id":7,"crosses":[{"a":"Fen","b":"Cove 2","score":14.000000,"kinship":"0/1","has_unknown_parents":false},{"a":"Ace","b":"Bay","score":16.000000,"kinship":"0/1","has_unknown_parents":false}],"missing":0,"group_kinship":"3/16","unknown_parents":[],"revision":2}

Dune was uploaded by mistake, but it can't be removed while its offspring stays.

    > {"id":8,"call":"remove","pedigree":"rye","plants":["Dune"]}
    < {"reply":"refused","id":8,"reason":"still_needed","plants":["Dune","Dune S1"]}

They can go together.

    > {"id":9,"call":"remove","pedigree":"rye","plants":["Dune","Dune S1"]}
    < {"reply":"saved","id":9,"revision":3}
    > {"id":10,"call":"kinship","pedigree":"rye","a":"Cove","b":"Dune"}
    < {"reply":"refused","id":10,"reason":"no_such_plant","plants":["Dune"]}

## The protocol

| `call` | Fields | Replies |
|-|-|-|
| `upload` | `pedigree`, and `plants` to add, in any order | `saved`, once they're all on disk |
| `correct` | `pedigree`, and `plants` with their new origins | `saved`, likewise |
| `remove` | `pedigree`, and `plants`, which are just names, in any order | `saved`, likewise |
| `kinship` | `pedigree`, `a`, `b` | `kinship` |
| `search` | `pedigree`, `candidates`, `below`, and optionally `count` | Each `pair`, highest total score first, and then `done`. After `count` pairs it says `paused`, and stays open |
| `plan` | `pedigree`, `candidates`, `below`, `crosses`, `uses`, and optionally `family_uses`, `fixed` and `barred` | `plan` |
| `more` | `count`, with an open search's `id` | That search carries on |
| `cancel` | An open call's `id` | That call ends with `canceled`, unless it finishes first |

- **Origins** are `founder`, `cross` (with `seed` and `pollen`), `selfed` (with `parent`) and `clone` (with `source`). A parent that is null is unknown, and so is one that an upload leaves out. Founders and unknown parents count as unrelated and not inbred.
- **A correction replaces a plant's whole origin,** so a `cross` has to give both `seed` and `pollen`, and a `selfed` its `parent`, each as a name or null. Otherwise the whole correction is `invalid`, whatever is recorded, and `detail` gives the first missing field, as in `plants[1].seed`.
- **Correcting a clone's origin separates it from its source.** To correct both, correct the source.
- **Unknown parents are flagged,** since the true kinship may then be higher. `unknown_parents` names the plants that lack one, among the two and their ancestors. A pair has `has_unknown_parents`.
- **A `score`** is any JSON number, and not one in quotes. `NaN` isn't JSON, so a line that has it closes the connection as `not_a_call`. A score is rounded to six decimal places from its digits as written, and an exact half goes away from zero. Only the rounded score counts, for the limit on scores, the order, the choice among clones and a pair's total. Nothing else is rounded.
- **`below`** is a string with a fraction or a decimal from 0 to 1. A pair at exactly that kinship is left out.
- **A removed name** is as if it had never been uploaded. It doesn't count toward its pedigree's limit, and may be uploaded again with any origin. No other plant's record changes, so removing a clone removes only that name. A pedigree that's left empty still exists, and its revisions carry on.
- **A removal is refused** for the first that applies of `invalid`, `no_such_pedigree`, `no_such_plant`, `listed_twice` and `still_needed`. The last means that a plant which would stay names a listed one as its parent or source. `plants` has the listed one, and then the one that would stay. Remove that one too, or correct it first.
- **`restarted`** means that one of the call's plants, or an ancestor of one, was corrected or removed, on any connection. Discard the pairs that the call has sent. It begins again, and sends as many as you've asked for in all. If a name that it gave is still gone, it's refused as `no_such_plant`. Replies that were already queued still arrive ahead of it, even after another connection has its `saved`.
- **`refused`** ends a call. [src/refusal.stet](src/refusal.stet) explains each reason. A refused change changes nothing, except that after `outcome_unknown` it may have been saved.
- **`closing`** has no id, and ends the connection and its calls. Its reason is `not_a_call` (a line with no valid id), `id_in_use`, `line_too_long`, `idle`, `server_full` or `shutting_down`.
- **A client may close its sending side** and still get its replies, but a search that pauses is then canceled. To find out whether that client is still there, the server writes a space after each second of silence, so a reply may begin with spaces.

`count` is optional. A search without one streams as fast as you read, so a quick answer arrives behind whatever the network already holds. A client that reads slowly should give a `count`. One that reads nothing for 60 s while replies are waiting is reset, with no `closing`, and loses all of its calls. The system only reports reading in steps of up to 360 KB, so keep to at least 6 KB a second.

## Plans

A plan has a search's `pedigree`, `candidates` and `below`, and these:

| Field | Meaning | Range |
|-|-|-|
| `crosses` | How many you want | 1 to 1,000 |
| `uses` | The most crosses that one plant may be in | 1 to 1,000 |
| A candidate's own `uses` | Replaces that, for this plant | 0 to 1,000 |
| `family_uses` | The most places that one family may fill. A cross has two places | 1 to 2,000 |
| `fixed` | Pairs that you've promised, as in `[["A","B"]]` | At most `crosses` |
| `barred` | Pairs that you don't want, of any of the pedigree's plants | At most 10,000 |

A family is one recorded plant's offspring, by seed, pollen or selfing, so a plant may be in two. An unknown parent makes no family. A pair is the same either way round. Clones are one plant, whether or not they're candidates: they share their uses, families, offspring, and fixed and barred pairs. If several have their own `uses`, the lowest counts.

The plan takes the fixed crosses first, in your order, and they count toward every limit. Then it goes through the pairs in a search's order. It takes each that isn't barred or already taken, and keeps within the plants' and families' uses, until it's full. **No choice is undone, so a plan may be short where another would be full,** as the two in the conversation above show.

- **`crosses`** are in the order taken, each as the search would give it, and **`missing`** is how many the plan is short.
- **`group_kinship`** is the mean kinship over all ordered pairs of the plan's places, including each place with itself. The lower it is, the more diversity you keep. It's an exact fraction in lowest terms, or null if there are no crosses.
- **`unknown_parents`** names the plants that lack a parent, among the chosen ones and their ancestors.
- **`cannot_fix`** refuses a plan at the first fixed cross that can't be taken. `plants` has its two names as you sent them, and `detail` is the first that applies of `not_a_candidate`, `same_plant`, `too_related`, `barred`, `repeated`, `uses` and `family_uses`. Before that, a plan is refused wherever a search would be, and as `no_such_plant` for an unrecorded name in any pair.

A plan runs as a search does, with the same memory limit, and can be canceled. It never pauses, and ignores `more`. It says `restarted` and begins again if any plant that it names is corrected or removed, even in a barred pair, or an ancestor of one.

## Limits

| What | At most |
|-|-|
| A line | 4 MiB |
| A name | 100 bytes |
| An id | 2^53 − 1 |
| A score | ±1,000,000,000, once it's rounded |
| `below` | 5,000 digits in each number |
| Plants | 10,000 in a change, and 200,000 in a pedigree |
| Candidates | 10,000 |
| Open calls on a connection | 16 searches and plans together, and 256 kinship questions, of which 8 have their medium try at a time, and 8 slow ones run |
| Silence with no call open | 10 minutes |
| Memory for one call | 1,024 MiB, or what `--call-memory` says |

Calculations share one core. A search of 10,000 candidates sent its best 20 pairs in 50 ms, and took about 50 s to try all 50 million, while quick questions typically took under 2 ms.

A plan of 1,000 crosses from 10,000 candidates took 0.1 s, or 1 s with 30 generations of 300 behind them. One that ran out of families' places took 0.3 s. But if nearly all pairs are too related, it has to try them all as a search does, which took 50 s.

A kinship question is quick if it involves at most 1,000 plants, ancestors included, and about 2 ms of arithmetic. Each question gets that much as it arrives, without waiting for a turn. A quick one took under 0.1 s behind a burst of 40 slow ones, or behind 16 searches that each traced 190,000 plants.

A question that isn't quick is medium if it's within ten times those limits: 10,000 plants, ancestors included, and about 20 ms of arithmetic. Each such question gets a try of that size, in short turns that quick questions pass. So a medium one waits for the others' tries, but never for a slow question, a search or a plan to finish. Those keep getting their turns meanwhile. A question of 4 ms took 2 to 3 s behind a burst of 40 slow ones, which took 9 to 13 s, and 20 s behind 255.

Any other question is slow. It passes searches too, but starts afresh after its medium try, and waits in line with its connection's slow questions.

Changes wait in one queue and are saved one at a time, whichever pedigree they're for. One to the youngest plant of 100 generations of 2,000 took 0.1 s, or 0.3 s beside running searches. A removal reads its whole pedigree. Removing 10,000 of 200,000 plants took 0.1 s, or 0.4 s with the longest names. Each removed name stays in memory until the server stops, so that open calls can notice it, which took about 50 bytes for a short one.

## Memory

A kinship's memory grows with the square of the number of ancestors in a generation. With 30 generations of 300, a kinship took under a second. With 100 generations of 2,000, it was refused as `too_large`, after 35 s.

A search or a plan remembers the ancestors' kinships, at about 17 bytes each, or over four times that beyond 32 generations. When its memory is nearly full it forgets what earlier pairs left. So it's `too_large` only if one kinship that it needs doesn't fit beside the records of its plants and their ancestors. That kinship may take more or less than it does as a question, since all of a call's plants decide the order in which ancestors are taken. Forgetting changes no answer, but it takes time.

At the default memory, a search of all of 30 generations of 300 took 53 s. With generations of 2,000, a search of the last 200 plants took 8 s for 12 generations, and 28 s for 25. **Searches still slow down at 30 generations of 2,000,** where that one sent 11,900 of its 19,862 pairs in 180 s. With `--call-memory 4096` it was done in 33 s. Memory that's grown or freed by a very large call can hold everything up for a few tenths of a second.

**When the whole server is short,** which begins at three quarters of its limit, it answers `unavailable`, and you can try again later. There's no quota on the memory of all calls together.
- A call that runs short while within its own limit is `unavailable`, even if it's alone. A search doesn't forget for the server's sake, so on a small server, set `--call-memory` lower too.
- A paused search holds its memory, and can end as `unavailable`. Cancel one that you've finished with.
- A change that runs short is `unavailable` and changes nothing, and its connection carries on. That can be so for a removal too, and then a smaller one, a restart or a higher limit may help. If the store had begun to take the change, and its pedigree's revision has moved, as by another tool's change, it's `outcome_unknown`.
- A line that there's no room even to read gets `closing` with `server_full`, and isn't run.

## What's proved

The numbers are those of the rules in [NOTES.md](NOTES.md). The proofs are about calls that end with an answer. They don't say that a call gets one: a search can be refused as `too_large` even after it has sent some pairs. They take the word of Stet's libraries, such as the store's.

- **A kinship (1, 2, 5)** in a reply is the textbook kinship of the two plants that the call named, as they were saved during it, written in lowest terms. [src/textbook.stet](src/textbook.stet) defines that from the records alone, and the order in which plants are traced or numbered makes no difference. On the same records, the text is the same in either direction, and the same for a clone as for its source. `unknown_parents` has just the plants that lack a parent, among the two and their ancestors. An unknown parent is never taken for a recorded plant, or for another plant's parent.
- **The saved pedigrees (3)** start with no cycle and no named parent that's missing, and no change that the server can make brings one in. A new kind of change has to be proved to keep that too. A trace that reports a cycle or a missing plant has found a real one.
- **Memory (13):** a kinship that's recalled is exactly that pair's, however much has been forgotten. So a call that ends with an answer has the same kinships with any memory.
- **A search (2, 4, 5)** that's done has found every pair of candidates below the limit, once and best first, and no other pair. One that has paused has skipped no better pair. Clones count as one plant, under a name with their best score. Each pair has its own plants' kinship and total score, and is flagged exactly when one of them rests on an unknown parent. Each batch of pairs is handed on for writing once, and `done` counts them.
- **A plan (9, 10)** begins with every fixed cross, in order. None of its crosses is barred, repeated, or at or above the limit, and no plant or family is overused, under any clone's name. Each cross after the fixed ones scored as well as any that could have been added then. It's short only if no pair of candidates could be added, and `missing` says by how many. [src/terms.stet](src/terms.stet) defines all that, by counting afresh from the crosses.
- **A plan's figures (1, 5):** each cross has its plants' exact kinship, score and flag, as a search's pair does. `group_kinship` is a fraction equal to the mean over all ordered pairs of places, or null just when there are none. `unknown_parents` has just the plants that lack a parent, among the chosen ones and their ancestors.
- **A `cannot_fix`** is for the first fixed cross that really can't be taken, and for the first reason that applies. Copying those into `plants` and `detail` is only tested.
- **An upload or a correction (6)** that's accepted gives its plants the origins that it lists, and alters no other plant's record. That an old upload can't undo a correction is only tested.
- **A removal (3, 11)** takes all of its plants at the next revision and alters no other plant's record, or else it's refused and changes nothing. Unless the store fails, it's accepted exactly when its pedigree exists, its plants are recorded and listed once, and no plant that stays comes from one of them.
- **No answer from old records (6)** is queued for the client. A kinship, pair, `done`, plan or `cannot_fix` is queued only if the call's plants and their ancestors are still saved as it read them. Replies that were already queued still arrive, even after another connection has its `saved`. A call restarts only if the store lists one of those plants as corrected or removed since the call last looked.
- **A question (7)** waits in line with the slow ones only after its medium try has ended without an answer. That try does a limited amount of arithmetic, and never waits in line with slow questions. That it's enough for a medium question, and how long it takes, are only tested.

**Where the proofs stop:** they begin at a request that has been parsed, and end at the reply that's given to the JSON writer, or for a search at each batch of pairs. They don't cover the socket or the disk.

**Checked on every change:** the changed plants are traced, and the change is refused if that finds a cycle or a missing parent. The proof of rule 3 shows that this check is enough, and that no change skips it. Nothing checks again the data that's loaded at a start. The store also refuses to edit a recorded plant without marking it with the next revision.

**Only tested:**
- That the textbook kinship is the chance of passing on the same gene copy. A model counts every way of passing them down, and the server's replies are compared with it.
- That valid uploads, corrections and questions are accepted, that calls end, and that a refused change leaves nothing behind.
- Which reason and plants a refused removal gives, which are compared with a model.
- That a quick or medium question passes searches, plans and slow questions, and a quick one passes medium ones (7), in a simulation and on the built server at its largest sizes.
- That a correction which leaves a parent out is refused (12).
- That a search or a plan finishes if each of its kinships fits, with its ties in the same order (13), and how long it takes.
- That a server which is short of memory says `unavailable` or `server_full`, and has then changed nothing (11), on the built server.
- That calls stop once their client has gone.
- That an affected call says `restarted` promptly and begins again, even if a removed plant is already back, and that other calls carry on.
- Pausing and canceling.
- That a score is rounded correctly (8), which is compared with a long division on drawn numbers. The proofs of a search begin at the rounded scores.
- The order of pairs with equal scores, and so which of them a plan takes, and which of a cross's plants is `a`. Plans are compared with a model that sorts a search's pairs out by hand.
- That `group_kinship` is in lowest terms, and the `revision` in a reply.
- Reading requests and limits, passing each request to its code, and writing replies.
- That a confirmed change survives a crash, and that none is half saved.
