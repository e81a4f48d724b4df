# Grass Pedigree Questions

A TCP server that helps turfgrass breeders cross good plants that aren't too closely related. It keeps pedigrees with self-pollinated plants and clones, gives the kinship of any two plants as an exact fraction, and streams the best pairs below a limit. Parentage can be corrected at any time, which restarts only the calls that it affects.

    stet build
    tmp/main --port 7400 --data data

It listens on 127.0.0.1, has no sign-in, and saves its pedigrees in the `--data` folder.

## A conversation

Each message is a JSON object on one line. Here `>` marks what the client sends, and `<` what it gets. The client gives each call an `id`, and needn't wait for one call to end before it sends the next.

Upload a pedigree. Nobody knows what pollinated Dune.

    > {"id":1,"call":"upload","pedigree":"rye","plants":[{"name":"Ace","origin":"founder"},{"name":"Bay","origin":"founder"},{"name":"Fen","origin":"founder"},{"name":"Cove","origin":"cross","seed":"Ace","pollen":"Bay"},{"name":"Dune","origin":"cross","seed":"Ace","pollen":null},{"name":"Dune S1","origin":"selfed","parent":"Dune"},{"name":"Cove 2","origin":"clone","source":"Cove"}]}
    < {"reply":"saved","id":1,"revision":1}

Ask about one pair.

    > {"id":2,"call":"kinship","pedigree":"rye","a":"Cove 2","b":"Dune S1"}
    < {"reply":"kinship","id":2,"kinship":"1/8","unknown_parents":["Dune"],"revision":1}

Search for the best pair below 1/4.

    > {"id":3,"call":"search","pedigree":"rye","below":"1/4","count":1,"candidates":[{"name":"Cove 2","score":8.5},{"name":"Dune S1","score":7},{"name":"Fen","score":6}]}
    < {"reply":"pair","id":3,"a":"Cove 2","b":"Dune S1","score":15.500000,"kinship":"1/8","has_unknown_parents":true}
    < {"reply":"paused","id":3,"pairs":1,"revision":1}

Dune turns out to be Cove's full sibling, so the open search starts again.

    > {"id":4,"call":"correct","pedigree":"rye","plants":[{"name":"Dune","origin":"cross","seed":"Ace","pollen":"Bay"}]}
    < {"reply":"saved","id":4,"revision":2}
    < {"reply":"restarted","id":3}
    < {"reply":"pair","id":3,"a":"Cove 2","b":"Fen","score":14.500000,"kinship":"0/1","has_unknown_parents":false}
    < {"reply":"paused","id":3,"pairs":1,"revision":2}
    > {"id":3,"call":"more","count":10}
    < {"reply":"pair","id":3,"a":"Dune S1","b":"Fen","score":13.000000,"kinship":"0/1","has_unknown_parents":false}
    < {"reply":"done","id":3,"pairs":2,"revision":2}

A plant can't be its own ancestor.

    > {"id":5,"call":"correct","pedigree":"rye","plants":[{"name":"Ace","origin":"selfed","parent":"Cove 2"}]}
    < {"reply":"refused","id":5,"reason":"own_ancestor","plants":["Ace","Cove 2","Cove"]}

## The protocol

| `call` | Fields | Replies |
|-|-|-|
| `upload` | `pedigree`, and `plants` to add, in any order | `saved`, once they're all on disk |
| `correct` | `pedigree`, and `plants` with their new origins | `saved`, likewise |
| `kinship` | `pedigree`, `a`, `b` | `kinship` |
| `search` | `pedigree`, `candidates`, `below`, and optionally `count` | Each `pair`, highest total score first, and then `done`. After `count` pairs it says `paused`, and stays open |
| `more` | `count`, with an open search's `id` | That search carries on |
| `cancel` | An open call's `id` | That call ends with `canceled`, unless it finishes first |

- **Origins** are `founder`, `cross` (with `seed` and `pollen`), `selfed` (with `parent`) and `clone` (with `source`). A parent that is null or left out is unknown. Founders and unknown parents count as unrelated and not inbred.
- **Unknown parents are flagged,** since the true kinship may then be higher. `unknown_parents` names the plants that lack one, among the two and their ancestors. A pair has `has_unknown_parents`.
- **`below`** is a string with a fraction or a decimal from 0 to 1. A pair at exactly that kinship is left out.
- **`restarted`** means that one of the call's plants, or an ancestor of one, was corrected, on any connection. Discard the pairs that the call has sent. It begins again, and sends as many as you've asked for in all.
- **`refused`** ends a call. [src/refusal.stet](src/refusal.stet) explains each reason. A refused change changes nothing, except that after `outcome_unknown` it may have been saved.
- **`closing`** has no id, and ends the connection and its calls. Its reason is `not_a_call` (a line with no valid id), `id_in_use`, `line_too_long`, `idle`, `server_full` or `shutting_down`.

A search with no `count` streams as fast as you read, so a quick answer arrives behind whatever the network already holds. A client that reads slowly should give a `count`.

## Limits

| What | At most |
|-|-|
| A line | 4 MiB |
| A name | 100 bytes |
| An id | 2^53 − 1 |
| A score | ±1,000,000,000, with six decimal places |
| Plants | 10,000 in a change, and 200,000 in a pedigree |
| Candidates | 10,000 |
| Open calls on a connection | 16 searches, and 256 kinship questions, of which 8 slow ones run at a time |
| Silence with no call open | 10 minutes |
| Memory for one call | 1,024 MiB, or what `--call-memory` says |

A call's memory grows with the square of the number of ancestors in a generation. With 30 generations of 300, a kinship took under a second. With 100 generations of 2,000, it was refused as `too_large`. Calculations share one core. A search of 10,000 candidates sent its best 20 pairs in 50 ms, and took about 50 s to try all 50 million, while quick questions typically took under 2 ms.

## What's proved

- The fraction that's calculated for a pair is exactly the textbook kinship, in lowest terms. On one traced ancestry, that's the same in either direction, is from 0 to 1, and is at least 1/2 for a plant with itself.
- A clone is the same individual as its source, no other two plants are, and every other plant has the parents that its record names.
- A plant is flagged exactly when a plant that it came from is unknown or flagged.
- Each pair that a search finds is two different individuals, with their own kinship, strictly below the limit, and is flagged if either plant is.
- A lineage that has been traced matches the records, and no plant in it is its own ancestor.

**Checked on every change:** the changed plants are traced, and the change is refused if that finds a cycle. A recorded plant can't be edited without the mark that open calls look for.

**Only tested:**
- That the textbook kinship is the chance of passing on the same gene copy, however the plants are numbered. A model counts every way of passing them down.
- That a search misses no pair, repeats none and sends the best first.
- That a correction with no cycle is accepted.
- Restarts, pauses and cancels, and that quick questions pass long searches.
- Reading requests and limits, and writing replies.
- That a confirmed change survives a crash, and that none is half saved.
