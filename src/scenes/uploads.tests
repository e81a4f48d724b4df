// Uploading plants.
import tasks
import server/scenarios { power_loss, set_disk_fault, start }
import ../client { ask, change, kinship, kinship_of, upload }
import ../expected { outline, refused, saved }
import ../main { with_server }

with scenarios

test "an upload is kept through a power failure, and may be sent again" {
  with_server(() => {
    expect ask("before", upload(1, "A; B; C = A x B")) == saved(1, 1)
    power_loss()
    start([])
    expect ask("after", upload(2, "A; B; C = A x B")) == saved(2, 1)
    expect ask("after", upload(3, "C = self A")) == refused(3, "conflict", ["C"])
  })
}

test "an upload that is refused adds none of its plants" {
  with_server(() => {
    expect ask("tool", upload(1, "A; B = clone Z")) == refused(1, "no_such_plant", ["Z"])
    expect ask("tool", upload(2, "A; A")) == refused(2, "listed_twice", ["A"])
    expect ask("tool", upload(3, "A = ? x ?")) == saved(3, 1)
  })
}

test "an upload may list its plants in any order, but can't have a cycle" {
  with_server(() => {
    expect ask("tool", upload(1, "C = A x B; B = clone A; A")) == saved(1, 1)
    expect ask("tool", upload(2, "D = C x E; E = self D")) == refused(2, "own_ancestor", ["D", "E"])
  })
}

test "a name is measured, compared and sorted by its bytes" {
  with_server(() => {
    pedigree = "Ace; ace; bay = Ace x ?; Cove = ace x ?; Dune = bay x Cove; {"é".repeat(50)}"
    expect ask("tool", upload(1, pedigree)) == saved(1, 1)
    expect kinship_of("Ace", "ace") == "0/1 at 1"
    expect ask("tool", kinship(2, "Dune", "Ace"))
      == `{"reply":"kinship","id":2,"kinship":"1/8","unknown_parents":["Cove","bay"],"revision":1}`

    reply = ask("tool", change(1, "upload", `{"name":"` + "é".repeat(51) + `","origin":"founder"}`))
    expect outline([reply]) == ["1 refused invalid"] and reply.contains("plants[0].name")
  })
}

test "when two tools upload different origins for a plant at once, one is refused" {
  with_server(() => {
    uploads = [upload(1, "A"), upload(1, "A = self ?")]
    replies = simulate(only: [], () => tasks.map_index(2, i => ask("tool-{i}", uploads[i])))
    expect replies.sorted() == [refused(1, "conflict", ["A"]), saved(1, 1)]
  })
}

test "an upload to a full disk is refused, and works once there's room" {
  with_server(() => {
    set_disk_fault(:full)
    expect ask("tool", upload(1, "A")) == refused(1, "unavailable")
    set_disk_fault(:ok)
    expect ask("tool", upload(2, "A = ? x ?")) == saved(2, 1)
  })
}
