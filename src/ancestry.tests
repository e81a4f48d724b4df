import ./samples { ancestry_of }

test "clones of clones are one individual, and full siblings are two" {
  ancestry = ancestry_of("A; B; C = A x B; D = A x B; C1 = clone C; C2 = clone C1", ["C2", "D"])
  expect ancestry.parents.size == 4
  expect ancestry.plants["C2"].individual == ancestry.plants["C"].individual
}

test "an unknown parent flags all that descend from it, and a founder flags nothing" {
  pedigree = "A; B = self A; Stray = A x ?; C = clone Stray; D = B x C; E = self ?; F = ? x ?"
  ancestry = ancestry_of(pedigree, ["D", "E", "F"])
  flagged = ancestry.plants.keys().filter(name => ancestry.plants[name].has_unknown_parents)
  expect flagged.sorted() == ["C", "D", "E", "F", "Stray"]
  expect ancestry.plants_with_unknown_parents() == ["E", "F", "Stray"]
}

test "a founder that was brought in late is numbered late" {
  ancestry = ancestry_of("Late; A; B = self A; C = self B; D = Late x C", ["D"])
  expect ancestry.plants.keys() == ["A", "B", "Late", "C", "D"]
}
