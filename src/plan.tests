// Compares plans with a slow model, taken from README.md's words. The model sorts a real search's
// pairs out by hand, by the plants' names and records, and counts everything again for each pair.
import sim
import ./limit { Limit }
import ./pairings { Points }
import ./plant { Origin }
import ./protocol { PlanCandidate }
import ./samples { ancestry_of, plants, random_pedigree }
import ./search { Search }

data Model { origins: Map<Name, Origin>, question: PlanQuestion }

// The plant that this one is a clone of, or else itself.
fn Model.original(self, name: Name) -> Name {
  if @origins[name] is :clone(clone) { @original(clone.source) } else { name }
}

fn Model.are_same(self, pair: NamedPair, other: NamedPair) -> Bool {
  [@original(pair.0), @original(pair.1)].sorted()
    == [@original(other.0), @original(other.1)].sorted()
}

fn Model.is_offspring(self, name: Name, parent: Name) -> Bool {
  @origins[@original(name)].forebears().any(forebear => @original(forebear) == @original(parent))
}

fn Model.clones_entered(self, name: Name) -> List<PlanCandidate> {
  @question.candidates.filter(candidate => @original(candidate.name) == @original(name))
}

fn Model.is_overused(self, name: Name, places: [Name]) -> Bool {
  most = @clones_entered(name).filter_map(candidate => candidate.uses).min() else @question.uses
  places.count(place => @original(place) == @original(name)) > most
}

fn Model.has_overused_family(self, places: [Name]) -> Bool {
  most = @question.family_uses else return false
  @origins.keys().any(parent => places.count(place => @is_offspring(place, parent)) > most)
}

fn Model.obstacle(self, pair: NamedPair, offered: [Pair], taken: [Pair]) -> Obstacle? {
  (a, b) = pair
  places = places_of(taken) + [a, b]
  if @clones_entered(a).is_empty() or @clones_entered(b).is_empty() { return :not_a_candidate }
  if @original(a) == @original(b) { return :same_plant }
  if not offered.any(cross => @are_same((cross.a, cross.b), pair)) { return :too_related }
  if @question.barred_pairs().any(barred => @are_same(barred, pair)) { return :barred }
  if taken.any(cross => @are_same((cross.a, cross.b), pair)) { return :repeated }
  if places.any(place => @is_overused(place, places)) { return :uses }
  if @has_overused_family(places) { return :family_uses }
  none
}

fn places_of(crosses: [Pair]) -> List<Name> { crosses.flat_map(cross => [cross.a, cross.b]) }

// `offered` is what a search of the candidates gives.
fn Model.crosses(self, offered: [Pair]) -> List<Pair> fails CannotFix {
  var taken = List<Pair>()
  for pair in @question.fixed_pairs() {
    if @obstacle(pair, offered, taken) is some(obstacle) { fail CannotFix { pair, obstacle } }
    taken += offered.filter(cross => @are_same((cross.a, cross.b), pair))
  }

  for cross in offered {
    if taken.size < @question.crosses and @obstacle((cross.a, cross.b), offered, taken) is none {
      taken.push(cross)
    }
  }

  taken
}

fn Model.is_or_descends_from(self, name: Name, ancestor: Name) -> Bool {
  name == ancestor
    or @origins[name].forebears().any(forebear => @is_or_descends_from(forebear, ancestor))
}

fn Model.unknown_parents(self, chosen: [Name]) -> List<Name> {
  lacking = @origins.keys().sorted().filter(name => @origins[name].lacks_parent())
  lacking.filter(name => chosen.any(place => @is_or_descends_from(place, name)))
}

fn searched(pedigree: Str, question: PlanQuestion) -> List<Pair> {
  candidates = question.candidates.map(it => search.Candidate { name: it.name, score: it.score })
  ancestry = Frozen.of(ancestry_of(pedigree, candidates.map(candidate => candidate.name)))
  var all = Search(ancestry, candidates, question.below), found = List<Pair>()
  var budget = Budget { steps: Int.max_value() }
  while all.next(edit budget) is some(suggestion) { found.push(Pair.of(suggestion)) }
  found
}

const pedigree_size = 16

fn drawn_pairs(most: Size) -> List<NamedPair> {
  List.filled_by(
    Sim.below(most + 1),
    _ => ("P{Sim.below(pedigree_size)}", "P{Sim.below(pedigree_size)}"),
  )
}

// Many of the scores tie.
fn drawn_question() -> PlanQuestion {
  var candidates = List<PlanCandidate>()
  for number in 0..pedigree_size {
    if Sim.below(5) == 0 { continue }
    score = Points.units(Sim.below(6) - 2)
    uses: protocol.OwnUses? = if Sim.below(4) == 0 { Sim.below(4) } else { none }
    candidates.insert(Sim.below(candidates.size + 1), PlanCandidate {
      name: "P{number}",
      score,
      uses,
    })
  }

  crosses = 1 + Sim.below(12)
  PlanQuestion {
    pedigree: "rye",
    candidates,
    below: Limit.read(sim.one_of(["1/10", "1/4", "1/2", "1"])) else panic("these are limits"),
    crosses,
    uses: 1 + Sim.below(4),
    family_uses: if Sim.below(4) == 0 { none } else { 1 + Sim.below(6) },
    fixed: drawn_pairs(min(crosses, sim.one_of([0, 1, 4]))),
    barred: drawn_pairs(20),
  }
}

// Takes a step at a time, and forgets its work all the time.
fn made(pedigree: Str, question: PlanQuestion) -> Plan {
  ancestry = Frozen.of(ancestry_of(pedigree, question.names()))
  make(question, ancestry, () => Budget { steps: 1, bytes: 0 })
}

fn problem_with(pedigree: Str, question: PlanQuestion) -> CannotFix? {
  _ = made(pedigree, question) catch CannotFix(problem) { return problem }
  none
}

test "a plan is what sorting out a search's pairs by hand gives" (seed: u64) {
  pedigree = random_pedigree(seed, pedigree_size)
  origins = Map.of(plants(pedigree), plant => (plant.name, plant.origin.value))
  for _ in 0..10 {
    question = drawn_question()
    offered = searched(pedigree, question)
    model = Model { origins, question }
    expected = model.crosses(offered) catch problem {
      expect problem_with(pedigree, question) == problem
      continue
    }

    plan = made(pedigree, question)
    expect plan.crosses == expected
    expect plan.missing == question.crosses - expected.size
    expect plan.unknown_parents == model.unknown_parents(places_of(expected))
  }
}
