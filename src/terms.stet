// What a plan was asked to keep to, as a breeder would check it. Nothing here runs. It's what plans
// are proved against, so it counts everything afresh from the crosses.
import ./ancestry { Ancestry, Individual }
import ./group
import ./lineage { Lineage }
import ./pairings { Points }
import ./plant { Name }
import ./protocol { NamedPair, Pair, Plan, PlanCandidate, PlanQuestion }
import ./refusal { Obstacle }
import ./search { Brief, Suggestion }

// The ancestry has every plant that the question names.
pub data Terms { question: PlanQuestion, ancestry: Frozen<Ancestry> }

// Clones are one individual, so what holds of this holds under any of their names.
pub spec fn Terms.individual(self, name: Name) -> Individual? {
  @ancestry.plants.get(name)?.individual
}

// The search that has the same candidates and limit.
pub spec fn Terms.search(self) -> Brief {
  Brief { ancestry: @ancestry, candidates: @question.search_candidates(), limit: @question.below }
}

// ## The reply

pub spec fn Terms.are_answered_by(self, plan: Plan) -> Bool {
  opaque
  any crosses: List<Suggestion> { @are_met_by(crosses) and @is_reported_in(crosses, plan) }
}

pub spec fn Terms.is_reported_in(self, crosses: [Suggestion], plan: Plan) -> Bool {
  are_written_as(crosses, plan.crosses)
    and plan.missing == @question.crosses - crosses.size
    and are_the_unknown(plan.unknown_parents, places_of(crosses), @ancestry)
    and @is_group_kinship(plan.group_kinship, places_of(crosses))
}

pub spec fn Terms.is_group_kinship(self, text: Text?, chosen: [Name]) -> Bool {
  any places: List<Individual> {
    places.size == chosen.size
      and (every at, name in chosen { @individual(name) == places[at] })
      and group.is_mean_kinship(text, @ancestry.parents, places)
  }
}

pub spec fn places_of(crosses: [Suggestion]) -> [Name] {
  crosses.flat_map(cross => [cross.a, cross.b])
}

pub spec fn are_written_as(crosses: [Suggestion], pairs: [Pair]) -> Bool {
  pairs.size == crosses.size and every at, cross in crosses {
    Pair { a, b, score, kinship, has_unknown_parents } = pairs[at]
    a == cross.a
      and b == cross.b
      and score == cross.score
      and kinship == cross.kinship.written()
      and has_unknown_parents == cross.has_unknown_parents
  }
}

// They're just the plants that lack a parent, among the chosen and their ancestors.
pub spec fn are_the_unknown(listed: [Name], chosen: [Name], ancestry: Ancestry) -> Bool {
  any lineage: Lineage {
    lineage.is_traced_from(chosen)
      and (every name, plant in lineage.plants {
        ancestry.plants.get(name)?.origin == plant.origin
      })
      and every name: Name {
        listed.has(name)
          == (lineage.plants.get(name) is some(plant) and plant.origin.lacks_parent())
      }
  }
}

// ## The choice

pub spec fn Terms.are_met_by(self, crosses: [Suggestion]) -> Bool {
  @are_begun_by(crosses)
    and @are_kept_by(crosses)
    and (crosses.size == @question.crosses or @can_add_nothing(crosses))
}

// Each cross is as the search would give it. The fixed ones come first, in their order, and each of
// the rest was as good as any that could be added.
pub spec fn Terms.are_begun_by(self, crosses: [Suggestion]) -> Bool {
  @question.fixed_pairs().size <= crosses.size <= @question.crosses
    and (every cross in crosses { @search().is_sound(cross) })
    and (every at, pair in @question.fixed_pairs() {
      @search().is_pair_of(crosses[at], pair.0, pair.1)
    })
    and every at in @question.fixed_pairs().size..crosses.size {
      @can_add_no_better(crosses[..at], crosses[at].score)
    }
}

pub spec fn Terms.can_add_nothing(self, crosses: [Suggestion]) -> Bool {
  every x in @search().candidates {
    every y in @search().candidates { not @can_add(crosses, x.name, y.name) }
  }
}

pub spec fn Terms.can_add_no_better(self, crosses: [Suggestion], score: Points) -> Bool {
  every x in @search().candidates {
    every y in @search().candidates {
      if @can_add(crosses, x.name, y.name) { x.score + y.score <= score }
    }
  }
}

pub spec fn Terms.can_add(self, crosses: [Suggestion], a: Name, b: Name) -> Bool {
  (some(x), some(y)) = (@individual(a), @individual(b)) else return false
  @search().wants(a, b) and @obstacle(crosses, x, y) is none
}

// ## Fixed crosses

// The fixed crosses ahead of this pair can be taken, and then this is what keeps it out.
pub spec fn Terms.cannot_fix(self, pair: NamedPair, obstacle: Obstacle) -> Bool {
  opaque
  any crosses: List<Suggestion> { @cannot_fix_after(crosses, pair, obstacle) }
}

pub spec fn Terms.cannot_fix_after(
  self,
  crosses: [Suggestion],
  pair: NamedPair,
  obstacle: Obstacle,
) -> Bool {
  @question.fixed_pairs().get(crosses.size) == pair
    and @are_first_fixed(crosses)
    and @are_kept_by(crosses)
    and @reason_against(crosses, pair.0, pair.1) == obstacle
}

pub spec fn Terms.are_first_fixed(self, crosses: [Suggestion]) -> Bool {
  every at, cross in crosses {
    @search().is_sound(cross)
      and @question.fixed_pairs().get(at) is some(pair)
      and @search().is_pair_of(cross, pair.0, pair.1)
  }
}

pub spec fn Terms.reason_against(self, crosses: [Suggestion], a: Name, b: Name) -> Obstacle? {
  (some(x), some(y)) = (@individual(a), @individual(b)) else return :not_a_candidate
  if not @is_candidate(x) or not @is_candidate(y) { return :not_a_candidate }
  if x == y { return :same_plant }
  if not @search().wants(a, b) { return :too_related }
  @obstacle(crosses, x, y)
}

pub spec fn Terms.is_candidate(self, plant: Individual) -> Bool {
  any candidate in @search().candidates { @individual(candidate.name) == plant }
}

// ## The limits

// None is barred or repeated, and no plant or family is overused.
pub spec fn Terms.are_kept_by(self, crosses: [Suggestion]) -> Bool {
  (every at, cross in crosses {
    not @is_barred(@individual(cross.a), @individual(cross.b)) and every earlier in 0..at {
      not @is_pair(
        crosses[earlier].a,
        crosses[earlier].b,
        @individual(cross.a),
        @individual(cross.b),
      )
    }
  })
    and every _, plant in @ancestry.plants {
      @times_used(crosses, plant.individual) <= @most_uses(plant.individual)
        and if @question.family_uses is some(most) {
          @places_filled(crosses, plant.individual) <= most
        }
    }
}

// The first limit that one more cross would break.
pub spec fn Terms.obstacle(self, crosses: [Suggestion], a: Individual, b: Individual) -> Obstacle? {
  if @is_barred(a, b) { return :barred }
  if @is_among(crosses, a, b) { return :repeated }
  if not @leave_uses(crosses, a, b) { return :uses }
  if not @leave_places(crosses, a, b) { return :family_uses }
  none
}

pub spec fn Terms.is_barred(self, a: Individual?, b: Individual?) -> Bool {
  any pair in @question.barred_pairs() { @is_pair(pair.0, pair.1, a, b) }
}

pub spec fn Terms.is_among(self, crosses: [Suggestion], a: Individual?, b: Individual?) -> Bool {
  any cross in crosses { @is_pair(cross.a, cross.b, a, b) }
}

// Whether these names are those individuals, either way round.
pub spec fn Terms.is_pair(self, x: Name, y: Name, a: Individual?, b: Individual?) -> Bool {
  (@individual(x) == a and @individual(y) == b) or (@individual(x) == b and @individual(y) == a)
}

pub spec fn Terms.leave_uses(self, crosses: [Suggestion], a: Individual, b: Individual) -> Bool {
  @times_used(crosses, a) < @most_uses(a) and @times_used(crosses, b) < @most_uses(b)
}

pub spec fn Terms.times_used(self, crosses: [Suggestion], plant: Individual) -> Int {
  crosses.count(cross => @individual(cross.a) == plant or @individual(cross.b) == plant)
}

pub spec fn Terms.most_uses(self, plant: Individual) -> Int {
  claim result >= 0

  @lowest_own_uses(@question.candidates, plant) else @question.uses
}

pub spec fn Terms.lowest_own_uses(self, candidates: [PlanCandidate], plant: Individual) -> Int? {
  claim every candidate in candidates {
    if @individual(candidate.name) == plant and candidate.uses is some(own) {
      result is some(lowest) and lowest <= own
    }
  }

  claim if result is some(lowest) {
    any candidate in candidates {
      @individual(candidate.name) == plant and candidate.uses == lowest
    }
  }

  last = candidates.last() else return none
  others = @lowest_own_uses(candidates[..candidates.size - 1], plant)
  if @individual(last.name) == plant and last.uses is some(own) {
    min(own, others else own)
  } else {
    others
  }
}

// Only a recorded plant has a family.
pub spec fn Terms.leave_places(self, crosses: [Suggestion], a: Individual, b: Individual) -> Bool {
  most = @question.family_uses else return true
  every _, parent in @ancestry.plants {
    @places_filled(crosses, parent.individual)
        + @places_in(a, parent.individual)
        + @places_in(b, parent.individual)
      <= most
  }
}

pub spec fn Terms.places_filled(self, crosses: [Suggestion], parent: Individual) -> Int {
  crosses.sum(
    cross => @places_in(@individual(cross.a), parent) + @places_in(@individual(cross.b), parent)
  )
}

// 1 if the plant is this parent's offspring, by seed, pollen or selfing, and otherwise 0.
pub spec fn Terms.places_in(self, plant: Individual?, parent: Individual) -> Int {
  if plant is some(known)
      and @ancestry.parents.get(known) is some(own)
      and (own.seed == parent or own.pollen == parent) {
    1
  } else {
    0
  }
}
