// The messages on the wire. Each is a JSON object on a line of its own, and README.md lists them.
import format { Flat }
import json { Json }
import ./correction { CorrectedPlant }
import ./limit { Limit }
import ./pairings { Points, Score }
import ./plant { Name, Plant }
import ./refusal { Refusal }
import ./rounding { Rounded }
import ./search { Candidate, Suggestion }
import ./state { Revision }

pub const max_line_size = 4 << 20
const max_plants_in_change = 10_000
const max_candidates = 10_000
const max_crosses = 1_000
const max_barred = 10_000
const max_exact_number = (1 << 53) - 1  // Many JSON readers round a larger one.

// The client gives each call an id, and every reply to that call repeats it.
pub type CallId = Int where 0 <= it <= max_exact_number

// ## Requests

pub type Request =
  | upload(Upload)
  | correct(Correction)
  | remove(Removal)
  | kinship(KinshipQuestion)
  | search(SearchQuestion)
  | plan(PlanQuestion)
  | more(More)
  | cancel

Request is Json { tag = :member("call") }

pub type Plants = List<Plant> where 1 <= it.size <= max_plants_in_change
pub data Upload { pedigree: Name, plants: Plants }
pub type CorrectedPlants = List<CorrectedPlant> where 1 <= it.size <= max_plants_in_change
pub data Correction { pedigree: Name, plants: CorrectedPlants }
pub type Names = List<Name> where 1 <= it.size <= max_plants_in_change
pub data Removal { pedigree: Name, plants: Names }
pub data KinshipQuestion { pedigree: Name, a: Name, b: Name }

pub type Candidates = List<Candidate> where it.size <= max_candidates
pub type PairCount = Int where it >= 1

// With a `count`, the search pauses after that many pairs, until the client asks for more.
pub data SearchQuestion { pedigree: Name, candidates: Candidates, below: Limit, count: PairCount? }
pub data More { count: PairCount }

pub type CrossCount = Int where 1 <= it <= max_crosses
pub type OwnUses = Int where 0 <= it <= max_crosses
pub type FamilyUses = Int where 1 <= it <= 2 * max_crosses
pub data PlanCandidate { name: Name, score: Score, uses: OwnUses? }
pub type PlanCandidates = List<PlanCandidate> where it.size <= max_candidates

// As with a search's Candidate, its score is rounded as its request is read.
pub data SentPlanCandidate is Json { name: Name, score: Rounded, uses: OwnUses? }

pub PlanCandidate is StandIn {
  fn stand_in(self) -> SentPlanCandidate {
    SentPlanCandidate { name: @name, score: Rounded { nearest: @score }, uses: @uses }
  }

  fn from_stand_in(take sent: SentPlanCandidate) -> PlanCandidate? {
    PlanCandidate { name: sent.name, score: sent.score.nearest, uses: sent.uses }
  }
}

pub type NamedPair = (Name, Name)
pub type BarredPairs = List<NamedPair> where it.size <= max_barred

pub data PlanQuestion {
  pedigree: Name,
  candidates: PlanCandidates,
  below: Limit,
  crosses: CrossCount,
  uses: CrossCount,          // the most crosses that one plant may be in
  family_uses: FamilyUses?,  // the most places that one family may fill, of two in each cross
  fixed: List<NamedPair>?,
  barred: BarredPairs?,
} where (fixed?.size else 0) <= crosses, "has more fixed pairs than crosses"

pub fn PlanQuestion.fixed_pairs(self) -> [NamedPair] {
  claim if @fixed is some(pairs) { result == pairs } else { result.is_empty() }

  @fixed else []
}

pub fn PlanQuestion.barred_pairs(self) -> [NamedPair] {
  claim if @barred is some(pairs) { result == pairs } else { result.is_empty() }

  @barred else []
}

// Every plant that it names.
pub fn PlanQuestion.names(self) -> List<Name> {
  claim every candidate in @candidates { result.has(candidate.name) }
  claim every pair in @fixed_pairs() + @barred_pairs() { result.has(pair.0) and result.has(pair.1) }

  var names = @candidates.map(candidate => candidate.name)
  for (a, b) in @fixed_pairs() { names.extend([a, b]) }
  for (a, b) in @barred_pairs() { names.extend([a, b]) }
  names
}

// The candidates as a search would have them.
pub fn PlanQuestion.search_candidates(self) -> List<Candidate> {
  claim result.size == @candidates.size and every at, sent in @candidates {
    result[at].name == sent.name and result[at].score == sent.score
  }

  @candidates.map(candidate => Candidate { name: candidate.name, score: candidate.score })
}

// A request that stays open while later ones are read.
pub type Question = kinship(KinshipQuestion) | search(SearchQuestion) | plan(PlanQuestion)

data Header is Json { id: CallId }
data RequestLine is Json { id: CallId, request: Flat<Request> }

// Returns none for a line that no reply could be addressed to.
pub fn parse_id(line: [u8]) -> CallId? { json.try_decode<Header>(try line.utf8())?.id }

// An unknown field is refused, or a misspelled one would silently make a parent unknown.
pub fn parse_request(line: [u8]) -> Request fails Refusal {
  parsed = json.decode_strict<RequestLine>(line) catch problem {
    fail Refusal { reason: :invalid, detail: problem.public_message() }
  }

  parsed.request.value
}

// ## Replies

pub type Reply =
  | saved(AtRevision)
  | kinship(KinshipAnswer)
  | pair(Pair)
  | paused(SearchProgress)
  | restarted
  | done(SearchProgress)
  | plan(PlanAnswer)
  | canceled
  | refused(Refusal)

Reply is Json { tag = :member("reply") }

pub data AtRevision { revision: Revision }
pub data KinshipAnswer { kinship: Text, unknown_parents: List<Name>, revision: Revision }
pub data Pair { a: Name, b: Name, score: Points, kinship: Text, has_unknown_parents: Bool }
pub data SearchProgress { pairs: Int, revision: Revision }

pub data Plan {
  crosses: List<Pair>,
  missing: Int,
  group_kinship: Text?,
  unknown_parents: List<Name>,
}

pub data PlanAnswer { plan: Flat<Plan>, revision: Revision }

Plan is Json { writes_null = true }

pub const steps_to_write_pair = 10

pub fn Pair.of(suggestion: Suggestion) -> Pair {
  Suggestion { a, b, score, kinship, has_unknown_parents } = suggestion
  Pair { a, b, score, kinship: kinship.text(), has_unknown_parents }
}

data ReplyLine is Json { id: CallId, reply: Flat<Reply> }

pub fn reply_line(id: CallId, take reply: Reply) -> Text {
  json.encode(ReplyLine { id, reply: Flat(reply) }) + "\n"
}

// Something to write between replies, which a JSON reader skips.
pub const padding = " "

// Why the server is closing the connection.
pub type Closing = not_a_call | id_in_use | line_too_long | idle | server_full | shutting_down

pub fn closing_line(reason: Closing) -> Text {
  json.object().put("reply", "closing").put("reason", reason.name).finish() + "\n"
}
