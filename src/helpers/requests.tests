// Calls as the page would make them, for any client to send.
import calls { Edit, Seen }
import tasks
import server/scenarios { TestClient }
import ../agreement
import ../answers
import ../corrections
import ../cuttings
import ../entry { Correction, Cutting, Reason, SettlementLine, Volume }
import ../jobs
import ../settlements { ShownLine }
import ../terms { Job, Terms }
import ./samples { day }

pub fn proposing(id: Str, began_from: Terms?, proposed: Terms) -> calls.ExportCall<Terms?> {
  Server.agreement.propose(id, Edit.of(began_from, some(proposed)))
}

pub fn claiming(id: Str, job: Job, done_on: Str = "2027-02-20") -> calls.ExportCall<()> {
  Server.jobs.record(id, Seen.of(job), day(done_on), "")
}

pub fn measuring(id: Str, cut_on: Str, volume: Volume, note: Str = "") -> calls.ExportCall<()> {
  Server.cuttings.record(id, Cutting { cut_on: day(cut_on), volume, note })
}

pub fn confirming_day(id: Str, cut_on: Str, numbers: [Int]) -> calls.ExportCall<()> {
  Server.answers.confirm_day(id, day(cut_on), Set.of(numbers))
}

pub fn correcting(
  id: Str,
  cutting: Int,
  volume: Volume?,
  reason: Reason = "Mistyped",
) -> calls.ExportCall<()> {
  Server.corrections.record(id, Correction { cutting, volume, reason })
}

pub fn as_seen(lines: [ShownLine]) -> Seen<List<SettlementLine>> {
  Seen.of(lines.map(it => SettlementLine { cutting: it.cutting, volume: it.volume }))
}

// Each person sends their call at the same moment, and the scene is played in many orders.
// Returns each one's HTTP status.
pub fn race<T: Owned>(runners: [(TestClient, calls.ExportCall<T>)]) -> List<Int> {
  replies = simulate(only: [], () => {
    tasks.map_index(runners.size, at => runners[at].0.post_call(runners[at].1))
  })

  replies.map(reply => reply.status())
}
