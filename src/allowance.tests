import server/scenarios { Reply, TestClient }
import ./account { joined }
import ./agreement { proposing, sample_terms }
import ./main { play }
import ./partnerships { boa_vista }
import ./terms { Job, Terms }

with scenarios

// Each character takes four bytes.
fn long_text(characters: Size) -> Text { "🌲".repeat(characters) }

// The titles take 64,000 bytes.
fn largest_terms() -> Terms {
  jobs = List.filled_by(200, id => Job { id, title: long_text(80), year: 2000 + id, points: 1 })
  Terms { ..sample_terms(), jobs }
}

// Returns how many of them were saved before one was refused.
fn propose_largest_terms(person: TestClient, times: Size) -> Int {
  id = person.send(Server.partnerships.start(:mill, boa_vista()))
  for saved in 0..times {
    began_from = if saved > 0 { some(largest_terms()) } else { none }
    if person.post_call(proposing(id, began_from, largest_terms())).status() != 200 { return saved }
  }

  times
}

test "someone who has just joined can't save proposals without end" {
  set_time_limit(120s)
  play(() => {
    zeca = joined("Zeca")
    expect propose_largest_terms(zeca, 40) == 40
    expect propose_largest_terms(zeca, 40) < 40
  })
}
