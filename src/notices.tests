import server/scenarios { Checkpoint, checkpoint, last_as_reply, move_clock, wait }
import ./agreement { signed_farm }
import ./answers
import ./cuttings { measuring }
import ./main { play }
import ./team { Farm, brought_in, email_of, new_farm, own_id }

with scenarios

fn mail_to(name: Str, since: Checkpoint) -> Text {
  wait(5s)
  mails = since.outgoing_calls("MAIL {name}@example.com")
  if mails.is_empty() { "" } else { last_as_reply(mails).body }
}

test "the other side's people hear of an entry, and its own side hears of a dispute" {
  play(() => {
    Farm { id, ana, bruno } = signed_farm()
    _ = brought_in(bruno, id, :mill, "Carla")
    bruno.send(Server.team.remove(id, own_id(brought_in(bruno, id, :mill, "Davi"), id)))
    wait(5s)
    since = checkpoint()
    ana.send(measuring(id, "2027-03-01", 10))
    for name in ["bruno", "carla"] {
      expect mail_to(name, since).contains("Ana has recorded something for you to answer.")
      expect mail_to(name, since).contains("https://app.example/partnerships/{id}")
    }

    expect mail_to("ana", since) == "" and mail_to("davi", since) == ""
    bruno.send(Server.answers.dispute(id, 2, "Too little"))
    expect mail_to("ana", since).contains("Bruno contestou um registro do seu lado.")
  })
}

test "an invitation is mailed, but nobody sends more than 50 in a day" {
  play(() => {
    (Farm { id, bruno, .. }, since) = (new_farm(), checkpoint())
    for number in 1..=50 {
      bruno.send(Server.team.invite(id, :mill, email_of("guest{number}")))
    }

    expect mail_to("guest1", since).contains("Bruno has invited you to a timber partnership.")

    one_more = Server.team.invite(id, :mill, email_of("zeca"))
    expect bruno.send(one_more) fails e and e.message.contains("Try again tomorrow.")
    move_clock(24h)
    bruno.send(one_more)
  })
}

test "entries that pile up on one day bring one mail" {
  play(() => {
    Farm { id, bruno, .. } = signed_farm()
    wait(5s)
    since = checkpoint()
    for load in 1..=4 {
      if load == 4 { move_clock(24h) }
      bruno.send(measuring(id, "2027-03-01", 54, "Truck {load}"))
    }

    wait(5s)
    expect since.outgoing_calls("MAIL ana@example.com").size == 2
  })
}

// For each mail to them, in order, whether it says that no more will come that day.
fn last_warnings(name: Str, since: Checkpoint) -> List<Bool> {
  wait(5s)
  mails = since.outgoing_calls("MAIL {name}@example.com")
  List.filled_by(mails.size, at => last_as_reply(mails[..at + 1]).body.contains("No more"))
}

test "30 loads that are withdrawn or confirmed as they come bring five mails that day" {
  play(() => {
    (Farm { id, ana, bruno }, is_withdrawn) = (signed_farm(), each(true, false))
    wait(5s)
    since = checkpoint()
    for load in 1..=30 {
      bruno.send(measuring(id, "2027-03-01", 54, "Truck {load}"))
      if is_withdrawn {
        bruno.send(Server.answers.withdraw(id, load + 1))
      } else {
        ana.send(Server.answers.confirm(id, load + 1))
      }
    }

    expect last_warnings("ana", since) == [false, false, false, false, true]
    move_clock(24h)
    bruno.send(measuring(id, "2027-03-02", 54))
    expect last_warnings("ana", since) == [false, false, false, false, true, false]
  })
}
