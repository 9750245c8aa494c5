import calls { Seen }
import server/scenarios { Checkpoint, checkpoint, last_as_reply, move_clock, set_peer, wait }
import ../share/side { Side }
import ./answers
import ./helpers/farms {
  Farm, brought_in, entry_count, harvested_farm, load_b, new_farm, own_id, settling, signed_farm,
}
import ./helpers/requests { correcting, measuring, proposing, race }
import ./helpers/samples { boa_vista, four_job_terms }
import ./helpers/users { email_of, set_disabled }
import ./main { play }
import ./model { Verdict }
import ./partnerships
import ./team

with scenarios

fn mail_to(name: Str, since: Checkpoint) -> Text {
  wait(5s)
  mails = since.outgoing_calls("MAIL {name}@example.com")
  if mails.is_empty() { "" } else { last_as_reply(mails).body }
}

test "the other side's people hear of an entry, and its own side hears of a dispute" {
  play(() => {
    Farm { id, ana, bruno } = signed_farm()
    _ = brought_in(bruno, id, :mill, "Carla")
    bruno.send(Server.team.remove(id, own_id(brought_in(bruno, id, :mill, "Davi"), id)))
    wait(5s)
    since = checkpoint()
    ana.send(measuring(id, "2027-03-01", 10))
    for name in ["bruno", "carla"] {
      expect mail_to(name, since).contains("Ana has recorded something for you to answer.")
      expect mail_to(name, since).contains("https://app.example/partnerships/{id}")
    }

    expect mail_to("ana", since) == "" and mail_to("davi", since) == ""
    bruno.send(Server.answers.dispute(id, 2, "Too little"))
    expect mail_to("ana", since).contains("Bruno contestou um registro do seu lado.")
  })
}

test "a correction and a settlement are mailed as a cutting is, and so is a dispute of one" {
  play(() => {
    farm = harvested_farm()
    move_clock(24h)
    wait(5s)
    since = checkpoint()
    farm.bruno.send(
      if each(true, false) {
        correcting(farm.id, load_b, 54)
      } else {
        settling(farm, "2027-03-02", 120.50)
      }
    )
    expect mail_to("ana", since).contains("Bruno has recorded something for you to answer.")
    farm.ana.send(Server.answers.dispute(farm.id, 6, "No"))
    expect mail_to("bruno", since).contains("Ana has disputed one of your side's entries.")
  })
}

test "an invitation is mailed, but nobody sends more than 50 in a day" {
  play(() => {
    (Farm { id, bruno, .. }, since) = (new_farm(), checkpoint())
    for number in 1..=50 {
      bruno.send(Server.team.invite(id, :mill, email_of("guest{number}")))
    }

    expect mail_to("guest1", since).contains("Bruno has invited you to a timber partnership.")

    one_more = Server.team.invite(id, :mill, email_of("zeca"))
    expect bruno.send(one_more) fails e and e.message.contains("Try again tomorrow.")
    move_clock(24h)
    bruno.send(one_more)
  })
}

test "an invitation that was held up isn't mailed if its sender has been disabled" {
  play(() => {
    (Farm { id, bruno, .. }, is_disabled) = (new_farm(), each(false, true))
    set_peer("smtp", :down)
    bruno.send(Server.team.invite(id, :mill, email_of("zeca")))
    if is_disabled { set_disabled(own_id(bruno, id), true) }
    since = checkpoint()
    set_peer("smtp", :ok)
    wait(1m)
    expect mail_to("zeca", since).is_empty() == is_disabled
  })
}

test "entries that pile up on one day bring one mail" {
  play(() => {
    Farm { id, bruno, .. } = signed_farm()
    wait(5s)
    since = checkpoint()
    for load in 1..=4 {
      if load == 4 { move_clock(24h) }
      bruno.send(measuring(id, "2027-03-01", 54, "Truck {load}"))
    }

    wait(5s)
    expect since.outgoing_calls("MAIL ana@example.com").size == 2
  })
}

// For each mail to them, in order, whether it says that no more will come that day.
fn last_warnings(name: Str, since: Checkpoint) -> List<Bool> {
  wait(5s)
  since.outgoing_calls("MAIL {name}@example.com").map(it => it.contains("No more"))
}

test "30 loads that are withdrawn or confirmed as they come bring five mails that day" {
  play(() => {
    (Farm { id, ana, bruno }, is_withdrawn) = (signed_farm(), each(true, false))
    wait(5s)
    since = checkpoint()
    for load in 1..=30 {
      bruno.send(measuring(id, "2027-03-01", 54, "Truck {load}"))
      if is_withdrawn {
        bruno.send(Server.answers.withdraw(id, load + 1))
      } else {
        ana.send(Server.answers.confirm(id, load + 1))
      }
    }

    expect last_warnings("ana", since) == [false, false, false, false, true]
    expect mail_to("ana", since).contains("or disputes will come today (2027-03-01).")
    expect mail_to("ana", since).contains("Hoje (2027-03-01) esta parceria não enviará mais")
    move_clock(24h)
    bruno.send(measuring(id, "2027-03-02", 54))
    expect last_warnings("ana", since) == [false, false, false, false, true, false]
  })
}

// Ana and Bruno's second partnership, with terms agreed.
fn another_farm(farm: Farm) -> Farm {
  id = farm.ana.send(Server.partnerships.start(:grower, boa_vista()))
  farm.ana.send(Server.team.invite(id, :mill, email_of("bruno")))
  farm.bruno.send(Server.team.accept(id, Seen.of(Side.mill)))
  _ = farm.ana.send(proposing(id, none, four_job_terms()))
  farm.bruno.send(Server.answers.confirm(id, 1))
  Farm { ..farm, id }
}

// A side records a load, and its wait is ended at once.
data Load { is_at_second_farm: Bool, side: Side, verdict: Verdict }
type Loads = List<Load> where 10 <= it.size <= 16

fn haul(farm: Farm, load: Load) {
  Farm { id, ana, bruno } = farm
  (writer, reader) = if load.side is :grower { (ana, bruno) } else { (bruno, ana) }
  number = entry_count(farm) + 1
  writer.send(measuring(id, "2027-03-01", 54, "Truck {number}"))
  match load.verdict {
    :confirm => reader.send(Server.answers.confirm(id, number))
    :dispute => reader.send(Server.answers.dispute(id, number, "No"))
    :withdraw => writer.send(Server.answers.withdraw(id, number))
  }
}

test "each partnership sends each person a day's first five mails, and the fifth says so" (
  days: (Loads, Loads),
) {
  set_time_limit(120s)
  play(() => {
    first = signed_farm()
    second = another_farm(first)
    _ = brought_in(first.bruno, first.id, :mill, "Carla")
    move_clock(18h + 10m)  // to just after midnight in Brasília
    for loads in [days.0, days.1] {
      wait(5s)
      since = checkpoint()
      for index, load in loads {
        if index == 8 { move_clock(23h) }  // which passes midnight in UTC
        haul(if load.is_at_second_farm { second } else { first }, load)
      }

      wait(5s)
      for (name, side, is_second) in [
        ("ana", Side.grower, false), ("bruno", Side.mill, false), ("carla", Side.mill, false),
        ("ana", Side.grower, true), ("bruno", Side.mill, true),
      ] {
        there = loads.filter(it => it.is_at_second_farm == is_second)
        news = there.count(it => it.side != side or it.verdict is :dispute)
        id = if is_second { second.id } else { first.id }
        mails = since.outgoing_calls("MAIL {name}@example.com").filter(it => it.contains(id))
        expect mails.map(it => it.contains("No more"))
          == List.filled_by(min(news, 5), at => at == 4)
      }

      move_clock(1h)
    }
  })
}

test "colleagues who dispute at once bring five mails between them" {
  play(() => {
    Farm { id, ana, bruno } = signed_farm()
    colleagues = [brought_in(bruno, id, :mill, "Carla"), bruno]
    for load in 1..=6 { ana.send(measuring(id, "2027-03-01", 54, "Truck {load}")) }
    since = checkpoint()
    disputes = List.filled_by(6, i => (colleagues[i % 2], Server.answers.dispute(id, i + 2, "No")))
    expect race(disputes).all(status => status == 200)
    expect last_warnings("ana", since).sorted() == [false, false, false, false, true]
  })
}
