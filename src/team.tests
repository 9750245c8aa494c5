import test_tabs { css }
import server/scenarios { TestClient, becomes_true, move_clock }
import ./helpers/farms { Farm, brought_in, new_farm, own_id }
import ./helpers/requests { race }
import ./helpers/samples { boa_vista }
import ./helpers/users { email_of, joined, set_disabled }
import ./main { play }
import ./partnerships

with scenarios

test "an invitation works once, for its own address and side" {
  play(() => {
    (ana, bruno, zeca) = (joined("Ana"), joined("Bruno"), joined("Zeca"))
    id = ana.send(Server.partnerships.start(:grower, boa_vista()))
    ana.send(Server.team.invite(id, :mill, email_of("BRUNO")))
    accepting = Server.team.accept(id, Seen.of(Side.mill))
    expect zeca.send(Server.team.my_invitations()).is_empty()
    expect zeca.send(accepting) fails e and e.kind is :not_found
    expect bruno.send(Server.team.list(id)) fails e and e.kind is :not_found
    expect bruno.send(Server.team.accept(id, Seen.of(Side.grower))) fails e
      and e.code == "changed_elsewhere"
    bruno.send(accepting)
    expect bruno.send(Server.partnerships.mine())[0].side is :mill
    expect bruno.send(accepting) fails e and e.message == "That invitation is no longer open."
  })
}

test "an address isn't invited while it's in the partnership, or has an invitation from either side" {
  play(() => {
    (Farm { id, ana, bruno }, zeca) = (new_farm(), joined("Zeca"))
    _ = brought_in(ana, id, :grower, "Davi")
    in_capitals = Email.read("DAVI@EXAMPLE.COM") else panic("that's an address")
    expect ana.send(Server.team.invite(id, :grower, in_capitals)) fails e
      and e.message == "They're already in this partnership."

    bruno.send(Server.team.invite(id, :mill, email_of("zeca")))
    for (host, side) in [(bruno, Side.mill), (ana, Side.grower)] {
      expect host.send(Server.team.invite(id, side, email_of("zeca"))) fails e
        and e.message == "They've already been invited."
    }

    zeca.send(Server.team.decline(id))
    ana.send(Server.team.invite(id, :grower, email_of("zeca")))
    expect zeca.send(Server.team.my_invitations()).map(it => it.side) == [:grower]
  })
}

test "once a side has someone, the other can't choose or remove its people" {
  play(() => {
    Farm { id, ana, bruno } = new_farm()
    carla = brought_in(bruno, id, :mill, "Carla")
    bruno.send(Server.team.invite(id, :mill, email_of("davi")))
    for call in [
      Server.team.invite(id, :mill, email_of("zeca")),
      Server.team.cancel_invitation(id, "davi@example.com"),
      Server.team.remove(id, own_id(carla, id)),
    ] {
      expect ana.send(call) fails e and e.message == "The other side chooses its own people."
    }
  })
}

test "of two people whom the grower invited to be the mill, only one gets in" {
  play(() => {
    (ana, guests) = (joined("Ana"), [joined("Bruno"), joined("Zeca")])
    id = ana.send(Server.partnerships.start(:grower, boa_vista()))
    for name in ["bruno", "zeca"] { ana.send(Server.team.invite(id, :mill, email_of(name))) }
    accepting = Server.team.accept(id, Seen.of(Side.mill))
    expect race(guests.map(guest => (guest, accepting))).count(it => it == 200) == 1
    team = ana.send(Server.team.list(id))
    expect team.people.size == 2 and team.invitees.is_empty()
  })
}

test "nobody can act for both sides, even after being removed from one" {
  play(() => {
    Farm { id, ana, bruno } = new_farm()
    carla = brought_in(bruno, id, :mill, "Carla")
    bruno.send(Server.team.remove(id, own_id(carla, id)))
    expect ana.send(Server.team.invite(id, :grower, email_of(each("bruno", "Carla")))) fails e
      and e.message == "Nobody can act for both sides."
  })
}

test "someone who is removed loses the partnership, and their invitations lapse" {
  play(() => {
    Farm { id, bruno, .. } = new_farm()
    carla = brought_in(bruno, id, :mill, "Carla")
    carla.send(Server.team.invite(id, :mill, email_of("zeca")))
    bruno.send(Server.team.remove(id, own_id(carla, id)))
    expect carla.send(Server.partnerships.mine()).is_empty()
    expect carla.send(Server.team.list(id)) fails e and e.kind is :not_found
    expect bruno.send(Server.team.list(id)).invitees.is_empty()
  })
}

test "two colleagues who leave at once don't leave their side empty" {
  play(() => {
    Farm { id, ana, bruno } = new_farm()
    colleagues = [brought_in(bruno, id, :mill, "Carla"), bruno]
    _ = race(colleagues.map(person => (person, Server.team.remove(id, own_id(person, id)))))
    expect ana.send(Server.team.list(id)).people.count(person => person.side is :mill) == 1
  })
}

test "the mill can remove its first person, but a helper can't remove the farmer" {
  play(() => {
    Farm { id, ana, bruno } = new_farm()
    brought_in(bruno, id, :mill, "Carla").send(Server.team.remove(id, own_id(bruno, id)))
    expect brought_in(ana, id, :grower, "Davi")
        .send(Server.team.remove(id, own_id(ana, id))) fails e
      and e.message == "You can't remove someone who was on the grower's side before you."
  })
}

test "a farmer who leaves and comes back is behind the helper who stayed" {
  play(() => {
    Farm { id, ana, .. } = new_farm()
    davi = brought_in(ana, id, :grower, "Davi")
    ana.send(Server.team.remove(id, own_id(ana, id)))
    davi.send(Server.team.invite(id, :grower, email_of("ana")))
    ana.send(Server.team.accept(id, Seen.of(Side.grower)))
    expect ana.send(Server.team.remove(id, own_id(davi, id))) fails e
      and e.message == "You can't remove someone who was on the grower's side before you."
    davi.send(Server.team.remove(id, own_id(ana, id)))
    expect ana.send(Server.partnerships.mine()).is_empty()
  })
}

// Through a step back of under a minute, the store's time stands still, so they join in a tie.
test "a helper can't remove the farmer, even if the clock was set back as they joined" {
  play(() => {
    (ana, davi) = (joined("Ana"), joined("Davi"))
    is_tie = each(false, true)
    if is_tie { move_clock(-50s) }
    id = ana.send(Server.partnerships.start(:grower, boa_vista()))
    ana.send(Server.team.invite(id, :grower, email_of("davi")))
    if not is_tie { move_clock(-10m) }
    davi.send(Server.team.accept(id, Seen.of(Side.grower)))
    expect davi.send(Server.team.remove(id, own_id(ana, id))) fails e
      and e.message == "You can't remove someone who was on the grower's side before you."
    ana.send(Server.team.remove(id, own_id(davi, id)))
  })
}

test "a partnership can be abandoned before the other side comes, which ends its invitations" {
  play(() => {
    (ana, bruno) = (joined("Ana"), joined("Bruno"))
    id = ana.send(Server.partnerships.start(:mill, boa_vista()))
    ana.send(Server.team.invite(id, :grower, email_of("bruno")))
    ana.send(Server.team.remove(id, own_id(ana, id)))
    expect ana.send(Server.partnerships.mine()).is_empty()
    expect bruno.send(Server.team.my_invitations()).is_empty()
  })
}

// ## Disabled accounts

test "a disabled account's invitation isn't offered or accepted until it's enabled again" {
  play(() => {
    (Farm { id, ana, bruno }, zeca) = (new_farm(), joined("Zeca"))
    carla = brought_in(bruno, id, :mill, "Carla")
    carla_id = own_id(carla, id)
    carla.send(Server.team.invite(id, :mill, email_of("zeca")))
    set_disabled(carla_id, true)
    accepting = Server.team.accept(id, Seen.of(Side.mill))
    expect zeca.send(Server.team.my_invitations()).is_empty()
    expect zeca.send(accepting) fails e and e.message == "That invitation is no longer open."

    _ = brought_in(ana, id, :grower, "Davi")  // This clears out the invitations that have lapsed.
    set_disabled(carla_id, false)
    expect zeca.send(Server.team.my_invitations()).map(it => it.id) == [id]
    zeca.send(accepting)
  })
}

test "an invitation can still be declined while its sender is disabled" {
  play(() => {
    (Farm { id, ana, bruno }, zeca) = (new_farm(), joined("Zeca"))
    bruno.send(Server.team.invite(id, :mill, email_of("zeca")))
    set_disabled(own_id(bruno, id), true)
    zeca.send(Server.team.decline(id))
    expect ana.send(Server.team.list(id)).invitees.is_empty()
  })
}

test "two colleagues who leave at once don't leave their side to a third who is disabled" {
  play(() => {
    Farm { id, ana, bruno } = new_farm()
    set_disabled(own_id(brought_in(bruno, id, :mill, "Davi"), id), true)
    colleagues = [brought_in(bruno, id, :mill, "Carla"), bruno]
    statuses = race(colleagues.map(person => (person, Server.team.remove(id, own_id(person, id)))))
    expect statuses.sorted() == [200, 403]
    mill = ana.send(Server.team.list(id)).people.filter(it => it.side is :mill)
    expect mill.map(it => it.is_disabled).sorted() == [false, true]
  })
}

test "a disabled colleague is marked, and can be removed but not left alone" with test_tabs {
  play(() => {
    Farm { id, ana, bruno } = new_farm()
    carla_id = own_id(brought_in(bruno, id, :mill, "Carla"), id)
    set_disabled(carla_id, true)
    expect bruno.send(Server.team.remove(id, own_id(bruno, id))) fails e
      and e.message == "Your side needs at least one person. Invite someone else first."
    for person in [ana, bruno] {
      tab = person.open_tab("/partnerships/{id}/people")
      expect tab.texts(css(".mill .person"))
        == ["Bruno bruno@example.com", "Carla Disabled carla@example.com"]
      expect not tab.is_visible("Leave this partnership")
    }

    bruno.send(Server.team.remove(id, carla_id))
    expect ana.send(Server.team.list(id)).people.map(it => it.name) == ["Ana", "Bruno"]
  })
}

test "a side whose people are all disabled still chooses its own" {
  play(() => {
    Farm { id, ana, bruno } = new_farm()
    for person in [brought_in(bruno, id, :mill, "Carla"), bruno] {
      set_disabled(own_id(person, id), true)
    }

    expect ana.send(Server.team.list(id)).may_invite_to == [:grower]
    expect ana.send(Server.team.invite(id, :mill, email_of("zeca"))) fails e
      and e.message == "The other side chooses its own people."
  })
}

// ## Through the page

test "the grower invites the mill, and sees it arrive" with test_tabs {
  play(() => {
    ana = joined("Ana")
    id = ana.send(Server.partnerships.start(:grower, boa_vista()))
    tab = ana.open_tab("/partnerships/{id}/people")
    for address in ["brunno@example.com", "bruno@example.com"] {
      tab.type("Invite to the mill's side", address)
      tab.click(css(".mill form button"))
    }

    tab.click("Cancel the invitation to brunno@example.com")
    expect tab.count(css(".mill .person")) == 1

    office = joined("Bruno").open_tab("/")
    expect office.is_visible("Ana has invited you to act for the mill, Celulose Rio Claro.")
    office.click("Accept")
    office.click("Sítio Boa Vista")
    expect office.is_visible("You act for the mill")
    expect becomes_true(15s, () => tab.texts(css(".mill .person")) == ["Bruno bruno@example.com"])
    expect tab.texts(css(".grower .person")) == ["Ana ana@example.com"]
    expect not tab.is_visible("Invite to the mill's side") and not tab.is_visible("Remove Bruno")
  })
}

test "someone who leaves is taken to their own list" with test_tabs {
  play(() => {
    Farm { id, bruno, .. } = new_farm()
    tab = brought_in(bruno, id, :mill, "Carla").open_tab("/partnerships/{id}/people")
    tab.click("Leave this partnership")
    tab.click(css("dialog .danger"))
    expect tab.address() == "/" and not tab.is_visible("Sítio Boa Vista")
  })
}
