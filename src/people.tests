import test_tabs
import server/scenarios { checkpoint }
import ./helpers { id_of, invited, mailed_code, signed_in, use_link }
import ./main { play }
import ./people

test "an author invites another, demotes them, and disables them" with scenarios, test_tabs {
  play(() => {
    (office, since) = (signed_in("author").open_tab("/"), checkpoint())
    office.click("Readers")
    office.click("Invite someone")
    office.type("Their name", "ann")
    office.type("Their email", "ann@example.com")
    office.type("Their role", "author")
    office.click("Invite")
    expect use_link(mailed_code("ann", since))

    ann = signed_in("ann")
    expect ann.send(Server.people.list()).size == 2
    office.click("Account of ann@example.com")
    office.click("Make a reader")
    expect ann.send(Server.people.list()) fails e and e.kind is :forbidden
    office.click("Account of ann@example.com")
    office.click("Disable account")
    expect ann.send(Server.people.list()) fails e and e.kind is :signed_out
  })
}

test "a reader can't invite anyone, or change an account" with scenarios {
  play(() => {
    ((ann, _), _) = (invited("ann"), invited("bo"))
    inviting = Server.people.invite("cy", "cy@example.com", :author)
    expect ann.send(inviting) fails e and e.kind is :forbidden
    for person in signed_in("author").send(Server.people.list()) {
      expect ann.send(Server.people.set_role(person.id, :author)) fails e and e.kind is :forbidden
      expect ann.send(Server.people.set_disabled(person.id, true)) fails e and e.kind is :forbidden
    }
  })
}

test "an author can disable another, even the first, but not themselves" with scenarios {
  play(() => {
    ((ann, ann_id), first) = (invited("ann", :author), signed_in("author"))
    ann.send(Server.people.set_disabled(id_of(ann, "author"), true))
    expect first.send(Server.people.list()) fails e and e.kind is :signed_out
    expect ann.send(Server.people.set_disabled(ann_id, true)) fails e and e.kind is :forbidden
  })
}
