import test_tabs { open_tab }
import server/scenarios { TestClient, anonymous, checkpoint }
import ./account { mailed_code, signed_in }
import ./main { play }
import ./people
import ./reset
import ./roles { Role }
import ./studio { Studio }
import ./pinning

// Returns someone whom the first coordinator has invited, and their account's id.
pub fn invited(name: Str, role: Role = :artist) -> (TestClient, Text) {
  (admin, since) = (signed_in("admin"), checkpoint())
  admin.send(Server.people.invite(name, "{name}@example.com", role))
  anonymous().send(Server.reset.set_password(mailed_code(name, since), "a-password"))
  (signed_in(name), id_of(admin, name))
}

pub fn id_of(staff: TestClient, name: Str) -> Text {
  everyone = staff.send(Server.people.list())
  copy (everyone.first_where(it => it.email == "{name}@example.com") else panic("not listed")).id
}

test "a coordinator invites another, makes them an artist, and disables them"
    with scenarios, test_tabs {
  play(() => {
    (office, since) = (signed_in("admin").open_tab("/"), checkpoint())
    office.click("People")
    office.type("Their name", "ann")
    office.type("Their email", "ann@example.com")
    office.type("Their role", "Coordinator")
    office.click("Invite")
    anonymous().send(Server.reset.set_password(mailed_code("ann", since), "a-password"))

    ann = signed_in("ann")
    expect ann.send(Server.people.list()).size == 2
    office.click("Change ann")
    office.click("Make artist")
    expect ann.send(Server.people.list()) fails e and e.kind is :forbidden
    office.click("Change ann")
    office.click("Disable account")
    expect ann.send(Server.people.list()) fails e and e.kind is :signed_out
  })
}

test "artists and designers can't invite, give a role or disable anyone" with scenarios {
  play(() => {
    ((ann, ann_id), (_, bo_id)) = (invited("ann", each(:artist, :designer)), invited("bo"))
    expect ann.send(Server.people.invite("cy", "cy@example.com", :artist)) fails e
      and e.kind is :forbidden
    expect ann.send(Server.people.set_role(ann_id, :coordinator)) fails e and e.kind is :forbidden
    expect ann.send(Server.people.set_disabled(bo_id, true)) fails e and e.kind is :forbidden
  })
}

test "a coordinator can disable another, even the first, but not themselves" with scenarios {
  play(() => {
    ((ann, ann_id), first) = (invited("ann", :coordinator), signed_in("admin"))
    _ = ann.send(Server.people.set_disabled(id_of(ann, "admin"), true))
    expect first.send(Server.people.list()) fails e and e.kind is :signed_out
    expect ann.send(Server.people.set_disabled(ann_id, true)) fails e and e.kind is :forbidden
    expect ann.send(Server.people.set_role(ann_id, :artist)) fails e and e.kind is :forbidden
  })
}

test "an invitation can be withdrawn, unless a round needs its name" with scenarios {
  play(() => {
    studio = Studio()
    cleo = copy studio.cleo.client
    for name in ["ed", "flo"] {
      cleo.send(Server.people.invite(name, "{name}@example.com", :artist))
    }

    cleo.send(Server.pinning.pin(studio.start_round(), id_of(cleo, "ed"), 1))
    expect cleo.send(Server.people.withdraw(id_of(cleo, "ed"))) fails e
      and e.message == "They're already part of a round, so disable their account instead."
    cleo.send(Server.people.withdraw(id_of(cleo, "flo")))
    cleo.send(Server.people.invite("flo", "florence@example.com", :artist))
  })
}

test "a coordinator from the settings doesn't get a name that's taken" {
  expect stand_in_name([]) == "Coordinator"
  expect stand_in_name(["ann", "coordinator"]) == "Coordinator 2"
}
