import test_tabs { css }
import server/scenarios { kill, start }
import ./account { signed_in }
import ./main { play }
import ./studio { Studio }

with scenarios

const waving = Brief { character: "Pip", pose: "Waving" }

test "a coordinator starts a round, and the artists see what to draw" with test_tabs {
  play(() => {
    studio = Studio()
    (office, desk) = (studio.cleo.client.open_tab("/"), studio.ann.client.open_tab("/"))
    expect not desk.is_visible("Start a round")
    office.click("Start a round")
    office.type("Character", "Pip")
    office.click("Start the round")
    expect office.is_visible("Describe the pose, in up to 200 letters.")
    office.type("Pose", "Slipping on a banana peel")
    office.click("Start the round")
    expect scenarios.becomes_true(10s, () => desk.is_visible("Slipping on a banana peel"))
    expect desk.texts(css(".round-card h2")) == ["Pip"]
  })
}

test "with no lead designer, the coordinator is told to invite one" with test_tabs {
  play(() => {
    office = signed_in("admin").open_tab("/new-round")
    expect office.is_visible("Invite the lead designer") and not office.is_visible("Pose")
  })
}

test "only a coordinator starts a round, and its lead has to be a designer who hasn't left" {
  play(() => {
    Studio { cleo, lea, ann, .. } = Studio()
    expect lea.client.send(Server.rounds.start(waving, lea.id)) fails e
      and e.message == "Only a coordinator can do that."
    cleo.client.send(Server.people.set_disabled(lea.id, true))
    for lead_id in [ann.id, cleo.id, lea.id, "nobody"] {
      expect cleo.client.send(Server.rounds.start(waving, lead_id)) fails e and e.field == "lead_id"
    }
  })
}

test "a round is started once, even if it's sent again after the server is killed" {
  play(() => {
    studio = Studio()
    same_call = studio.cleo.client.with_header("idempotency-key", "k1")
    _ = same_call.send(Server.rounds.start(waving, studio.lea.id))
    kill()
    start([])
    _ = same_call.send(Server.rounds.start(waving, studio.lea.id))
    _ = studio.start_round("Moss")
    expect studio.ann.client.send(Server.rounds.list()).map(round => round.week) == [2, 1]
  })
}
