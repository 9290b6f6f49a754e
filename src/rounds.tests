import test_tabs { BrowserTab, css }
import server/scenarios { kill, start }
import ./account { signed_in }
import ./invitations { invite, link_works }
import ./main { play }
import ./studio { Colleague, first_coordinator, hired, Studio, waving }
import ./home
import ./voting

with scenarios

test "a coordinator starts a round, and the artists see what to draw" with test_tabs {
  play(() => {
    studio = Studio()
    (office, desk) = (studio.cleo.client.open_tab("/"), studio.ann.client.open_tab("/"))
    expect not desk.is_visible("Start a round")
    office.click("Start a round")
    office.type("Character", "Pip")
    office.click("Start the round")
    expect office.is_visible("Describe the pose, in up to 200 letters.")
    office.type("Pose", "Slipping on a banana peel")
    office.click("Start the round")
    expect scenarios.becomes_true(10s, () => desk.is_visible("Slipping on a banana peel"))
    expect desk.texts(css(".round-card h2")) == ["Pip"]
  })
}

test "with no lead designer, the coordinator is told to invite one" with test_tabs {
  play(() => {
    office = signed_in("admin").open_tab("/new-round")
    expect office.is_visible("Invite the lead designer") and not office.is_visible("Pose")
  })
}

test "only a coordinator starts a round, and its lead has to be a designer who hasn't left" {
  play(() => {
    Studio { cleo, lea, ann, .. } = Studio()
    expect lea.client.send(Server.rounds.start(waving, lea.id)) fails e
      and e.message == "Only a coordinator can do that."
    _ = cleo.disable(lea)
    for lead_id in [ann.id, cleo.id, lea.id, "nobody"] {
      expect cleo.client.send(Server.rounds.start(waving, lead_id)) fails e and e.field == "lead_id"
    }
  })
}

fn weeks_under_way(viewer: Colleague) -> List<Int> {
  viewer.client.send(Server.home.overview(none)).under_way.map(it => it.heading.week)
}

test "a round is started once, even if it's sent again after the server is killed" {
  play(() => {
    studio = Studio()
    same_call = studio.cleo.client.with_header("idempotency-key", "k1")
    _ = same_call.send(Server.rounds.start(waving, studio.lea.id))
    kill()
    start([])
    _ = same_call.send(Server.rounds.start(waving, studio.lea.id))
    _ = studio.start_round("Moss")
    expect weeks_under_way(studio.ann) == [1, 2]
  })
}

test "earlier characters are offered once each, however they were spelled" with test_tabs {
  play(() => {
    studio = Studio()
    for character in ["pip", "Moss", " Pip "] { _ = studio.start_round(character) }
    expect studio.cleo.client.send(Server.rounds.characters()) == ["Pip", "Moss"]
    office = studio.cleo.client.open_tab("/new-round")
    office.type("Character", "mo")
    office.click(css("[role=option]", text: "Moss"))
    office.type("Pose", "Asleep")
    office.click("Start the round")
    expect office.texts(css("h1")) == ["Moss"]
  })
}

test "a coordinator rewords a round, and then deletes it" with test_tabs {
  play(() => {
    studio = Studio()
    id = studio.start_round()
    (office, desk) = (studio.cleo.open_round(id), studio.ann.open_round(id))
    expect not desk.is_visible("More for this round")
    office.click("More for this round")
    office.click("Edit character or pose")
    office.type("Pose", "Sneezing")
    office.click("Save")
    expect office.texts(css(".pose")) == ["Sneezing"]

    office.click("More for this round")
    office.click("Delete round")
    office.click("Delete")
    expect office.address() == "/"
    gone = "There's no such round. It may have been deleted."
    expect scenarios.becomes_true(10s, () => desk.is_visible(gone))
  })
}

test "deleting a round renumbers no other, and the next follows the last that's left" {
  play(() => {
    studio = Studio()
    cleo = copy studio.cleo
    ids = List.filled_by(3, _ => studio.start_round())
    cleo.client.send(Server.rounds.delete(cleo.seen(ids[1])))
    expect weeks_under_way(cleo) == [1, 3]
    fourth = studio.start_round()
    expect weeks_under_way(cleo) == [1, 3, 4]
    cleo.client.send(Server.rounds.delete(cleo.seen(fourth)))
    _ = studio.start_round()
    expect weeks_under_way(cleo) == [1, 3, 4]
  })
}

test "a second coordinator has to join a round before changing it" with test_tabs {
  play(() => {
    (studio, cora) = (Studio(), hired("cora", :coordinator))
    id = studio.start_round()
    rewording = Server.rounds.reword(id, Edit.of(waving, Brief { ..waving, pose: "Sneezing" }))
    expect cora.client.send(rewording) fails e
      and e.message == "You aren't one of this round's coordinators."
    expect cora.client.send(Server.rounds.delete(cora.seen(id))) fails e and e.kind is :forbidden
    expect studio.ann.client.send(Server.rounds.help_run(id)) fails e and e.kind is :forbidden

    tab = cora.open_round(id)
    tab.click("Help run this round")
    expect tab.has_text(css(".credits"), "Run by cleo and cora")
    expect cora.client.send(rewording).pose == "Sneezing"
  })
}

// ## A round that nobody runs

const nobody_runs_it = "Nobody is running this round."
const way_out = "You've drawn or voted in it, so you can't. Under People, bring in a coordinator who hasn't drawn or voted in it, or restore its old one."

fn notices(tab: BrowserTab) -> List<Text> { tab.texts(css(".alert p")) }

test "a round whose coordinator has left says so, until another joins it" with test_tabs {
  play(() => {
    studio = Studio()
    (id, ann) = (studio.voting_round(), copy studio.ann)
    usual_ballot = studio.bo.open_round(id).screen()
    studio.give_role(ann, :coordinator)
    anns = ann.open_round(id)
    expect notices(anns) == []

    _ = ann.disable(studio.cleo)
    expect scenarios.becomes_true(5s, () => notices(anns) == [nobody_runs_it, way_out])
    expect not anns.is_visible("Help run this round")
    expect ann.wall(id) == ["1 ?", "2 ann", "3 ?", "4 ?"]
    expect ann.client.send(Server.voting.show_results(ann.seen(id))) fails e
      and e.kind is :forbidden
    expect studio.bo.open_round(id).screen() == usual_ballot
    expect notices(studio.lea.open_round(id)) == []

    expect link_works(invite(ann, "ida", :coordinator))
    idas = signed_in("ida").open_tab("/rounds/{id}")
    expect notices(idas) == [nobody_runs_it]
    idas.click("Help run this round")
    expect scenarios.becomes_true(5s, () => notices(idas) == [] and notices(anns) == [])
    idas.click("Reveal")
    idas.click("Reveal now")
    expect ann.page(id).heading.stage is :revealed
  })
}

test "the notice needs an unrevealed round whose coordinators are all disabled or demoted"
    with test_tabs {
  stage = each(Stage.all)
  play(() => {
    (studio, cora, admin) = (Studio(), hired("cora", :coordinator), first_coordinator())
    id = if stage is :drawing { studio.pinned_round() } else { studio.voting_round() }
    cora.client.send(Server.rounds.help_run(id))
    if stage is :revealed { studio.show_results(id) }
    _ = admin.give_role(studio.lea, :coordinator)
    (admins, leas) = (admin.open_round(id), studio.lea.open_round(id))

    _ = admin.disable(studio.cleo)
    scenarios.wait(5s)
    expect notices(admins) == [] and notices(leas) == []

    _ = admin.give_role(cora, :designer)
    scenarios.wait(5s)
    expect notices(admins) == if stage is :revealed { [] } else { [nobody_runs_it] }
    expect notices(leas) == if stage is :revealed { [] } else { [nobody_runs_it, way_out] }
    expect notices(cora.open_round(id)) == []

    _ = admin.give_role(cora, :coordinator)
    scenarios.wait(5s)
    expect notices(admins) == [] and notices(leas) == []
  })
}
