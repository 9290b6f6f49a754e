import tasks
import test_tabs { css, in_row }
import server/rules
import server/saved_state
import server/scenarios
import server/scenarios { anonymous, checkpoint, kill, move_clock, start, wait }
import ./account { mailed_code, signed_in }
import ./main
import ./main { play }
import ./people { id_of }
import ./reset
import ./roles { Role }
import ./state { database }
import ./studio { Colleague, hired, Studio }
import ./pinning
import ./standings

with scenarios

// Returns the code in the link that's mailed to them.
pub fn invite(sender: Colleague, name: Str, role: Role = :artist) -> Text {
  since = checkpoint()
  sender.client.send(Server.people.invite(name, "{name}@example.com", role))
  mailed_code(name, since)
}

// Tries to choose a password by a link.
pub fn link_works(code: Str) -> Bool {
  anonymous().send(Server.reset.set_password(code, "a-password")) catch e {
    expect e.message == "This link has been used or has expired."
    return false
  }

  true
}

test "a coordinator who is removed can't come back by a spare address" {
  is_disabled = each(true, false)
  play(() => {
    (cleo, cy) = (hired("cleo", :coordinator), hired("cy", :coordinator))
    spare_link = invite(cy, "spare", :coordinator)
    if is_disabled { _ = cleo.disable(cy) } else { _ = cleo.give_role(cy, :artist) }

    expect not link_works(spare_link)
  })
}

fn role_of(name: Str) -> Role { signed_in(name).send(Server.account.me()).role }

test "disabling a coordinator ends just their own open invitations, and says so" with test_tabs {
  play(() => {
    (cleo, cy) = (hired("cleo", :coordinator), hired("cy", :coordinator))
    (dees, elis, flos) = (invite(cy, "dee", :coordinator), invite(cy, "eli"), invite(cleo, "flo"))
    expect link_works(elis)
    eli = signed_in("eli")

    office = cleo.client.open_tab("/people")
    office.click("Change cy")
    office.click("Disable account")
    expect office.is_visible("1 invitation from cy ended.")
    expect office.texts(css("li:has([aria-label='Change dee']) .badge"))
      == ["Invitation ended", "Coordinator"]
    expect office.texts(css("li:has([aria-label='Change flo']) .badge")) == ["Invited", "Artist"]
    expect not link_works(dees)
    expect eli.send(Server.account.me()).name == "eli" and role_of("eli") is :artist
    expect link_works(flos)
  })
}

test "a change of role says how many invitations ended, only if any did" with test_tabs {
  play(() => {
    (cleo, cy) = (hired("cleo", :coordinator), hired("cy", :coordinator))
    _ = (invite(cy, "dee"), invite(cy, "eli", :designer))
    office = cleo.client.open_tab("/people")
    office.click("Change cy")
    office.click("Make lead designer")
    expect office.is_visible("2 invitations from cy ended.")

    office.reload()
    office.click("Change cy")
    office.click("Disable account")
    expect office.is_visible("Disabled") and not office.screen().contains("from cy ended")
  })
}

test "only a new invitation lets someone in once theirs has ended" {
  asks_first = each(true, false)
  play(() => {
    (cleo, cy) = (hired("cleo", :coordinator), hired("cy", :coordinator))
    var old_links = [invite(cy, "dee", :coordinator)].list()
    dee_id = id_of(cleo.client, "dee")
    if asks_first { old_links.extend(links_on_asking("dee")) }
    expect old_links.size == if asks_first { 2 } else { 1 }

    expect cleo.disable(cy) == 1
    expect links_on_asking("dee") == []
    _ = cleo.client.send(Server.people.set_disabled(cy.id, false))
    _ = cleo.client.send(Server.people.set_disabled(dee_id, false))
    _ = cleo.client.send(Server.people.set_role(dee_id, :designer))
    kill()
    start([])
    expect links_on_asking("dee") == [] and not old_links.any(code => link_works(code))

    new_link = invite(cleo, "dee", :artist)
    expect not old_links.any(code => link_works(code))
    expect link_works(new_link)
    expect role_of("dee") is :artist and id_of(cleo.client, "dee") == dee_id
  })
}

// Gives the link that they're mailed, if any, on asking to reset their password.
fn links_on_asking(name: Str) -> List<Text> {
  move_clock(11m)  // An address is sent at most one every ten minutes.
  since = checkpoint()
  anonymous().send(Server.reset.send_link("{name}@example.com"))
  wait(20s)
  if since.outgoing_calls("MAIL").is_empty() { [] } else { [mailed_code(name, since)] }
}

test "someone whose invitation has ended keeps their sketch and its points" {
  play(() => {
    (studio, cora) = (Studio(), hired("cora", :coordinator))
    (cleo, link) = (copy studio.cleo, invite(cora, "gus"))
    (id, gus_id) = (studio.start_round(), id_of(cleo.client, "gus"))
    studio.pin(id, studio.lea, 1)
    studio.pin(id, studio.bo, 2)
    cleo.client.send(Server.pinning.pin(id, gus_id, 4))

    expect cleo.give_role(cora, :artist) == 1
    expect not link_works(link) and cleo.wall(id) == ["1 lea", "2 bo", "4 gus"]
    expect cleo.client.send(Server.people.withdraw(gus_id)) fails e
      and e.message == "They're already part of a round, so disable their account instead."

    studio.open_voting(id)
    studio.ann.pick(id, 4)
    studio.show_results(id)
    expect cleo.client.send(Server.standings.get(none)).rows
        .filter(it => it.points > 0)
        .map(it => "{it.person.name} {it.points}")
      == ["gus 1"]
    expect link_works(invite(cleo, "gus"))
    expect signed_in("gus")
        .send(Server.standings.get(none)).rows
        .first_where(it => it.is_me)?.points
      == 1
  })
}

test "an invitation belongs to whoever sent it last" {
  play(() => {
    (cleo, cy) = (hired("cleo", :coordinator), hired("cy", :coordinator))
    (from_cy, from_cleo) = (invite(cy, "hal"), invite(cleo, "hal"))
    expect cleo.disable(cy) == 0
    expect not link_works(from_cy) and link_works(from_cleo)
  })
}

test "an invitation ends even while its invitee is disabled" {
  play(() => {
    (cleo, cy) = (hired("cleo", :coordinator), hired("cy", :coordinator))
    link = invite(cy, "dee", :coordinator)
    dee_id = id_of(cleo.client, "dee")
    _ = cleo.client.send(Server.people.set_disabled(dee_id, true))
    expect cleo.disable(cy) == 1
    _ = cleo.client.send(Server.people.set_disabled(dee_id, false))
    expect links_on_asking("dee") == [] and not link_works(link)
    expect link_works(invite(cleo, "dee", :coordinator)) and role_of("dee") is :coordinator
  })
}

// With FORGET_SENDERS, it starts on data like that of the release that didn't record them.
fn forgetful_main() -> u8 {
  if Env.get("FORGET_SENDERS") is not none {
    with saved_state.Store = database.open(state.store_options) {
      database.change(rules.no_caller(), (db, _) => {
        for id in db.invitations.all().keys() { db.invitations.remove(id) }
      })
    } catch e {
      panic("{e}")
    }
  }

  main.main()
}

test "an invitation whose sender is unknown is untouched, until it's sent again" {
  scenarios.run(forgetful_main, settings: main.scene_settings(), () => {
    (cleo, cy) = (hired("cleo", :coordinator), hired("cy", :coordinator))
    (dees, _) = (invite(cy, "dee"), invite(cy, "eli"))
    kill()
    start(["FORGET_SENDERS=1"])
    elis = invite(cy, "eli")
    expect cleo.disable(cy) == 1
    expect link_works(dees) and not link_works(elis)
  })
}

test "an invitation that's sent or accepted during its sender's removal comes before it or fails" {
  is_disabled = each(true, false)
  play(() => {
    (cleo, cy) = (hired("cleo", :coordinator), hired("cy", :coordinator))
    dees = invite(cy, "dee", :coordinator)
    removal = if is_disabled {
      Server.people.set_disabled(cy.id, true)
    } else {
      Server.people.set_role(cy.id, :artist)
    }

    simulate(only: [], () => {
      (told, is_dee_in, inviting_eli) = tasks.all(
        () => cleo.client.send(removal),
        () => link_works(dees),
        () => cy.client.post_call(Server.people.invite("eli", "eli@example.com", :coordinator)),
      )
      waiting = cleo.client.send(Server.people.list()).filter(it => it.is_invited)
      expect waiting.all(it => it.has_invitation_ended) and told == waiting.size
      expect waiting.any(it => it.name == "dee") == not is_dee_in
      expect waiting.any(it => it.name == "eli") == (inviting_eli.status() == 200)
    })
  })
}
