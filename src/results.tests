import tasks
import test_tabs { css }
import server/scenarios
import server/scenarios { becomes_true, kill, start, wait }
import ./main { play }
import ./rounds
import ./studio { Studio }
import ./voting

with scenarios

test "the reveal shows who drew and who picked each sketch, and the points" with test_tabs {
  play(() => {
    studio = Studio()
    id = studio.voting_round()
    studio.ann.pick(id, 3)
    studio.bo.pick(id, 2)
    studio.cy.pick(id, 1)
    studio.di.pick(id, 2)
    (office, desk) = (studio.cleo.open_round(id), studio.ann.open_round(id))
    expect studio.cleo.page(id).results is none
    office.click("Reveal")
    expect office.is_visible("Reveal with 4 votes in?")
    office.click("Reveal now")

    expect becomes_true(10s, () => desk.is_visible("No. 3 was lea's"))
    expect desk.is_visible("1 of 4 spotted it.")
    expect desk.texts(css(".caption strong")) == ["bo", "ann", "lea", "cy"]
    expect desk.texts(css(".pickers"))
      == ["Fooled cy", "Fooled bo and di", "Spotted by ann", "Fooled nobody"]
    expect desk.texts(css(".earned .name")) == ["ann", "bo", "cy", "di"]
    expect desk.texts(css(".earned .number")) == ["+3", "+1", "+0", "+0"]
    expect desk.texts(css(".earned small"))[..2] == ["Spotted it, and fooled 2", "Fooled 1"]
    expect desk.texts(css(".my-result > *"))
      == ["+3", "You spotted it! Your sketch fooled 2 colleagues."]
    expect studio.di.open_round(id).texts(css(".my-result > *")) == ["+0", "ann fooled you."]
    expect office.count(css(".my-result")) == 0
  })
}

test "a round that nobody voted in awards nothing" with test_tabs {
  play(() => {
    studio = Studio()
    desk = studio.ann.open_round(studio.played_round("Pip", [0, 0, 0, 0]))
    expect desk.is_visible("Nobody voted.") and desk.is_visible("You didn't vote.")
    expect desk.texts(css(".earned .number")) == ["+0", "+0", "+0"]
  })
}

test "only the round's coordinator reveals, and only after voting has opened" {
  play(() => {
    studio = Studio()
    expect studio.show_results(studio.pinned_round()) fails e
      and e.message == "Voting isn't open in this round."
    id = studio.voting_round()
    for other in [copy studio.ann, copy studio.lea] {
      expect other.client.send(Server.voting.show_results(other.seen(id))) fails e
        and e.kind is :forbidden
    }
  })
}

test "a reveal is final, and lasts through a restart" {
  play(() => {
    studio = Studio()
    (id, cleo) = (studio.played_round("Pip", [3, 2, 0, 0]), copy studio.cleo)
    before = cleo.page(id).results
    kill()
    start([])
    over = "This round has already been revealed."
    expect studio.di.pick(id, 3) fails e and e.message == over
    expect studio.bo.pick(id, 3) fails e and e.message == over
    expect studio.pin(id, studio.di, 5) fails e and e.message == over
    expect studio.open_voting(id) fails e and e.message == over
    expect studio.take_down(id) fails e and e.message == over
    expect cleo.client.send(Server.rounds.delete(cleo.seen(id))) fails e and e.message == over
    expect before is not none and cleo.page(id).results == before
  })
}

test "an artist whose vote arrives just after the reveal is told so" with test_tabs {
  play(() => {
    studio = Studio()
    id = studio.voting_round()
    desk = studio.ann.open_round(id)
    desk.set_network(:late_request(2s))
    desk.click("Pick No. 3")
    studio.show_results(id)
    wait(10s)
    expect desk.is_visible("This round has already been revealed.")
    expect desk.is_visible("You didn't vote.")
  })
}

test "when votes race the reveal, there's a point for each one that was accepted" {
  play(() => {
    studio = Studio()
    id = studio.voting_round()
    seen = studio.cleo.seen(id)
    voters = [copy studio.ann, copy studio.bo, copy studio.cy, copy studio.di]
    simulate(only: [], () => {
      replies = tasks.map_index(5, i => match voters.get(i) {
        some(voter) => voter.client.post_call(Server.voting.pick(seen, [3, 2, 1, 3][i]))
        none => studio.cleo.client.post_call(Server.voting.show_results(seen))
      })

      results = studio.cleo.page(id).results else panic("it wasn't revealed")
      expect results.earned.sum(it => it.points) == replies[..4].count(it => it.status() == 200)
    })
  })
}

test "a vote is counted once, even if the server crashes or its disk fails" {
  set_time_limit(5m)
  play(() => {
    studio = Studio()
    id = studio.voting_round()
    (same_call, picking) = (
      studio.ann.client.with_header("idempotency-key", "k1"),
      Server.voting.pick(studio.ann.seen(id), 3),
    )
    _ = simulate(() => same_call.post_call(picking))
    same_call.send(picking)
    studio.show_results(id)
    results = studio.ann.page(id).results else panic("it wasn't revealed")
    expect results.earned.map(it => it.points) == [1, 0, 0]
  })
}
