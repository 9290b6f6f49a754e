import test_tabs { BrowserTab, css }
import server/scenarios
import server/scenarios { becomes_true, wait }
import ./main { play }
import ./studio { hired, stop_following, Studio }
import ./pinning

with scenarios

test "voting opens once the lead's sketch and two others are up" with test_tabs {
  play(() => {
    studio = Studio()
    id = studio.start_round()
    (office, desk) = (studio.cleo.open_round(id), studio.ann.open_round(id))
    office.click("Pin ann's sketch")
    expect office.is_visible("Pin the lead designer's sketch first.")
    office.click("Pin lea's sketch")
    expect office.is_disabled("Open voting")
    expect studio.open_voting(id) fails e
      and e.message == "Pin at least two artists' sketches first."
    office.click("Pin bo's sketch")
    expect desk.is_visible("Pencils out")
    office.click("Open voting")
    expect becomes_true(10s, () => desk.is_visible("Which one did lea draw?"))
  })
}

test "an artist is told only their own number, picks another, and changes their mind"
    with test_tabs {
  play(() => {
    studio = Studio()
    id = studio.voting_round()
    desk = studio.ann.open_round(id)
    expect desk.texts(css(".caption")) == ["Pick No. 1", "Your sketch", "Pick No. 3", "Pick No. 4"]
    desk.click("Pick No. 4")
    desk.click("Pick No. 1")
    expect desk.texts(css(".caption")) == ["Your pick", "Your sketch", "Pick No. 3", "Pick No. 4"]
    expect desk.is_visible("You picked No. 1")
    expect desk.texts(css(".prompt .badge")) == ["Yours is No. 2", "1 vote in"]

    expect studio.ann.wall(id) == ["1 ?", "2 ann", "3 ?", "4 ?"]
    expect studio.lea.wall(id) == ["1 ?", "2 ?", "3 lea", "4 ?"]
    expect studio.di.wall(id) == ["1 ?", "2 ?", "3 ?", "4 ?"]
    expect studio.ann.pick(id, 2) fails e and e.message == "You can't pick your own sketch."
    expect studio.ann.pick(id, 5) fails e and e.message == "There's no sketch with that number."
  })
}

test "the coordinator sees who has voted" with test_tabs {
  play(() => {
    studio = Studio()
    id = studio.voting_round()
    studio.bo.pick(id, 3)
    studio.di.pick(id, 1)
    office = studio.cleo.open_round(id)
    expect office.texts(css(".turnout .status")) == ["Not yet", "Voted", "Not yet", "Voted"]
    expect office.is_visible("2 votes in")
    expect studio.ann.page(id).voter_ids.is_empty()
  })
}

test "the coordinator and the designer never vote, even if they're made artists" with test_tabs {
  play(() => {
    (studio, cora) = (Studio(), hired("cora", :coordinator))
    id = studio.voting_round()
    expect studio.lea.open_round(id).count(css(".pick")) == 0
    expect studio.lea.pick(id, 1) fails e and e.message == "The lead designer doesn't vote."
    expect studio.cleo.pick(id, 3) fails e and e.message == "Coordinators don't vote."
    expect cora.pick(id, 3) fails e and e.message == "Coordinators don't vote."

    for insider in [copy studio.cleo, copy studio.lea] {
      _ = cora.give_role(insider, :artist)
      expect insider.pick(id, 1) fails e and e.message.starts_with("You know this round's answer")
    }

    expect studio.cleo.wall(id) == ["1 ?", "2 ?", "3 ?", "4 ?"]
  })
}

test "someone who has drawn or voted doesn't get the answer by becoming a coordinator" {
  play(() => {
    studio = Studio()
    id = studio.voting_round()
    studio.di.pick(id, 1)
    for player in [copy studio.ann, copy studio.di] {
      studio.give_role(player, :coordinator)
      expect not player.page(id).may_help and player.wall(id).has("3 ?")
      expect player.client.send(Server.rounds.help_run(id)) fails e
        and e.message == "You've drawn or voted in this round, so you can't run it."
    }
  })
}

test "a discarded vote or an unpinned sketch no longer keeps someone from running the round" {
  play(() => {
    studio = Studio()
    (id, cleo) = (studio.voting_round(), copy studio.cleo)
    studio.di.pick(id, 1)
    studio.take_down(id)
    cleo.client.send(Server.pinning.unpin(id, studio.ann.id))
    cleo.client.send(Server.pinning.unpin(id, studio.lea.id))
    for player in [copy studio.ann, copy studio.di, copy studio.bo, copy studio.lea] {
      studio.give_role(player, :coordinator)
    }

    joining = Server.rounds.help_run(id)
    studio.ann.client.send(joining)
    studio.di.client.send(joining)
    expect studio.bo.client.send(joining) fails e and e.kind is :forbidden
    expect studio.lea.client.send(joining) fails e and e.kind is :forbidden
    expect cleo.page(id).coordinators.map(it => copy it.name) == ["cleo", "ann", "di"]
  })
}

test "the wall can't be changed during the vote, and nobody votes before it" {
  play(() => {
    studio = Studio()
    expect studio.ann.pick(studio.pinned_round(), each(2, 3, 9)) fails e
      and e.message == "Voting isn't open in this round."
    (id, cleo) = (studio.voting_round(), copy studio.cleo.client)
    busy = "People are voting on this round. Take the wall down first."
    expect studio.pin(id, studio.di, 5) fails e and e.message == busy
    expect cleo.send(Server.pinning.unpin(id, studio.bo.id)) fails e and e.message == busy
    expect cleo.send(Server.pinning.shuffle(id)) fails e and e.message == busy
    expect cleo.send(Server.rounds.delete(studio.cleo.seen(id))) fails e and e.message == busy
  })
}

test "taking the wall down discards its votes, and refuses those from an old screen"
    with test_tabs {
  play(() => {
    studio = Studio()
    (id, other_id) = (studio.voting_round(), studio.voting_round("Moss"))
    studio.bo.pick(id, 3)
    studio.bo.pick(other_id, 4)
    old_wall = studio.ann.seen(id)
    expect studio.ann.client.send(Server.voting.take_down(old_wall)) fails e
      and e.kind is :forbidden

    office = studio.cleo.open_round(id)
    office.click("Take the wall down")
    office.click("Take it down")
    office.click("Pin the sketches")
    office.click("Open voting")
    expect office.is_visible("0 votes in")
    expect studio.bo.page(id).my_pick is none and studio.bo.page(other_id).my_pick == 4
    expect studio.ann.client.send(Server.voting.pick(old_wall, 3)) fails e
      and e.message == "The wall has changed since you saw it. Have another look."
  })
}

test "voting doesn't open on a wall that its coordinator hasn't seen" {
  play(() => {
    studio = Studio()
    id = studio.pinned_round()
    old_wall = studio.cleo.seen(id)
    studio.pin(id, studio.di, 5)
    expect studio.cleo.client.send(Server.voting.open(old_wall)) fails e
      and e.code == "changed_elsewhere"
    expect studio.cleo.client.send(Server.rounds.delete(old_wall)) fails e
      and e.code == "changed_elsewhere"
  })
}

test "opening the vote again, from a screen that still shows the desk, changes nothing"
    with test_tabs {
  play(() => {
    studio = Studio()
    id = studio.pinned_round()
    office = studio.cleo.open_round(id)
    stop_following(office)
    studio.open_voting(id)
    studio.cy.pick(id, 3)
    office.click("Open voting")
    expect office.is_visible("Voting is already open.")
    expect studio.cleo.page(id).vote_count == 1 and studio.cy.page(id).my_pick == 3
  })
}

test "a vote counts once, whatever the network does" with test_tabs {
  play(() => {
    studio = Studio()
    id = studio.voting_round()
    desk = studio.ann.open_round(id)
    desk.set_network(each(:lost_request(1), :lost_reply(1), :repeat(5s)))
    desk.click("Pick No. 3")
    wait(45s)
    expect desk.is_visible("You picked No. 3") and studio.cleo.page(id).vote_count == 1
  })
}

// ## Changing one's mind

fn press(tab: BrowserTab, number: Int) { tab.click(css(".sketch:nth-child({number}) .pick")) }

test "on a slow connection, a vote goes back to the sketch that was pressed first" with test_tabs {
  play(() => {
    studio = Studio()
    id = studio.start_round()
    for i, artist in [copy studio.ann, copy studio.lea, copy studio.bo] {
      studio.pin(id, artist, i + 1)
    }

    studio.open_voting(id)
    desk = studio.cy.open_round(id)
    desk.set_network(:late_request(1.5s))
    for number in [1, 2, 1] {
      press(desk, number)
      wait(700ms)
    }

    wait(10s)
    expect desk.is_visible("You picked No. 1") and desk.is_visible("1 vote in")
    studio.show_results(id)
    earned = studio.cy.page(id).results?.earned else panic("it has been revealed")
    expect earned.filter(it => it.points > 0).map(it => (copy it.person.name, it.points))
      == [("ann", 1)]
  })
}

type Line = clear | late_request | late_reply | lost_request | lost_reply | repeated | down
type Number = Int where 1 <= it <= 3
type Pause = Int where 1 <= it <= 2000  // in milliseconds

// `line` is what that screen's connection does from this press on.
data Press { is_on_phone: Bool, number: Number, line: Line, pause: Pause }

fn set_line(tab: BrowserTab, line: Line) {
  tab.set_network(
    match line {
      :clear => :ok
      :late_request => :late_request(1.5s)
      :late_reply => :late_reply(1.5s)
      :lost_request => :lost_request(1)
      :lost_reply => :lost_reply(1)
      :repeated => :repeat(5s)
      :down => :offline
    },
    optional: true,
  )
}

// No outage here is long enough for the page to give up.
test "a vote ends as the last sketch that was pressed, on either of two screens" (
  presses: [Press; 6],
) with test_tabs {
  set_time_limit(5m)
  play(() => {
    studio = Studio()
    (id, di) = (studio.voting_round(), copy studio.di)
    tabs = [di.open_round(id), di.client.open_tab("/rounds/{id}", browser: "phone")]
    for it in presses {
      tab = tabs[if it.is_on_phone { 1 } else { 0 }]
      set_line(tab, it.line)
      press(tab, it.number)
      wait(1ms * it.pause)
    }

    for tab in tabs { set_line(tab, :clear) }
    wait(1m)
    last = presses[5].number
    expect di.page(id).my_pick == last and di.page(id).vote_count == 1
    expect tabs.all(tab => tab.is_visible("You picked No. {last}"))
  })
}

test "a press that's held up doesn't undo a later one on another screen, and says so"
    with test_tabs {
  play(() => {
    studio = Studio()
    (id, di) = (studio.voting_round(), copy studio.di)
    (desk, phone) = (di.open_round(id), di.client.open_tab("/rounds/{id}", browser: "phone"))
    phone.set_network(:offline)
    press(phone, 1)
    wait(5s)
    press(desk, 2)
    phone.set_network(:ok)
    wait(1m)
    expect di.page(id).my_pick == 2 and phone.has_text(css("body"), "wasn't saved")
  })
}

test "a vote from a device whose clock is fast can be changed, by the page or a script"
    with test_tabs {
  play(() => {
    studio = Studio()
    (id, di) = (studio.voting_round(), copy studio.di)
    di.client.send(Server.voting.pick(di.seen(id), 1, pressed_at: Clock.now() + 24h))
    press(di.open_round(id), 2)
    expect di.page(id).my_pick == 2
    di.pick(id, 3)
    expect di.page(id).my_pick == 3

    // Its time goes with the wall, or with the reveal.
    studio.take_down(id)
    studio.open_voting(id)
    di.client.send(Server.voting.pick(di.seen(id), 4, pressed_at: Clock.now()))
    expect scenarios.stored_rows("press_times").size == 1
    studio.show_results(id)
    expect scenarios.stored_rows("press_times").is_empty() and di.page(id).my_pick == 4
  })
}

test "an artist is told if their last press can't be saved" with test_tabs {
  play(() => {
    studio = Studio()
    (id, di) = (studio.voting_round(), copy studio.di)
    desk = di.open_round(id)
    press(desk, 1)
    desk.set_network(:offline)
    for number in [2, 3] { press(desk, number) }
    expect desk.texts(css(".is-saving")) == ["Pick No. 3"]
    wait(1m)
    desk.set_network(:ok)
    wait(1m)
    expect di.page(id).my_pick == 1 and desk.is_visible("You picked No. 1")
    expect desk.has_text(css("body"), "Pick No. 3: The server can't be reached. Please try again.")
    expect desk.count(css(".is-saving")) == 0
  })
}
