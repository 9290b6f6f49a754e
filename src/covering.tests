// A coordinator's screen may be in sight of the voters, so before the reveal it shows who drew
// which only when it's asked. These are all the scenes of site/src/covering.stet, and
// test/coming_back.mjs watches each frame in a real browser.
import sim { always }
import test_tabs { BrowserTab, css }
import server/scenarios
import server/scenarios { becomes_true, wait }
import ./main { play }
import ./studio { Colleague, hired, picture_address, Studio }
import ./pinning
import ./rounds
import ./voting

with scenarios, test_tabs

const covered = "The wall is covered"
const switch = "Show who drew which"

fn names(tab: BrowserTab) -> List<Text> { tab.texts(css(".caption strong")) }

fn is_signed(tab: BrowserTab) -> Bool { tab.count(css(".caption strong, .is-lead, .hand-in")) > 0 }

fn cora_joins(round_id: Str) -> Colleague {
  cora = hired("cora", :coordinator)
  cora.client.send(Server.rounds.help_run(round_id))
  cora
}

// Lets enough time pass for any reply, and fails if a name shows at any moment after `steps`.
fn stays_unsigned(tab: BrowserTab, steps: fn()) {
  steps()
  always(() => not is_signed(tab), () => wait(5s))
}

// ## A screen that's left open
// It follows what's done on any other.

test "during the vote, a coordinator sees the names only when they ask" {
  play(() => {
    studio = Studio()
    id = studio.voting_round()
    studio.bo.pick(id, 3)
    office = studio.cleo.open_round(id)
    expect names(office) == []
    office.click(switch)
    expect names(office) == ["bo", "ann", "lea", "cy"]
  })
}

test "a screen that's showing the vote doesn't show the names when the wall is taken down elsewhere" {
  play(() => {
    studio = Studio()
    id = studio.voting_round()
    projector = studio.cleo.open_round(id)
    studio.take_down(id)
    expect becomes_true(10s, () => projector.is_visible("Drawing"))
    expect names(projector) == []
    projector.click("Pin the sketches")
    expect names(projector) == ["bo", "ann", "lea", "cy"]
  })
}

test "a desk that was open before the vote is covered after it" {
  play(() => {
    studio = Studio()
    id = studio.pinned_round()
    office = studio.cleo.open_round(id)
    expect names(office) == ["bo", "ann", "lea", "cy"]
    studio.open_voting(id)
    expect becomes_true(10s, () => office.is_visible(switch))
    stays_unsigned(office, () => studio.take_down(id))
    expect office.is_visible(covered)
  })
}

test "a covered desk hides the hand-ins, and an open one enlarges them" {
  play(() => {
    (studio, cora) = (Studio(), hired("cora", :coordinator))
    id = studio.start_round()
    (picture_id, office) = (studio.ann.hand_in(id), cora.open_round(id))
    office.click("Help run this round")
    expect office.count(css(".hand-in")) == 0 and office.count(css("main img")) == 0
    office.click("Pin the sketches")
    office.click("Enlarge ann's hand-in")
    expect office.attribute(css(".layers img"), "src") == picture_address(id, picture_id)
  })
}

type Move = join | open | take_down | shuffle
type Moves = List<Move> where it.size <= 5

test "before the reveal, a screen never starts to show who drew which by itself" (
  is_voting: Bool,
  moves: Moves,
) {
  set_time_limit(5m)
  play(() => {
    (studio, cora) = (Studio(), hired("cora", :coordinator))
    id = studio.pinned_round()
    left_out = [studio.di.hand_in(id)]
    if is_voting { studio.open_voting(id) }
    tabs = [studio.cleo.open_round(id), cora.open_round(id)]
    var were_signed = tabs.map(is_signed)
    for move in moves {
      _ = match move {
        :join => cora.client.post_call(Server.rounds.help_run(id))
        :open =>
          studio.cleo.client.post_call(Server.voting.open(studio.cleo.seen(id), left_out: left_out))
        :take_down => studio.cleo.client.post_call(Server.voting.take_down(cora.seen(id)))
        :shuffle => studio.cleo.client.post_call(Server.pinning.shuffle(id))
      }

      wait(5s)
      for i, tab in tabs { expect were_signed[i] or not is_signed(tab) }
      were_signed = tabs.map(is_signed)
    }
  })
}

// ## Coming back

test "Back doesn't show the old desk in mid-vote, on a slow connection or with none" {
  is_offline = each(false, true)
  play(() => {
    studio = Studio()
    id = studio.pinned_round()
    (cora, office) = (cora_joins(id), studio.cleo.client.open_tab("/"))
    office.click("Pin the sketches")
    expect names(office) == ["bo", "ann", "lea", "cy"]
    office.click("Rounds")
    cora.open_voting(id)
    expect becomes_true(10s, () => office.is_visible("Follow the vote"))

    if is_offline {
      office.set_network(:offline)
    } else {
      office.set_network(:late_reply(1s), only: "with_page")
    }

    stays_unsigned(office, () => office.back())
    stays_unsigned(office, () => office.set_network(:ok))
    expect office.texts(css(".caption")) == ["Unsigned", "Unsigned", "Unsigned", "Unsigned"]
  })
}

type Return = reload | back | back_to_the_vote

test "a desk stays covered after a reload or Back, until it's asked for" {
  way = each(Return.all)
  play(() => {
    studio = Studio()
    id = studio.voting_round()
    (cora, projector) = (cora_joins(id), studio.cleo.open_round(id))
    if way is :back_to_the_vote { projector.click("Standings") }
    cora.take_down(id)
    wait(1s)
    expect projector.is_visible(covered) == (way != :back_to_the_vote)
    if way is :back { projector.click("Standings") }

    stays_unsigned(projector, () => if way is :reload {
      projector.reload()
    } else {
      projector.back()
    })

    expect projector.is_visible(covered)
    projector.click("Pin the sketches")
    expect names(projector) == ["bo", "ann", "lea", "cy"]
  })
}

test "a reload or Back turns the names off during the vote, but not after the reveal" {
  is_reload = each(true, false)
  play(() => {
    studio = Studio()
    id = studio.voting_round()
    projector = studio.cleo.open_round(id)
    projector.click(switch)
    expect projector.is_checked(switch) and names(projector) == ["bo", "ann", "lea", "cy"]
    stays_unsigned(projector, () => come_back(projector, is_reload))
    expect not projector.is_checked(switch)

    studio.show_results(id)
    come_back(projector, is_reload)
    expect becomes_true(10s, () => names(projector).sorted() == ["ann", "bo", "cy", "lea"])
  })
}

fn come_back(tab: BrowserTab, is_reload: Bool) {
  if is_reload { return tab.reload() }
  tab.click("Standings")
  tab.back()
}

test "starting a round, or opening its address, shows the desk at once" {
  play(() => {
    studio = Studio()
    office = studio.cleo.client.open_tab("/new-round")
    office.type("Character", "Pip")
    office.type("Pose", "Asleep")
    office.click("Start the round")
    expect office.is_visible("Still to pin")
    expect names(studio.cleo.open_round(studio.pinned_round())) == ["bo", "ann", "lea", "cy"]
  })
}

// ## Any way round

// `ask` presses whatever would show the names, and `move_on` opens the vote or takes it down.
type Step = ask | leave | back | forward | reload | move_on | cut_off

test "after Back, Forward or a reload, no name shows until it's asked for" (
  is_voting: Bool,
  steps: [Step; 30],
) {
  set_time_limit(5m)
  play(() => {
    studio = Studio()
    id = studio.pinned_round()
    _ = studio.di.hand_in(id)
    if is_voting { studio.open_voting(id) }
    tab = studio.cleo.client.open_tab("/")
    tab.click(css(".round-card a"))
    var behind = 1, ahead = 0, has_asked = true, is_offline = false
    for step in steps {
      // With no connection, a link or a reload would only wait.
      if is_offline and step is :ask | :leave | :reload {
        tab.set_network(:ok)
        is_offline = false
        wait(5s)
      }

      match step {
        :ask if tab.address() != "/" => {
          for control in ["Pin the sketches", switch] {
            if tab.is_visible(control) { tab.click(control) }
          }

          has_asked = true
        }
        :ask | :leave => {
          tab.click(if tab.address() == "/" { css(".round-card a") } else { "Rounds" })
          (behind, ahead, has_asked) = (behind + 1, 0, true)
        }
        :back if behind > 0 => {
          tab.back()
          (behind, ahead, has_asked) = (behind - 1, ahead + 1, false)
        }
        :forward if ahead > 0 => {
          tab.forward()
          (behind, ahead, has_asked) = (behind + 1, ahead - 1, false)
        }
        :back | :forward => {}
        :reload => {
          tab.reload()
          has_asked = false
        }
        :move_on if studio.cleo.page(id).heading.stage is :drawing => studio.open_voting(id)
        :move_on => studio.take_down(id)
        :cut_off => {
          tab.set_network(:offline, optional: true)
          is_offline = true
        }
      }

      always(() => has_asked or not is_signed(tab), () => wait(2s))
    }
  })
}

// ## Refusals
// One that's on its way when the desk is left is shown on whatever screen comes next.

test "a refusal that arrives after Back doesn't say who drew which" {
  (number, refusal) = each((3, "Number 3 is taken."), (5, "Their sketch is already up."))
  play(() => {
    studio = Studio()
    id = studio.pinned_round()
    office = studio.cleo.client.open_tab("/")
    office.click("Pin the sketches")
    office.type("Number for di", "{number}")
    office.set_network(:late_request(1s), only: "pinning/pin")
    office.click("Pin di's sketch")
    if number == 5 { studio.pin(id, studio.di, 77) }
    office.back()
    wait(5s)
    office.forward()
    expect office.is_visible(covered) and office.has_text(css("body"), refusal)
    expect not office.has_text(css("body"), "lea's") and not office.has_text(css("body"), "77")
  })
}
