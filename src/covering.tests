// A coordinator's screen may be in sight of the voters, so coming back to a round mustn't show who
// drew which.
import sim { always }
import test_tabs { BrowserTab, css }
import server/scenarios
import server/scenarios { becomes_true, wait }
import ./main { play }
import ./secrets { is_signed }
import ./studio { Colleague, hired, Studio }
import ./rounds
import ./voting

with scenarios, test_tabs

const covered = "The wall is covered"
const switch = "Show who drew which"

fn names(tab: BrowserTab) -> List<Text> { tab.texts(css(".caption strong")) }

fn cora_joins(round_id: Str) -> Colleague {
  cora = hired("cora", :coordinator)
  cora.client.send(Server.rounds.help_run(round_id))
  cora
}

// Lets enough time pass for any reply, and fails if a name shows at any moment after `steps`.
fn stays_unsigned(tab: BrowserTab, steps: fn()) {
  steps()
  always(() => not is_signed(tab), () => wait(5s))
}

test "Back doesn't show the old desk in mid-vote, on a slow connection or with none" {
  is_offline = each(false, true)
  play(() => {
    studio = Studio()
    id = studio.pinned_round()
    (cora, office) = (cora_joins(id), studio.cleo.client.open_tab("/"))
    office.click("Pin the sketches")
    expect names(office) == ["bo", "ann", "lea", "cy"]
    office.click("Rounds")
    cora.client.send(Server.voting.open(cora.seen(id)))
    expect becomes_true(10s, () => office.is_visible("Follow the vote"))

    if is_offline {
      office.set_network(:offline)
    } else {
      office.set_network(:late_reply(1s), only: "with_page")
    }

    stays_unsigned(office, () => office.back())
    stays_unsigned(office, () => office.set_network(:ok))
    expect office.texts(css(".caption")) == ["Unsigned", "Unsigned", "Unsigned", "Unsigned"]
  })
}

type Return = reload | back | back_to_the_vote

test "a desk stays covered after a reload or Back, until it's asked for" {
  way = each(Return.all)
  play(() => {
    studio = Studio()
    id = studio.voting_round()
    (cora, projector) = (cora_joins(id), studio.cleo.open_round(id))
    if way is :back_to_the_vote { projector.click("Standings") }
    cora.client.send(Server.voting.take_down(cora.seen(id)))
    wait(1s)
    expect projector.is_visible(covered) == (way != :back_to_the_vote)
    if way is :back { projector.click("Standings") }

    stays_unsigned(projector, () => if way is :reload {
      projector.reload()
    } else {
      projector.back()
    })

    expect projector.is_visible(covered)
    projector.click("Pin the sketches")
    expect names(projector) == ["bo", "ann", "lea", "cy"]
  })
}

test "a reload or Back turns the names off during the vote, but not after the reveal" {
  is_reload = each(true, false)
  play(() => {
    studio = Studio()
    id = studio.voting_round()
    projector = studio.cleo.open_round(id)
    projector.click(switch)
    expect projector.is_checked(switch) and names(projector) == ["bo", "ann", "lea", "cy"]
    stays_unsigned(projector, () => come_back(projector, is_reload))
    expect not projector.is_checked(switch)

    studio.show_results(id)
    come_back(projector, is_reload)
    expect becomes_true(10s, () => names(projector).sorted() == ["ann", "bo", "cy", "lea"])
  })
}

fn come_back(tab: BrowserTab, is_reload: Bool) {
  if is_reload { return tab.reload() }
  tab.click("Standings")
  tab.back()
}

test "starting a round, or opening its address, shows the desk at once" {
  play(() => {
    studio = Studio()
    office = studio.cleo.client.open_tab("/new-round")
    office.type("Character", "Pip")
    office.type("Pose", "Asleep")
    office.click("Start the round")
    expect office.is_visible("Still to pin")
    expect names(studio.cleo.open_round(studio.pinned_round())) == ["bo", "ann", "lea", "cy"]
  })
}
