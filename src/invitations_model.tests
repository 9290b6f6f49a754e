// Plays generated runs of invitations and removals on the server, and works out from NOTES.md alone
// who should get in. It tries every link that was ever mailed, whatever it was sent for.
import server/scenarios
import server/scenarios {
  anonymous, Checkpoint, checkpoint, kill, move_clock, set_peer, start, wait,
}
import ./account { signed_in }
import ./invitations { link_works }
import ./main { play }
import ./people { id_of, invited }
import ./reset
import ./roles { Role }

with scenarios

type Sender = cleo | cy
type Guest = dee | eli

type Step =
  | invite(Sender, Guest, Role)
  | set_role(Sender, Role)
  | set_disabled(Sender, Bool)
  | withdraw(Guest)
  | ask_for_link(Guest)
  | try_links(Guest)
  | hold_mail  // until someone next tries their links
  | restart

type Steps = List<Step> where it.size <= 12

data Account { role: Role = :coordinator, is_disabled: Bool = false }

fn Account.may_invite(self) -> Bool { @role is :coordinator and not @is_disabled }

type Standing = stranger | invited(Sender, Role) | ended | joined

data Model {
  senders: List<Account> = [Account {}, Account {}],
  guests: List<Standing> = [:stranger, :stranger],
}

// Returns how many that ends.
fn Model.end_invitations_of_the_removed(edit self) -> Int {
  var count = 0
  for guest in Guest.all {
    if @guests[Int(guest)] is :invited(sender, _) and not @senders[Int(sender)].may_invite() {
      @guests[Int(guest)] = :ended
      count += 1
    }
  }

  count
}

// Takes a step on the server and in the model. The first coordinator does the removing.
fn Model.take_step(edit self, step: Step, since: Checkpoint) {
  admin = signed_in("admin")
  match step {
    :invite(sender, guest, role) => {
      if not @senders[Int(sender)].may_invite() or @guests[Int(guest)] is :joined { return }
      signed_in(sender.name).send(Server.people.invite(guest.name, address(guest), role))
      @guests[Int(guest)] = :invited(sender, role)
    }
    :set_role(sender, role) => {
      told = admin.send(Server.people.set_role(id_of(admin, sender.name), role))
      @senders[Int(sender)].role = role
      expect told == @end_invitations_of_the_removed()
    }
    :set_disabled(sender, is_disabled) => {
      told = admin.send(Server.people.set_disabled(id_of(admin, sender.name), is_disabled))
      @senders[Int(sender)].is_disabled = is_disabled
      expect told == @end_invitations_of_the_removed()
    }
    :withdraw(guest) => {
      if @guests[Int(guest)] is :stranger | :joined { return }
      admin.send(Server.people.withdraw(id_of(admin, guest.name)))
      @guests[Int(guest)] = :stranger
    }
    :ask_for_link(guest) => {
      if @guests[Int(guest)] is :joined { return }
      move_clock(11m)  // An address is sent at most one every ten minutes.
      anonymous().send(Server.reset.send_link(address(guest)))
    }
    :try_links(guest) => @try_links(guest, since)
    :hold_mail => set_peer("smtp", :down, optional: true)
    :restart => {
      kill()
      start([])
    }
  }

  wait(1s)
  marked = admin.send(Server.people.list()).filter(it => it.has_invitation_ended)
  expect marked.map(it => Text(it.name)).sorted()
    == Guest.all.filter(it => @guests[Int(it)] is :ended).map(it => Text(it.name))
}

// Only the newest link of an invitation that stands lets them in, with the role that it offered.
fn Model.try_links(edit self, guest: Guest, since: Checkpoint) {
  set_peer("smtp", :ok)
  move_clock(2m)  // so that any mail that was held is tried again
  wait(5s)
  codes = since.outgoing_calls("MAIL {address(guest)}")
    .map(mail => Text(mail.body.lines()[0].cut('#').1 else panic("each mail starts with a link")))
  working = codes.filter(code => link_works(code))
  if @guests[Int(guest)] is :invited(_, role) {
    expect working.size == 1 and working.last() == codes.last()
    expect signed_in(guest.name).send(Server.account.me()).role == role
    @guests[Int(guest)] = :joined
  } else {
    expect working == []
  }
}

fn address(guest: Guest) -> Text { "{guest.name}@example.com" }

fn check_run(steps: [Step]) {
  play(() => {
    for sender in Sender.all { _ = invited(sender.name, :coordinator) }
    since = checkpoint()
    var model = Model {}
    for step in steps { model.take_step(step, since) }
    for guest in Guest.all { model.try_links(guest, since) }
  })
}

test "a link lets someone in just if its last sender hasn't been removed since" (steps: Steps) {
  set_time_limit(5m)
  check_run([:invite(:cy, :dee, :coordinator), :invite(:cleo, :eli, :artist)] + steps)
}

test "a link that's mailed after its sender's removal never works" {
  afterward: List<Step> = each(
    [],
    [:try_links(:eli), :ask_for_link(:dee)],
    [:set_disabled(:cy, false), :restart],
    [:try_links(:eli), :invite(:cleo, :dee, :artist)],
  )
  check_run([:hold_mail, :invite(:cy, :dee, :coordinator), :set_disabled(:cy, true)] + afterward)
}
