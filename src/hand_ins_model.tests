// Plays generated runs of one round, and compares what everyone is told with a plain model of
// NOTES.md. This covers what the claims leave out: that each fair step is accepted, and what it
// does to the other pictures and to the reasons.
import server/scenarios
import ./hand_ins
import ./main { play }
import ./pinning
import ./studio { attaching, Colleague, handing_in, shaded, Studio }
import ./vetting
import ./vetting { HandInToPin }
import ./voting

with scenarios

type Owner = cy | di

// Cleo pins, sends back and opens from her screen as it was at her last `look`.
type Step =
  | hand_in(Owner)
  | withdraw(Owner)
  | look
  | pin(Owner)
  | pin_all
  | send_back(Owner)
  | scan(Owner)
  | unpin(Owner)
  | open
  | take_down

type Steps = List<Step> where it.size <= 30

// A picture goes by the position of the step that sent it.
type OnWall = nothing | scan(Int) | handed_in(Int)

data Place {
  waiting: Int? = none,
  on_screen: Int? = none,
  wall: OnWall = :nothing,
  is_sent_back: Bool = false,
}

fn Place.is_as_shown(self) -> Bool { @waiting is not none and @waiting == @on_screen }

fn Place.pin(edit self) {
  if @waiting.take() is some(picture) { @wall = :handed_in(picture) }
}

data Model { places: [Place; 2] = [Place {}, Place {}], is_voting: Bool = false }

fn Model.allows(self, step: Step) -> Bool {
  match step {
    :look => true
    :take_down => @is_voting
    _ if @is_voting => false
    :withdraw(owner) => @places[Int(owner)].waiting is not none
    :pin(owner) | :send_back(owner) => @places[Int(owner)].is_as_shown()
    :pin_all => @places.all(it => it.on_screen is none or it.is_as_shown())
    :open => @places.all(it => it.waiting is none or it.is_as_shown())
    :hand_in(_) | :scan(_) | :unpin(_) => true
  }
}

fn Model.apply(edit self, step: Step, position: Int) {
  for i, edit place in @places {
    match step {
      :hand_in(owner) if Int(owner) == i => (place.waiting, place.is_sent_back) = (position, false)
      :withdraw(owner) if Int(owner) == i => place.waiting = none
      :look => place.on_screen = place.waiting
      :pin(owner) if Int(owner) == i => place.pin()
      :pin_all if place.on_screen is not none => place.pin()
      :send_back(owner) if Int(owner) == i => (place.waiting, place.is_sent_back) = (none, true)
      :scan(owner) if Int(owner) == i => place.wall = :scan(position)
      :unpin(owner) if Int(owner) == i => {
        if place.wall is :handed_in(picture) and place.waiting is none { place.waiting = picture }
        place.wall = :nothing
      }
      :open => place.is_sent_back = false
      else => {}
    }
  }

  if step is :open | :take_down { @is_voting = step is :open }
}

fn Studio.owner(self, owner: Owner) -> Colleague {
  if owner is :cy { @cy } else { @di }
}

// Returns whether the server accepted it.
fn take_step(studio: Studio, id: Str, screen: [HandInToPin], step: Step, position: Int) -> Bool {
  cleo = copy studio.cleo
  (caller, call) = match step {
    :look => return true
    :hand_in(owner) => (studio.owner(owner), handing_in(id, shaded(position)))
    :withdraw(owner) => {
      picture_id = studio.owner(owner).page(id).own.waiting_picture_id else ""
      (studio.owner(owner), Server.hand_ins.withdraw(id, picture_id))
    }
    :pin(owner) => (cleo, Server.vetting.pin(id, shown_of(screen, studio.owner(owner)), none))
    :pin_all => (cleo, Server.vetting.pin_all(id, screen))
    :send_back(owner) => {
      shown = shown_of(screen, studio.owner(owner))
      (cleo, Server.vetting.send_back(id, shown.owner_id, shown.picture_id, "It's signed"))
    }
    :scan(owner) => (cleo, attaching(id, studio.owner(owner).id, shaded(position)))
    :unpin(owner) => (cleo, Server.pinning.unpin(id, studio.owner(owner).id))
    :open =>
      (cleo, Server.voting.open(cleo.seen(id), left_out: screen.map(it => copy it.picture_id)))
    :take_down => (cleo, Server.voting.take_down(cleo.seen(id)))
  }

  status = caller.client.post_call(call).status()
  expect status < 500
  status == 200
}

fn shown_of(screen: [HandInToPin], owner: Colleague) -> HandInToPin {
  screen.first_where(it => it.owner_id == owner.id)
    else HandInToPin { owner_id: owner.id, picture_id: "" }
}

fn check_place(cleo: Colleague, owner: Colleague, id: Str, place: Place) {
  (own, desk) = (owner.page(id).own, cleo.page(id))
  expect own.waiting_picture_id.map(it => copy owner.fetch(id, it).bytes())
    == place.waiting.map(shaded)
  expect desk.waiting.first_where(it => it.owner.id == owner.id)?.picture_id
    == own.waiting_picture_id
  expect (own.reason is not none) == place.is_sent_back
  expect own.is_pinned == (place.wall != :nothing)
  pinned_id = desk.wall.first_where(it => it.artist?.id == owner.id)?.picture_id
  expect own.pinned_picture_id == if place.wall is :handed_in(_) { pinned_id } else { none }
  expect pinned_id.map(it => copy cleo.fetch(id, it).bytes()) == match place.wall {
    :nothing => none
    :scan(picture) | :handed_in(picture) => some(shaded(picture))
  }
}

fn check_run(steps: [Step]) {
  play(() => {
    studio = Studio()
    id = studio.start_round()
    for i, artist in [copy studio.lea, copy studio.ann, copy studio.bo] {
      studio.pin(id, artist, i + 1)
    }

    var model = Model {}, screen = List<HandInToPin>()
    for position, step in steps {
      expect take_step(studio, id, screen, step, position) == model.allows(step)
      if model.allows(step) { model.apply(step, position) }
      if step is :look { screen = studio.shown(id) }
      for owner in Owner.all {
        check_place(studio.cleo, studio.owner(owner), id, model.places[Int(owner)])
      }
    }
  })
}

test "hand-ins agree with a plain model after any run of steps" (steps: Steps) {
  set_time_limit(5m)
  check_run(steps)
}

test "they agree after every kind of step, from fresh and stale screens" {
  check_run([
    :hand_in(:cy), :hand_in(:di), :look, :hand_in(:di), :pin_all, :open, :send_back(:di), :pin(:cy),
    :pin(:cy), :hand_in(:cy), :look, :send_back(:cy), :unpin(:cy), :scan(:di), :look, :open,
    :withdraw(:di), :pin_all, :take_down, :pin_all, :scan(:cy), :unpin(:cy), :unpin(:di),
    :withdraw(:di),
  ])
}
