// The cast of the scenes, and the steps that bring a round to each stage. A step that's called on
// the Studio is Cleo's. Send a call by hand only if a scene needs its reply, or other arguments.
import calls { ExportCall, Seen }
import crc
import test_tabs { BrowserTab, css }
import server/scenarios
import server/scenarios { Reply, TestClient }
import ./account { signed_in }
import ./contest { Brief, Reason }
import ./people { id_of, invited }
import ./roles { Role }
import ./round_page { RoundPage }
import ./rounds { Version }
import ./hand_ins
import ./people
import ./pinning
import ./vetting
import ./vetting { HandInToPin }
import ./voting
import ./pictures
import ./pictures { Choice, PictureUpload }

pub data Colleague { client: TestClient, id: Text }

// Cleo is the coordinator and Lea the lead designer. The rest are artists.
pub data Studio {
  cleo: Colleague,
  lea: Colleague,
  ann: Colleague,
  bo: Colleague,
  cy: Colleague,
  di: Colleague,
}

pub fn hired(name: Str, role: Role = :artist) -> Colleague {
  (client, id) = invited(name, role)
  Colleague { client, id }
}

// The coordinator that the server starts with.
pub fn first_coordinator() -> Colleague {
  client = signed_in("admin")
  Colleague { id: id_of(client, "admin"), client }
}

pub fn Studio.new() -> Studio {
  Studio {
    cleo: hired("cleo", :coordinator),
    lea: hired("lea", :designer),
    ann: hired("ann"),
    bo: hired("bo"),
    cy: hired("cy"),
    di: hired("di"),
  }
}

pub const waving = Brief { character: "Pip", pose: "Waving" }

// Returns the round's id.
pub fn Studio.start_round(self, character: Str = "Pip") -> Text {
  @cleo.client.send(Server.rounds.start(Brief { character, pose: "Waving" }, @lea.id))
}

pub fn Colleague.page(self, round_id: Str) -> RoundPage {
  @client.send(Server.round_page.get(round_id))
}

// What they'd pass to decide something, having just looked at the round.
pub fn Colleague.seen(self, round_id: Str) -> Seen<Version> { Seen.of(@page(round_id).version) }

pub fn Colleague.open_round(self, round_id: Str) -> BrowserTab {
  @client.open_tab("/rounds/{round_id}")
}

// A tab that's on the pinning desk then hears of no change until it makes one.
pub fn stop_following(tab: BrowserTab) {
  tab.set_network(:lost_request(1000), only: "/_calls/live")
  tab.reload()
  tab.click("Pin the sketches")
}

pub fn Studio.pin(self, round_id: Str, artist: Colleague, number: Int) {
  @cleo.client.send(Server.pinning.pin(round_id, artist.id, number))
}

// Sketches 1 to 4 are Bo's, Ann's, Lea's and Cy's. Di hasn't drawn one.
pub fn Studio.pinned_round(self, character: Str = "Pip") -> Text {
  id = @start_round(character)
  @pin(id, @lea, 3)
  @pin(id, @ann, 2)
  @pin(id, @bo, 1)
  @pin(id, @cy, 4)
  id
}

// What they're told of each sketch, as in "1 bo", or "1 ?" if it's unsigned.
pub fn Colleague.wall(self, round_id: Str) -> List<Text> {
  @page(round_id).wall.map(sketch => "{sketch.number} {sketch.artist?.name else "?"}")
}

// The same round, open for voting.
pub fn Studio.voting_round(self, character: Str = "Pip") -> Text {
  id = @pinned_round(character)
  @open_voting(id)
  id
}

// They agree to leave out whatever is waiting.
pub fn Colleague.open_voting(self, round_id: Str) {
  page = @page(round_id)
  left_out = page.waiting.map(it => copy it.picture_id)
  @client.send(Server.voting.open(Seen.of(page.version), left_out: left_out))
}

pub fn Colleague.take_down(self, round_id: Str) {
  @client.send(Server.voting.take_down(@seen(round_id)))
}

// These two return how many of that person's invitations have ended.
pub fn Colleague.give_role(self, person: Colleague, role: Role) -> Int {
  @client.send(Server.people.set_role(person.id, role))
}

pub fn Colleague.disable(self, person: Colleague) -> Int {
  @client.send(Server.people.set_disabled(person.id, true))
}

pub fn Studio.open_voting(self, round_id: Str) { @cleo.open_voting(round_id) }

pub fn Studio.take_down(self, round_id: Str) { @cleo.take_down(round_id) }

pub fn Studio.show_results(self, round_id: Str) {
  @cleo.client.send(Server.voting.show_results(@cleo.seen(round_id)))
}

pub fn Studio.give_role(self, person: Colleague, role: Role) { _ = @cleo.give_role(person, role) }

pub fn Studio.disable(self, person: Colleague) { _ = @cleo.disable(person) }

pub fn Colleague.pick(self, round_id: Str, number: Int) {
  @client.send(Server.voting.pick(@seen(round_id), number))
}

// Plays a whole round. `picks` are Ann's, Bo's, Cy's and Di's, where 0 is no vote.
pub fn Studio.played_round(self, character: Str, picks: [Int]) -> Text {
  id = @voting_round(character)
  for i, artist in [copy @ann, copy @bo, copy @cy, copy @di] {
    if picks[i] != 0 { artist.pick(id, picks[i]) }
  }

  @show_results(id)
  id
}

// A tiny picture, whose metadata says that its author is "Lea Designer".
pub const signed_png: [u8] = embed "../test/signed_sketch.png"

// A PNG begins with a signature of 8 bytes and a header chunk of 25. Any other chunk may go next.
pub const png_header_size = 8 + 25

// That picture, without the chunk after its header, which has its author.
pub fn plain_png() -> List<u8> {
  author_size = png_chunk("tEXt", "Author\u{0}Lea Designer").size
  concat([signed_png[..png_header_size], signed_png[png_header_size + author_size..]])
}

pub const plain_jpeg: [u8] = embed "../test/plain_sketch.jpg"

pub fn png_chunk(name: Str, body: [u8]) -> List<u8> {
  var chunk = List<u8>()
  chunk.put_be32(u32(body.size))
  chunk.extend(concat([name, body]))
  chunk.put_be32(crc.crc32(0, chunk[4..]))
  chunk
}

// Marks one gray as transparent. The server keeps that, so the picture can be told from the others.
pub fn with_shade(png: [u8], shade: Int) -> List<u8> {
  concat([png[..png_header_size], png_chunk("tRNS", [0, u8(shade)]), png[png_header_size..]])
}

pub fn shaded(shade: Int) -> List<u8> { with_shade(plain_png(), shade) }

pub fn picture_address(round_id: Str, picture_id: Str) -> Text {
  "/pictures/{round_id}/{picture_id}"
}

pub fn Colleague.fetch(self, round_id: Str, picture_id: Str) -> Reply {
  @client.get(picture_address(round_id, picture_id))
}

// The address of their sketch's picture on the wall.
pub fn Studio.pinned_address(self, round_id: Str, artist: Colleague) -> Text {
  wall = @cleo.page(round_id).wall
  id = wall.first_where(it => it.artist?.id == artist.id)?.picture_id else panic("they have none")
  picture_address(round_id, id)
}

pub fn Studio.pinned_picture(self, round_id: Str, artist: Colleague) -> List<u8> {
  copy @cleo.client.get(@pinned_address(round_id, artist)).bytes()
}

// Presses a button that opens the file chooser, and chooses this file.
pub fn choose(tab: BrowserTab, button: Str, file_name: Str, bytes: [u8]) {
  content_type = if file_name.ends_with(".png") { "image/png" } else { "image/jpeg" }
  tab.add_file(file_name, content_type, bytes)
  tab.type(button, file_name)
}

pub fn chosen_in(offset: Duration, shown_picture_id: Text? = none) -> Choice {
  Choice { at: Clock.now() + offset, shown_picture_id }
}

fn upload_of(bytes: [u8]) -> PictureUpload {
  calls.Upload { client_file_name: "by-lea.png", client_content_type: "image/png", bytes }
}

pub fn attaching(
  round_id: Str,
  artist_id: Str,
  bytes: [u8] = signed_png,
  number: Int? = none,
  choice: Choice? = none,
) -> ExportCall<()> {
  Server.pictures.attach(round_id, artist_id, number, upload_of(bytes), choice: choice)
}

pub fn handing_in(
  round_id: Str,
  bytes: [u8] = signed_png,
  choice: Choice? = none,
) -> ExportCall<()> {
  Server.hand_ins.hand_in(round_id, upload_of(bytes), choice: choice)
}

// Returns the picture's id.
pub fn Colleague.hand_in(self, round_id: Str, shade: Int = 0) -> Text {
  @client.send(handing_in(round_id, shaded(shade)))
  @waiting_id(round_id)
}

pub fn Colleague.waiting_id(self, round_id: Str) -> Text {
  @page(round_id).own.waiting_picture_id else panic("they have nothing waiting")
}

// The names on the hand-ins that they're told of as a coordinator.
pub fn Colleague.waiting(self, round_id: Str) -> List<Text> {
  @page(round_id).waiting.map(it => copy it.owner.name)
}

// The hand-ins on Cleo's desk, as she'd pass them to pin them all.
pub fn Studio.shown(self, round_id: Str) -> List<HandInToPin> {
  @cleo.page(round_id).waiting
    .map(it => HandInToPin { owner_id: it.owner.id, picture_id: it.picture_id })
}

pub fn Studio.pin_hand_in(self, round_id: Str, owner: Colleague, number: Int? = none) {
  chosen = HandInToPin { owner_id: owner.id, picture_id: owner.waiting_id(round_id) }
  @cleo.client.send(Server.vetting.pin(round_id, chosen, number))
}

pub fn Studio.send_back(self, round_id: Str, owner: Colleague, reason: Reason = "It's signed") {
  @cleo.client.send(
    Server.vetting.send_back(round_id, owner.id, owner.waiting_id(round_id), reason)
  )
}

// What a round's page, or its card on the first screen, says of their own sketch.
pub fn own_badges(tab: BrowserTab) -> List<Text> { tab.texts(css(".own-badges .badge")) }

// The same, from both of those, which have to agree.
pub fn Colleague.badges(self, round_id: Str) -> List<Text> {
  tab = @open_round(round_id)
  on_page = own_badges(tab)
  tab.visit("/")
  expect own_badges(tab) == on_page
  tab.close()
  on_page
}

// Three revealed rounds, and a fourth that has votes but mustn't count yet. The points are:
//
//     Week | Character | Ann               | Bo       | Cy       | Di
//     1    | Pip       | spotted, fooled 2 | fooled 1 |          |
//     2    | Moss      |                   | spotted  | fooled 1 | sat out
//     3    | pip       | spotted           |          | fooled 1 | spotted
pub fn Studio.play_season(self) {
  _ = @played_round("Pip", [3, 2, 1, 2])
  _ = @played_round("Moss", [4, 3, 0, 0])
  _ = @played_round("pip", [3, 4, 0, 3])
  @di.pick(@voting_round("Moss"), 1)
}
