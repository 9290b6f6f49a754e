import tasks
import test_tabs { BrowserTab, css }
import server/scenarios
import server/scenarios { anonymous, becomes_true, kill, start }
import ./main { play }
import ./studio {
  attaching, choose, chosen_in, plain_jpeg, plain_png, png_chunk, png_header_size, shaded,
  signed_png, Studio,
}

with scenarios

fn scan_button(artist: Str) -> Text { "Choose a picture of {artist}'s sketch" }

test "a scan that's dropped on an artist is pinned, without its metadata" with test_tabs {
  play(() => {
    studio = Studio()
    id = studio.start_round()
    office = studio.cleo.open_round(id)
    office.add_file("notes.png", "image/png", "not a picture")
    office.drop_files("Number for lea", ["notes.png"])
    expect becomes_true(10s, () => office.has_text(css(".uploads"), "can't be read as a picture"))

    office.add_file("by-lea.png", "image/png", signed_png)
    office.drop_files("Number for lea", ["by-lea.png"])
    expect becomes_true(10s, () => office.texts(css(".caption strong")) == ["lea"])
    address = studio.pinned_address(id, studio.lea)
    expect office.attribute(css(".sketch img"), "src") == address
    reply = studio.cleo.client.get(address)
    expect reply.header("content-type") == "image/jpeg"
    expect signed_png.contains("Lea Designer") and not reply.bytes().contains("Lea Designer")
  })
}

test "a photo of a paper sketch is pinned under the number that was typed for it" with test_tabs {
  play(() => {
    studio = Studio()
    id = studio.start_round()
    office = studio.cleo.open_round(id)
    office.add_file("photo.png", "image/png", signed_png)
    office.type("Number for lea", "17")
    office.drop_files("Number for lea", ["photo.png"])
    expect becomes_true(10s, () => office.count(css(".sketch img")) == 1)
    expect studio.cleo.wall(id) == ["17 lea"]
  })
}

type Way = pin_button | drop | picture_button

test "however a sketch is pinned, a typed number is used or else refused" with test_tabs {
  way = each(Way.all)
  (typed, refusal) = each(
    ("99", none),
    ("3", some("Number 3 is taken.")),
    ("100", some("Choose a number from 1 to 99.")),
  )
  play(() => {
    studio = Studio()
    id = studio.start_round()
    studio.pin(id, studio.lea, 3)
    office = studio.cleo.open_round(id)
    office.add_file("photo.png", "image/png", signed_png)
    office.type("Number for bo", typed)
    match way {
      :pin_button => office.click("Pin bo's sketch")
      :drop => office.drop_files("Number for bo", ["photo.png"])
      :picture_button => office.type(scan_button("bo"), "photo.png")
    }

    if refusal is some(message) {
      expect becomes_true(10s, () => office.has_text(css("body"), message))
      expect studio.cleo.wall(id) == ["3 lea"] and office.value("Number for bo") == typed
    } else {
      expect becomes_true(10s, () => studio.cleo.wall(id) == ["3 lea", "99 bo"])
    }
  })
}

test "a picture that comes with a number doesn't move a sketch that has been pinned meanwhile" {
  play(() => {
    studio = Studio()
    (id, cleo) = (studio.pinned_round(), copy studio.cleo)
    expect cleo.client.send(attaching(id, studio.lea.id, number: 9)) fails e
      and e.message == "Their sketch is already up."
    cleo.client.send(attaching(id, studio.lea.id, number: 3))
    expect cleo.page(id).wall.filter(it => it.picture_id is not none).map(it => it.number) == [3]
  })
}

test "a slow upload doesn't undo what the coordinator did after it" with test_tabs {
  is_unpinned = each(true, false)
  play(() => {
    studio = Studio()
    id = studio.pinned_round()
    office = studio.cleo.open_round(id)
    office.add_file("wrong.png", "image/png", signed_png)
    office.add_file("right.jpg", "image/jpeg", plain_jpeg)
    office.type(scan_button("lea"), "right.jpg")
    expect becomes_true(10s, () => office.count(css(".sketch img")) == 1)
    right = studio.pinned_picture(id, studio.lea)

    office.set_network(:late_request(5s), only: "pictures/attach")
    office.type(scan_button("lea"), "wrong.png")
    scenarios.wait(1s)
    office.set_network(:ok)
    if is_unpinned {
      expect becomes_true(10s, () => not office.is_disabled("Unpin lea's sketch"))
      office.click("Unpin lea's sketch")
      scenarios.wait(20s)
      expect studio.cleo.wall(id) == ["1 bo", "2 ann", "4 cy"]
    } else {
      office.type(scan_button("lea"), "right.jpg")
      scenarios.wait(20s)
      expect studio.pinned_picture(id, studio.lea) == right
    }
  })
}

// What keeps the first of two pictures from the server.
type Holdup = slow_request | slow_reply | given_up_on | failed_and_tried_again

type Place = same_tab | after_reload | other_device

test "the picture that's chosen last stays, whatever holds up the first" with test_tabs {
  set_time_limit(2m)
  (holdup, place) = (each(Holdup.all), each(Place.all))
  play(() => {
    studio = Studio()
    id = studio.pinned_round()
    (office, phone) =
      (studio.cleo.open_round(id), studio.cleo.client.open_tab("/rounds/{id}", browser: "phone"))
    choose(office, scan_button("bo"), "right.jpg", plain_jpeg)
    expect becomes_true(10s, () => office.count(css(".sketch img")) == 1)
    right = studio.pinned_picture(id, studio.bo)

    hold_up_a_picture(office, holdup)
    if place is :after_reload {
      office.reload()
      office.click("Pin the sketches")
    }

    choose(
      if place is :other_device { phone } else { office },
      scan_button("ann"),
      "right.jpg",
      plain_jpeg,
    )
    scenarios.wait(1s)
    if holdup is :failed_and_tried_again and place != :after_reload {
      office.click(css(".uploads button", text: "Try again"))
    }

    scenarios.wait(3m)
    expect studio.pinned_picture(id, studio.ann) == right
  })
}

fn hold_up_a_picture(tab: BrowserTab, holdup: Holdup) {
  match holdup {
    :slow_request => tab.set_network(:late_request(5s), only: "pictures/attach")
    :slow_reply => tab.set_network(:late_reply(5s), only: "pictures/attach")
    :given_up_on => tab.set_network(:late_request(3m), only: "pictures/attach")
    :failed_and_tried_again => tab.set_network(:offline)
  }

  choose(tab, scan_button("ann"), "wrong.png", signed_png)
  scenarios.wait(1s)
  if holdup is :given_up_on { tab.set_network(:offline) }
  if holdup is :given_up_on | :failed_and_tried_again {
    expect becomes_true(150s, () => tab.count(css(".uploads [data-stage=failed]")) == 1)
  }

  tab.set_network(:ok)
}

test "of several pictures that arrive together, the one that was chosen last stays" {
  order = each([0, 1, 2], [0, 2, 1], [1, 0, 2], [1, 2, 0], [2, 0, 1], [2, 1, 0])
  play(() => {
    studio = Studio()
    (id, cleo) = (studio.start_round(), copy studio.cleo)
    choices = order.map(turn => chosen_in(1ms * turn))
    simulate(only: [], () => {
      _ = tasks.map_index(3, i => {
        cleo.client.send(attaching(id, studio.ann.id, shaded(order[i]), choice: choices[i]))
      })

      expect cleo.page(id).wall.size == 1
      expect studio.pinned_picture(id, studio.ann) == shaded(2)
    })
  })
}

test "a picture from a device whose clock is fast can be replaced, by the page or a script"
    with test_tabs {
  play(() => {
    studio = Studio()
    (id, cleo) = (studio.start_round(), copy studio.cleo)
    cleo.client.send(attaching(id, studio.ann.id, choice: chosen_in(24h)))
    cleo.client.send(attaching(id, studio.ann.id, shaded(1)))
    expect studio.pinned_picture(id, studio.ann) == shaded(1)

    cleo.client.send(attaching(id, studio.ann.id, choice: chosen_in(24h)))
    first = studio.pinned_address(id, studio.ann)
    choose(cleo.open_round(id), scan_button("ann"), "right.jpg", plain_jpeg)
    expect becomes_true(10s, () => studio.pinned_address(id, studio.ann) != first)
  })
}

test "a later picture of one sketch doesn't keep out another's" {
  play(() => {
    studio = Studio()
    (id, cleo) = (studio.pinned_round(), copy studio.cleo)
    cleo.client.send(attaching(id, studio.ann.id, choice: chosen_in(0s)))
    cleo.client.send(attaching(id, studio.bo.id, choice: chosen_in(-5s)))
    expect cleo.page(id).wall.filter(it => it.picture_id is not none).map(it => it.number) == [1, 2]
  })
}

test "if the picture that's chosen last is refused, the coordinator is told" with test_tabs {
  play(() => {
    studio = Studio()
    office = studio.cleo.open_round(studio.pinned_round())
    hold_up_a_picture(office, :slow_request)
    choose(office, scan_button("ann"), "notes.png", "not a picture")
    scenarios.wait(20s)
    expect office.has_text(css(".uploads"), "can't be read as a picture")
  })
}

test "a scan that's sent by a script doesn't tell the voters its author either" {
  play(() => {
    studio = Studio()
    id = studio.pinned_round()
    studio.cleo.client.send(attaching(id, studio.lea.id))
    studio.open_voting(id)
    reply = studio.ann.client.get(studio.pinned_address(id, studio.lea))
    expect reply.status() == 200 and not reply.bytes().contains("Lea Designer")
  })
}

// ## Notes in a file
// A format has several places where a scanner or a drawing program can write whose picture it is.

type Note = List<u8> where it.size <= 200

type Hiding =
  | png_chunk(name: PngChunk, is_after_pixels: Bool)
  | jpeg_segment(kind: Application, is_after_pixels: Bool)
  | jpeg_comment(is_after_pixels: Bool)
  | after_png
  | after_jpeg

type Application = u8 where it <= 15

table PngChunk | code: Str {
  text         | "tEXt"
  packed_text  | "zTXt"
  unicode_text | "iTXt"
  exif         | "eXIf"
  time         | "tIME"
  profile      | "iCCP"
  resolution   | "pHYs"
  private      | "mkTS"
}

// Gives a picture, and the same picture with the note in it.
fn with_note(hiding: Hiding, note: [u8]) -> (List<u8>, List<u8>) {
  match hiding {
    :png_chunk(name, is_after_pixels) => {
      offset = if is_after_pixels { -png_chunk("IEND", []).size } else { png_header_size }
      inserted(plain_png(), png_chunk(name.code, note), offset)
    }
    :jpeg_segment(kind, is_after_pixels) =>
      inserted(plain_jpeg, jpeg_segment(0xe0 + kind, note), if is_after_pixels { -2 } else { 2 })
    :jpeg_comment(is_after_pixels) =>
      inserted(plain_jpeg, jpeg_segment(0xfe, note), if is_after_pixels { -2 } else { 2 })
    :after_png => (plain_png(), concat([plain_png(), note]))
    :after_jpeg => (copy plain_jpeg, concat([plain_jpeg, note]))
  }
}

// A negative `offset` counts from the end.
fn inserted(file: [u8], part: [u8], offset: Int) -> (List<u8>, List<u8>) {
  at = offset.floor_mod(file.size)
  (copy file, concat([file[..at], part, file[at..]]))
}

fn jpeg_segment(marker: u8, body: [u8]) -> List<u8> {
  var segment: List<u8> = [0xff, marker]
  segment.put_be16(u16(body.size + 2))
  segment.extend(body)
  segment
}

test "a picture is sent with all its pixels and nothing else, whatever was written in its file" (
  hiding: Hiding,
  note: Note,
) {
  (plain, signed) = with_note(hiding, note)
  play(() => {
    studio = Studio()
    id = studio.start_round()
    studio.cleo.client.send(attaching(id, studio.lea.id, signed))
    expect studio.pinned_picture(id, studio.lea) == plain
  })
}

// ## Adding and showing them

test "a picture is shown to the studio only once voting opens, and under no name" {
  play(() => {
    studio = Studio()
    id = studio.pinned_round()
    studio.cleo.client.send(attaching(id, studio.lea.id))
    expect studio.cleo.wall(id) == ["1 bo", "2 ann", "3 lea", "4 cy"]
    address = studio.pinned_address(id, studio.lea)
    expect studio.ann.client.get(address).status() == 404

    studio.open_voting(id)
    kill()
    start([])
    reply = studio.ann.client.get(address)
    expect reply.bytes() == plain_png()
    expect reply.header("content-disposition")
      == `inline; filename="sketch.png"; filename*=UTF-8''sketch.png`
    expect anonymous().get(address).status() == 401
  })
}

test "a picture stays with its artist through a shuffle, and goes when it's replaced" {
  play(() => {
    studio = Studio()
    (id, cleo) = (studio.pinned_round(), copy studio.cleo)
    cleo.client.send(attaching(id, studio.lea.id))
    address = studio.pinned_address(id, studio.lea)
    cleo.client.send(Server.pinning.shuffle(id))
    expect cleo.page(id).wall.all(it => (it.picture_id is not none) == (it.artist?.name == "lea"))
    expect cleo.client.get(address).status() == 200
    cleo.client.send(attaching(id, studio.lea.id))
    expect cleo.client.get(address).status() == 404
  })
}

test "only a round's coordinator adds a picture, before the vote, and it has to be one" {
  play(() => {
    studio = Studio()
    (id, cleo) = (studio.pinned_round(), copy studio.cleo)
    expect studio.ann.client.send(attaching(id, studio.ann.id)) fails e and e.kind is :forbidden
    for other_file in ["<svg/>", "GIF89a"] {
      expect cleo.client.send(attaching(id, studio.ann.id, other_file)) fails e
        and e.message == "That file isn't a PNG or a JPEG."
    }

    expect cleo.client.send(attaching(id, cleo.id)) fails e
      and e.message.starts_with("Only the artists")
    expect cleo.client.send(attaching(studio.voting_round(), studio.ann.id)) fails e
      and e.message.starts_with("People are voting")
  })
}

test "the light table turns through the pictures, and has the lead's on top only after the reveal"
    with test_tabs {
  play(() => {
    studio = Studio()
    id = studio.pinned_round()
    for artist in [studio.bo.id, studio.lea.id, studio.cy.id] {
      studio.cleo.client.send(attaching(id, artist))
    }

    studio.open_voting(id)
    office = studio.cleo.open_round(id)
    office.click("Enlarge sketch 1")
    office.click("Next sketch")
    expect office.texts(css(".light-table h2")) == ["No. 3"]
    office.click("Next sketch")
    expect office.is_disabled("Next sketch") and office.count(css(".overlay")) == 0

    studio.show_results(id)
    desk = studio.ann.open_round(id)
    desk.click("Enlarge sketch 4")
    expect desk.texts(css(".light-table h2")) == ["No. 4 by cy"]
    expect desk.attribute(css(".layers > img"), "src") == studio.pinned_address(id, studio.cy)
    expect desk.attribute(css(".overlay img"), "src") == studio.pinned_address(id, studio.lea)
  })
}

test "the light table marks one's own sketch, skips paper, and doesn't lay the lead's on itself"
    with test_tabs {
  play(() => {
    studio = Studio()
    id = studio.start_round()
    studio.cleo.client.send(attaching(id, studio.ann.id, number: 1))
    studio.pin(id, studio.bo, 2)
    studio.cleo.client.send(attaching(id, studio.lea.id, number: 3))
    studio.open_voting(id)
    (desk, title, slider) =
      (studio.ann.open_round(id), css(".light-table h2"), css(".light-table [type=range]"))
    desk.click("Enlarge sketch 1")
    expect desk.texts(title) == ["No. 1 (yours)"]
    desk.click("Next sketch")
    expect desk.texts(title) == ["No. 3"]

    studio.show_results(id)
    expect becomes_true(10s, () => desk.is_visible("No. 3 was lea's"))
    desk.click("Enlarge sketch 1")
    expect desk.attribute(css(".overlay img"), "src") == studio.pinned_address(id, studio.lea)
    expect desk.value(slider) == "60" and desk.is_enabled(slider)
    desk.click("Next sketch")
    expect desk.texts(title) == ["No. 3 by lea"]
    expect desk.count(css(".overlay")) == 0 and desk.is_disabled(slider)
  })
}

test "a revealed round is shown by the lead's picture, and on an artist's page by their own"
    with test_tabs {
  play(() => {
    studio = Studio()
    id = studio.pinned_round()
    for artist in [studio.bo.id, studio.ann.id, studio.lea.id] {
      studio.cleo.client.send(attaching(id, artist))
    }

    studio.open_voting(id)
    studio.show_results(id)
    tab = studio.ann.client.open_tab("/")
    expect tab.attribute(css(".tile img"), "src") == studio.pinned_address(id, studio.lea)
    tab.visit("/artists/{studio.bo.id}")
    expect tab.attribute(css(".tile img"), "src") == studio.pinned_address(id, studio.bo)
  })
}
