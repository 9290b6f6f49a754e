import test_tabs { css }
import server/scenarios
import ./main { play }
import ./studio { attaching, Studio }

with scenarios, test_tabs

test "each character lists the artists who fooled anyone with it, by their share" {
  play(() => {
    studio = Studio()
    tab = studio.di.client.open_tab("/characters")
    expect tab.is_visible("A character is shown here once one of its rounds has been revealed.")
    studio.play_season()
    tab.reload()

    // Pip's two rounds had 7 votes. Ann and Bo cast two of them each, and Cy one.
    expect tab.texts(css(".character h2")) == ["Moss", "pip"]
    expect tab.texts(css(".character hgroup p")) == ["1 round", "2 rounds"]
    expect tab.texts(css(".share .name")) == ["cy", "ann", "bo", "cy"]
    expect tab.texts(css(".share small"))
      == ["fooled 1 of 2", "fooled 2 of 5", "fooled 1 of 5", "fooled 1 of 6"]
    expect tab.texts(css(".share strong")) == ["50%", "40%", "20%", "17%"]
    expect tab.texts(css(".is-best .name")) == ["cy", "ann"]
  })
}

test "a character's portrait is the lead's picture, from a round that has been revealed" {
  play(() => {
    studio = Studio()
    (first, second, cleo) = (studio.pinned_round(), studio.pinned_round(), copy studio.cleo)
    for id in [copy first, second] {
      for artist_id in [studio.bo.id, studio.lea.id] { cleo.client.send(attaching(id, artist_id)) }
      studio.open_voting(id)
    }

    studio.show_results(first)
    tab = studio.ann.client.open_tab("/characters")
    expect tab.attribute(css(".portrait img"), "src") == studio.pinned_address(first, studio.lea)
    expect tab.is_visible("Nobody has passed for the lead yet.")
  })
}

test "a stray space doesn't split a character's results in two" {
  play(() => {
    studio = Studio()
    for character in ["Old  Moss", "Old Moss"] { _ = studio.played_round(character, [3, 2, 0, 0]) }
    cast = studio.ann.client.send(Server.characters.cast(none))
    expect cast.characters.map(it => (copy it.name, it.round_count)) == [("Old Moss", 2)]
  })
}
