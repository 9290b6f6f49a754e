import test_tabs { css }
import server/scenarios
import ./main { play }
import ./studio { Studio }

with scenarios, test_tabs

test "an artist's page has their figures, their characters and their revealed sketches" {
  play(() => {
    studio = Studio()
    studio.play_season()
    tab = studio.ann.client.open_tab("/")
    tab.click("cy")
    expect tab.texts(css(".stats dd")) == ["2", "2", "0 of 1", "2"]
    expect tab.texts(css(".share .name")) == ["Moss", "pip"]
    expect tab.texts(css(".share strong")) == ["50%", "17%"]
    expect tab.texts(css(".is-best .name")) == ["Moss"]
    expect tab.texts(css(".tile > small")) == ["Week 3", "Week 2", "Week 1"]
    expect tab.texts(css(".tile .row")) == ["Fooled 1", "Fooled 1", "Fooled nobody"]

    tab.visit("/artists/{studio.di.id}")
    expect tab.texts(css(".stats dd")) == ["4", "1", "1 of 2", "0"]
    expect tab.is_visible("No sketch of theirs has been revealed this season.")
    tab.visit("/artists/nobody")
    expect tab.is_visible("There's no such artist.")
  })
}
