// A close look at the sketches, one at a time. After the reveal, the lead's can be laid over each,
// to show where it's off model.
import icons { Icon }
import extra/zoomable { Zoomable }
import widgets/dialog
import ../../src/round_page { RoundPage }
import ./lookups { picture_address, sketch_by }

pub view LightTable(page: RoundPage, first_number: Int, on.close) {
  var number = first_number
  var overlay_percent = 60
  live sheets = page.wall.filter(sketch => sketch.picture_id is not none)
  live position = @sheets.find_where(sketch => sketch.number == @number) else 0
  live is_revealed = page.heading.stage is :revealed
  live lead_picture_id = if @is_revealed {
    sketch_by(page, page.heading.lead.id)?.picture_id
  } else {
    none
  }

  fn turn_to(index: Int) {
    if @sheets.get(index) is some(sketch) { @number = sketch.number }
  }

  sketch = @sheets.get(@position) else return
  picture_id = sketch.picture_id else return

  <dialog.Dialog class="light-table" aria-label="Light table" on.close={on.close()}>
    <div class="row">
      <h2>
        "No. {sketch.number}"
        if @is_revealed and sketch.artist is some(artist) {
          " by {artist.name}"
        } else if sketch.is_mine {
          " (yours)"
        }
      </h2>
      <button
        class="icon end"
        aria-label="Previous sketch"
        disabled={@position == 0}
        on.click={turn_to(@position - 1)}
      >
        <Icon name={icons.chevron_left}/>
      </button>
      <button
        class="icon"
        aria-label="Next sketch"
        disabled={@position == @sheets.size - 1}
        on.click={turn_to(@position + 1)}
      >
        <Icon name={icons.chevron_right}/>
      </button>
      <button class="ghost icon" aria-label="Close" on.click={on.close()}>
        <Icon name={icons.x}/>
      </button>
    </div>
    <Zoomable label="Sketches" index={@position} count={@sheets.size} on.swipe={turn_to(value)}>
      <div class="layers">
        <img
          src={picture_address(page.heading.id, picture_id)}
          alt="Sketch {sketch.number}, enlarged"
        />
        if @lead_picture_id is some(id) and id != picture_id {
          <div class="overlay" style.opacity="{@overlay_percent}%">
            <img src={picture_address(page.heading.id, id)} alt=""/>
          </div>
        }
      </div>
    </Zoomable>
    if @lead_picture_id is some(id) {
      <label>
        "The lead's sketch, on top in red"
        <input
          type="range"
          min="0"
          max="100"
          disabled={id == picture_id}
          value={edit @overlay_percent}
        />
      </label>
    }
  </dialog.Dialog>
}
