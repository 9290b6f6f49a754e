import ../../src/seasons { Season }

// Chooses the season that a screen shows. There's nothing to choose until the second one starts.
pub view SeasonPicker(season: Season, on.choose: Int) {
  if season.current > 1 {
    <select
      class="season-picker"
      aria-label="Season"
      value={season.number}
      on.change={on.choose(value)}
    >
      for number in reverse 1..=season.current { <option value={number}>"Season {number}"</option> }
    </select>
  }
}
