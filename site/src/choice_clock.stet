// Pictures can arrive in any order, so each says when it was chosen, or for a hand-in that's being
// pinned, when that was asked for.

var latest = Moment.epoch()

// In one tab this only goes up, even if the clock doesn't.
pub fn tick() -> Moment {
  @latest = max(Clock.now(), @latest + 1ms)
  @latest
}
