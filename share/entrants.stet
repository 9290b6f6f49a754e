// Who may have a sketch in a round. The server asks this when someone hands in or is pinned, and
// the page asks it to list who is still to pin.

// `is_active_artist` says that they're an artist now, and aren't disabled. The lead needn't be
// either.
pub fn may_draw(id: Str, is_active_artist: Bool, lead_id: Str, coordinator_ids: [Text]) -> Bool {
  id == lead_id or (is_active_artist and not coordinator_ids.has(id))
}
