// Finding a person's sketch on a wall, and a picture on the server.
import ../../src/round_page { RoundPage, WallSketch }

// It's none if they aren't pinned, or if the viewer isn't told which sketch is theirs.
pub fn sketch_by(page: RoundPage, artist_id: Str) -> read WallSketch? {
  from page

  page.wall.first_where(it => it.artist?.id == artist_id)
}

// src/routes.stet serves this.
pub fn picture_address(round_id: Str, picture_id: Str) -> Url {
  "/pictures/{round_id}/{picture_id}"
}
