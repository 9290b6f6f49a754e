import ../../src/account { Named }

pub view ArtistLink(artist: Named, season: Int) {
  <a class="artist-link" href="/artists/{artist.id}?season={season}">{artist.name}</a>
}
