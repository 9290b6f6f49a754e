# Reviews

## 2027-01-09, of 4d015a3
I read the server and the page, and ran the built server with Chromium and with scripts. Cleo and Cora
are coordinators, Lea is the lead, and Ann and Bo are artists.

These went right: 52 rounds of 99 sketches and 5,096 votes cast at once, whose points matched a
separate count after a kill and a restart (each query took 40 ms or less); hand-ins that were pinned,
unpinned and pinned again across a kill; a waiting picture asked for by a visitor, an artist, the lead
and another coordinator; an outsider's network traffic during a hand-in and a pin; empty, cut and
oversized files; pictures from 1×1 to 9000×7000; leaving the screen during a redraw; and a covered desk
through a restart and a new sign-in. I tried no other browser, and no real mail relay.

### Bugs, worst first
**1. After a shuffle, a scan goes up under someone else's name and destroys their picture.**
- Input: Lea is No. 1 and Ann No. 2, on paper. Bo's hand-in is pinned as No. 3. On the wall, Cleo
  presses "Choose a picture of Lea's sketch". While her file chooser is open, Cora shuffles, and Bo
  becomes No. 1. Cleo chooses Lea's scan.
- Right answer: it becomes Lea's picture, or Cleo is told that it wasn't saved. Bo's stays. The app is
  to record who drew which, and the points follow from that.
- What happened: Lea's drawing was saved as Bo's sketch, and Lea's still had no picture. There was no
  warning. Bo's hand-in was gone for good (404 for him and for Cleo), and his page still said "Pinned".
  Voting opens on such a wall, where a pick of the lead's real drawing would score for Bo.
- One coordinator is enough. With 2 seconds of network delay, Cleo confirmed "Shuffle" and pressed
  Lea's picture button before the wall changed. The scan went to Bo in the one try of four in which
  No. 1 changed hands.
- If the shuffle leaves nobody with that number (41, 52 and 63 became 1 to 3), the chosen file is
  dropped, again with no message.

**2. Back or a reload uncovers a covered desk, and shows the round's answer.**
- Input: Cleo's screen shows the vote, as on a projector. Cora takes the wall down, and it says "The
  wall is covered". Cleo follows the link under "Last time" and presses Back, or else reloads.
- Right answer: it's still covered. NOTES.md says that "it stays covered until it's asked", and she
  hasn't pressed "Pin the sketches".
- What happened: it showed "1 Ann", "2 Lea, Lead" and "3 Bo" at once, for a round that's to be voted on
  again. It does the same if she follows that link during the vote, the wall is taken down meanwhile,
  and she presses Back. Then she goes from an unsigned wall to the names with no cover in between.

**3. Someone can take a colleague's name, a blank name or a backward one, with invisible characters.**
- Input: under "Your account", Bo renames himself to each of these:
  - `Ann` and then U+FFFC, or `Ann` and then U+2800
  - U+FFFC alone, or U+2800 alone
  - U+202B, `n`, U+200F, `n`, U+200F, `A`
- Right answer: each is refused. NOTES.md says that names which differ only in invisible characters
  are the same, and that a name may not show as nothing, or backward.
- What happened: all five were saved. "Still to pin" showed two rows that read "Ann" for the first
  kind and the last, and a row with no name for the second. So a coordinator can pin Ann's sketch, and
  its points, to Bo. U+200B alone and U+202E were refused, as they should be.

**4. An SVG is refused, though the browser can read it.**
- Input: Ann hands in `<svg xmlns="http://www.w3.org/2000/svg" width="400" height="300"><circle
  cx="200" cy="150" r="99"/></svg>`, as s.svg.
- Right answer: it waits for the coordinator. NOTES.md says that the page takes any picture that the
  browser can read.
- What happened: "That file can't be read as a picture. Try a PNG or a JPEG." Nothing was lost.

**5. Some pictures are redrawn 1601 pixels long.**
- Input: Ann hands in a PNG of 2120×1000.
- Right answer: it's 1600 pixels long, like every other. README.md gives that as one reason why a file
  doesn't name its artist.
- What happened: it was served as 1601×755, which marks whoever always draws at that size. The harm is
  small, since a picture's shape shows anyway.

### For the owner to decide
- **"Show who drew which" comes back on** after Back or a reload, if it was on when the screen was
  left. A coordinator who checks the names in private, goes to the standings, and presses Back on the
  projector shows the answer in mid-vote. Coming back by a link hides them.
- **A typed number can stay on the projector.** Cleo typed 5 beside Ann, whose sketch was then pinned
  from elsewhere. "You had typed: “5”" was still on her screen during the vote. It gives no name.
- **A picture that's chosen just as voting opens is dropped with no message,** if the artist's file
  chooser was open at the time. Their page only says "Nothing handed in".
- **A scan replaces a pinned hand-in for good,** with no question, and its owner still sees "Pinned".
  A wrong name can't be mended after the reveal either. NOTES.md has both, and they make bug 1 worse.
- **Look-alike letters** (README.md): Bo became "Аnn" with a Cyrillic А, and the desk showed two Anns.
- **Clocks that disagree** (README.md): after a hand-in from a clock ten minutes fast, a later one from
  a caller that hadn't seen it was answered with success and dropped.
- **Files from a script** (README.md): voters get a PNG as "sketch.png" among the page's JPEGs, which
  marks whoever sends that way. The four bytes FF D8 FF D9 were taken as a JPEG, and could be pinned.
- **Coordinators are trusted** (README.md): one who knows the answer can invite a spare address as an
  artist, and vote with it.
