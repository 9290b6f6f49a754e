# Reviews

## 2027-01-09, of 4d015a3
I read the server and the page, and ran the built server with Chromium and with scripts. Cleo and Cora
are coordinators, Lea is the lead, and Ann and Bo are artists.

These went right: 52 rounds of 99 sketches and 5,096 votes cast at once, whose points matched a
separate count after a kill and a restart (each query took 40 ms or less); hand-ins that were pinned,
unpinned and pinned again across a kill; a waiting picture asked for by a visitor, an artist, the lead
and another coordinator; an outsider's network traffic during a hand-in and a pin; empty, cut and
oversized files; pictures from 1×1 to 9000×7000; leaving the screen during a redraw; and a covered desk
through a restart and a new sign-in. I tried no other browser, and no real mail relay.

### Bugs, worst first
**1. After a shuffle, a scan goes up under someone else's name and destroys their picture.**
- Input: Lea is No. 1 and Ann No. 2, on paper. Bo's hand-in is pinned as No. 3. On the wall, Cleo
  presses "Choose a picture of Lea's sketch". While her file chooser is open, Cora shuffles, and Bo
  becomes No. 1. Cleo chooses Lea's scan.
- Right answer: it becomes Lea's picture, or Cleo is told that it wasn't saved. Bo's stays. The app is
  to record who drew which, and the points follow from that.
- What happened: Lea's drawing was saved as Bo's sketch, and Lea's still had no picture. There was no
  warning. Bo's hand-in was gone for good (404 for him and for Cleo), and his page still said "Pinned".
  Voting opens on such a wall, where a pick of the lead's real drawing would score for Bo.
- One coordinator is enough. With 2 seconds of network delay, Cleo confirmed "Shuffle" and pressed
  Lea's picture button before the wall changed. The scan went to Bo in the one try of four in which
  No. 1 changed hands.
- If the shuffle leaves nobody with that number (41, 52 and 63 became 1 to 3), the chosen file is
  dropped, again with no message.

**2. Back or a reload uncovers a covered desk, and shows the round's answer.**
- Input: Cleo's screen shows the vote, as on a projector. Cora takes the wall down, and it says "The
  wall is covered". Cleo follows the link under "Last time" and presses Back, or else reloads.
- Right answer: it's still covered. NOTES.md says that "it stays covered until it's asked", and she
  hasn't pressed "Pin the sketches".
- What happened: it showed "1 Ann", "2 Lea, Lead" and "3 Bo" at once, for a round that's to be voted on
  again. It does the same if she follows that link during the vote, the wall is taken down meanwhile,
  and she presses Back. Then she goes from an unsigned wall to the names with no cover in between.

**3. Someone can take a colleague's name, a blank name or a backward one, with invisible characters.**
- Input: under "Your account", Bo renames himself to each of these:
  - `Ann` and then U+FFFC, or `Ann` and then U+2800
  - U+FFFC alone, or U+2800 alone
  - U+202B, `n`, U+200F, `n`, U+200F, `A`
- Right answer: each is refused. NOTES.md says that names which differ only in invisible characters
  are the same, and that a name may not show as nothing, or backward.
- What happened: all five were saved. "Still to pin" showed two rows that read "Ann" for the first
  kind and the last, and a row with no name for the second. So a coordinator can pin Ann's sketch, and
  its points, to Bo. U+200B alone and U+202E were refused, as they should be.

**4. An SVG is refused, though the browser can read it.**
- Input: Ann hands in `<svg xmlns="http://www.w3.org/2000/svg" width="400" height="300"><circle
  cx="200" cy="150" r="99"/></svg>`, as s.svg.
- Right answer: it waits for the coordinator. NOTES.md says that the page takes any picture that the
  browser can read.
- What happened: "That file can't be read as a picture. Try a PNG or a JPEG." Nothing was lost.

**5. Some pictures are redrawn 1601 pixels long.**
- Input: Ann hands in a PNG of 2120×1000.
- Right answer: it's 1600 pixels long, like every other. README.md gives that as one reason why a file
  doesn't name its artist.
- What happened: it was served as 1601×755, which marks whoever always draws at that size. The harm is
  small, since a picture's shape shows anyway.

### For the owner to decide
- **"Show who drew which" comes back on** after Back or a reload, if it was on when the screen was
  left. A coordinator who checks the names in private, goes to the standings, and presses Back on the
  projector shows the answer in mid-vote. Coming back by a link hides them.
- **A typed number can stay on the projector.** Cleo typed 5 beside Ann, whose sketch was then pinned
  from elsewhere. "You had typed: “5”" was still on her screen during the vote. It gives no name.
- **A picture that's chosen just as voting opens is dropped with no message,** if the artist's file
  chooser was open at the time. Their page only says "Nothing handed in".
- **A scan replaces a pinned hand-in for good,** with no question, and its owner still sees "Pinned".
  A wrong name can't be mended after the reveal either. NOTES.md has both, and they make bug 1 worse.
- **Look-alike letters** (README.md): Bo became "Аnn" with a Cyrillic А, and the desk showed two Anns.
- **Clocks that disagree** (README.md): after a hand-in from a clock ten minutes fast, a later one from
  a caller that hadn't seen it was answered with success and dropped.
- **Files from a script** (README.md): voters get a PNG as "sketch.png" among the page's JPEGs, which
  marks whoever sends that way. The four bytes FF D8 FF D9 were taken as a JPEG, and could be pinned.
- **Coordinators are trusted** (README.md): one who knows the answer can invite a spare address as an
  artist, and vote with it.

## 2027-01-09, a second review, of 0e2ddae
The code is as it was at the last review, so that one's bugs are still open, and aren't repeated. I ran
the built server with Chromium and with scripts, mostly on accounts, mail, old screens and the season's
pages. Cy and Di are artists too.

These went right:
- Double clicks on Pin and Unpin, a question left open while the round moved on, a vote from an old
  wall, two people rewording at once, an upload under way as voting opened, and a photo taken sideways.
- Signing out and pressing Back, two people in one browser, nine tabs, and a coordinator who was demoted
  or disabled with the desk open. Two coordinators demoting each other at once always left one.
- Mail through a stand-in relay: good addresses among refused ones, and a deferred mail across a kill.
  Odd addresses, SITE_URL with and without its slash, ADMIN_EMAIL across restarts, and README.md's start.
- Each share and "Imitates best" matched a separate count, for 60 artists over 30 random rounds. 60
  rounds started at once got weeks in order. 30 votes at once and the reveal reached 30 open pages in 1 s.
- Data that was saved by 1c53cd7 came through unchanged, and the server refused a journal cut in half.

I couldn't try out/backup, since `stet deploy` needs a tool that wasn't installed. I tried no other browser.

### Bugs, worst first
**1. Back shows who drew which in the middle of the vote.**
- Input: Cleo pins Ann, Lea and Bo as 1 to 3, and clicks "Rounds". Voting is opened by Cora, or by Cleo
  on another device, and the card here changes to "Follow the vote". Within five minutes of leaving the
  desk, and having saved nothing in this tab since, she presses Back.
- Right answer: the unsigned wall. NOTES.md says that during the vote a coordinator's screen "hides the
  names until it's asked", and she hasn't touched "Show who drew which".
- What happened: the old desk came up, marked "Drawing", with "1 Ann", "2 Lea, Lead" and "3 Bo", and
  Lea's outlined in gold. It stayed until the server answered: 20 ms with no network delay, 0.3 s with
  0.3 s of delay, and about a second with 1 s. It stayed up when the tab was offline. With the server
  down it was still there after 45 s, with "This page couldn't be brought up to date".
- This isn't the last review's bug 2, where the wall had been taken down. Here the vote is open. The
  "Follow the vote" link is safe, and so is Back in the tab that opened the vote.

**2. One round's upload is shown on another round's page, and "Try again" there hands it in for the first.**
- Input: weeks 6 and 7 are both being drawn. Ann hands in first.png for week 6 while she's offline, and
  it fails. Back online, she goes by "Rounds" to week 7.
- Right answer: week 7's card doesn't list it, or says that it's week 6's.
- What happened: week 7's card had "first.png", "The server can't be reached" and "Try again", with
  nothing to say which round it was for. She pressed that, and the row went. Week 7 still had nothing
  handed in, and the picture was waiting in week 6. Nothing was lost.

**3. The desk says "Everyone's sketch is up." when it isn't.**
- Input: Lea, Ann and Bo are pinned, and Cy and Di aren't. With 1 s of network delay, Cleo follows
  "Pin the sketches" from the first screen.
- Right answer: "Still to pin" lists Cy and Di, or says nothing until it knows.
- What happened: for a second it listed nobody and said "Everyone's sketch is up.", while "Open voting"
  was on offer. The page that the server sends on a reload says so too. In bug 1's outage it stayed.

**4. "Week by week" is blank for a long season on a tablet.**
- Input: a season has 52 revealed rounds, an artist named Alexandra Fernandez and a character named
  Professor Wigglesworth. Open the standings 820 pixels wide.
- Right answer: a bar for each week, or no such column, as on a phone.
- What happened: the column was empty in every row, even for Di, who had scored in 18 weeks. Each bar was
  0 pixels wide, and 0.3 at a width of 1024. The totals were right.

### For the owner to decide
- **A mistyped address can't be mended once its invitee is in a round that has been revealed.** Eve's
  sketch had a point. Withdrawing her is refused, with "disable their account instead". After that,
  inviting "Eve" at the right address is still refused, since the name is taken. The point stays with an
  account that she can't get into, and freeing the name means mailing the wrong address a new link.
- **Inviting an address again renames its invitee, with no warning.** Cora invited "Fay" at Eve's
  address. Eve's revealed sketch and its point then read "Fay". NOTES.md mentions only the role.
- **A vote still counts after its voter is disabled,** as it would for a spare account that's found out.
  Cy's gave Ann a point. The coordinator saw "2 votes in" above a list with one "Voted". The only way to
  drop it is to take the wall down, which drops them all.
- **People says "Invited" for a link that's dead.** Eve was disabled and enabled before she accepted.
  Her link was refused, and asking for another mailed nothing, even an hour later.
- **A change of mind can be dropped on a slow connection.** With 1.5 s of delay, Di pressed No. 1, No. 2
  and No. 1, 0.7 s apart. Her vote was for No. 2 in all four tries. The page did end on "You picked
  No. 2", but didn't say that a press was ignored. With 1 s of delay or less, the last press counted.
- **A half-typed reason can stay on the projector.** Cleo was sending back Lea's hand-in when Cora opened
  the vote, and "You had typed: “Lea, No. 2 is better”" stayed beside the unsigned wall. The last review
  saw this with a number, but a reason can give a name.
- **What an early release saved keeps its old gaps.** On data from 1c53cd7, a scan that a script had
  sent still reached voters with its author in its metadata. An invitation from then still let its
  invitee in after its sender was disabled (rule 12 allows that).
