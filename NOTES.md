# Notes

## Rules that always hold
Who may see and do what:

| | Artist | Lead designer | Coordinator |
|-|-|-|-|
| See each week's pose, past results and the standings | yes | yes | yes |
| See the sketches, unsigned, once voting opens | yes | yes | yes |
| See who drew which, before the reveal | only their own | only their own | in a round that they run |
| See who picked which, before the reveal | only their own | no | no, only who has voted |
| Hand in a sketch | their own | their own, in a round that they lead | no, unless they're its lead |
| See a hand-in that's off the wall | only their own | only their own | their own, or in a round that they run |
| Vote | yes | never | never |
| Run rounds, start a season, invite people and give roles | no | no | yes |

Someone who isn't signed in sees nothing.

1. Until the reveal, an artist is told the number of their own sketch and of no other.
2. Nobody can pick their own sketch.
3. Coordinators and lead designers never vote. Whoever has run a round, or is its lead, can't vote in
   it even if they're made an artist afterward.
4. An artist has one vote in a round. Only they can cast or change it, and only while voting is open.
5. Each vote awards exactly one point: to the voter if it's right, and otherwise to the artist whose
   sketch was mistaken for the lead's.
6. Nobody's pick is shown, and no points are counted, before the reveal.
7. In a round, no two sketches have the same number or the same artist.
8. Only a coordinator who runs a round can pin its sketches, and not while people are voting on them.
9. Voting opens only with the lead's sketch and at least two others, so that everyone has a real choice.
10. A reveal is final. The round's sketches, votes and points never change, and it can't be deleted.
11. A round's coordinators never have a sketch in it. Neither they nor its lead get a point from it.
12. Nobody gets in on an invitation whose sender has been disabled or demoted since sending it. One that
    was saved before senders were recorded has none, until it's sent again.
13. Ending an invitation never changes a wall, a vote or a point.
14. While a hand-in is off the wall, nobody but its owner and the round's coordinators can see it, or
    tell that it exists.
15. A hand-in reaches the wall only under its owner's name, and only as the very picture that a
    coordinator of the round chose to pin.
16. A voter can't tell from the app whether a colleague's picture was handed in or scanned by the
    coordinator, or when. So only a round's coordinators are told when or how often its wall changes.
17. People hand in only for themselves. Nobody hands in, replaces or withdraws once voting has opened.
18. The reference under "Last time" is always a lead's own sketch of this round's character, from an
    earlier round that has been revealed, and its caption is true.
19. The reference can't be picked, and it changes no wall, vote or point.
20. A picture is saved only for the person and the round that it was chosen for.
21. Before the reveal, Back, Forward and a reload never show who drew which.
22. While voting stays open, an artist's vote ends as the last sketch that they pressed, or they're told
    that it wasn't saved.

## Other rules
- People join by invitation only, since the artwork is unreleased and a spare account is a spare vote.
- An invitation belongs to whoever sent it last. When they're disabled or given another role, it ends
  unless it has been accepted, and whoever did that is told how many ended, if any did.
- People marks an ended invitation "Invitation ended". No link for it works, even from a password reset.
  As with any invitee, the person can still be pinned, and can be withdrawn unless a round needs them.
- Only inviting their address again lets them in, as the same person, with the role that's chosen then.
  If they've been disabled too, they have to be enabled first.
- Every artist may vote, whether or not they drew.
- A newcomer may vote at once, even in mid-vote. Coordinators are trusted.
- A vote cast as an artist counts, whatever role its voter has later.
- Every press of a ballot's button is sent, in order, and the last is dimmed until it's saved. One that
  arrives after a later one from another screen is refused, and its screen says so. That goes by the
  devices' clocks, except that a press always follows the vote that its screen was showing. A script's
  counts as the latest when it arrives.
- A round goes from drawing, to voting, to revealed, each time when its coordinator says so. There are
  no deadlines. Several rounds can be under way, so next week's pose can be set early.
- A round's lead is chosen when it's started, and doesn't change.
- Another coordinator can join in running a round, unless they're its lead, or have a sketch, a vote
  or a hand-in in it now, even one that was left out. They can once that sketch is unpinned, that vote
  is discarded with the wall, or that hand-in is withdrawn or sent back.
- If none of an unrevealed round's coordinators is both enabled and still a coordinator, its page tells
  every coordinator that nobody is running it. One who can't join is told to bring in a coordinator who
  hasn't drawn or voted in it, or to restore its old one. Artists and designers aren't told.
- Sketches are numbered from 1 to 99. If the coordinator gives no number, it's drawn from all that are
  free, so that it can't show who was first. A shuffle numbers the wall afresh from 1.
- A picture is optional, for studios that pin paper to a real wall. The page takes any that the browser
  can read. A script has to send a PNG or a JPEG, the right way up, since its metadata is dropped.
- A scan or a hand-in is for the person whose button opened the file chooser, whatever happens to the wall
  while that's open. If they've been unpinned meanwhile, a scan pins them again, under a random number. If
  the picture can no longer be saved, whoever chose it is told that it wasn't, and why.
- Of the pictures for one sketch, the one that was chosen last stays, whichever arrives last. That goes
  by the devices' clocks, except that a picture always replaces the one that its screen was showing. A
  script's counts as chosen when it arrives. One that's refused replaces nothing. One that arrives after
  a later one counts as replaced by it, with no message.
- To mend a mistake during the vote, the coordinator takes the wall down. That discards every vote.
- A reveal is final, even with a wrong name on a sketch.
- A coordinator's screen may be in sight of the voters. So during the vote it hides the names until
  it's asked, and if the wall is taken down or they join a round, it stays covered until it's asked.
- After Back, Forward or a reload, the desk is covered and "Show who drew which" is off, whatever that
  screen showed before. An artist still sees which sketch is their own.
- Starting a round or following a link to it opens the desk at once. So does entering its address, unless
  that tab has been there before, which counts as a reload.
- A refused pin never says who has which number, since its message may come once the desk is covered.
- A round can be deleted only while it's being drawn. Its character and pose can be reworded at any time.
- Rewording a character also applies in an ended season.
- Names that differ only in case, in extra spaces or in invisible characters count as the same. That
  makes two rounds of one character, and no two people may have the same name.
- People rename themselves. A new name, for a person or a character, is refused if it shows as nothing,
  or holds a line break, U+FFFC, U+2800 or an invisible character that sets the direction of text.
- A name that's already saved isn't new. Its invitee can be invited again under it, and its character
  can be given another pose or another round.
- Someone can be pinned before they've accepted their invitation, which then can't be withdrawn.
- The standings list everyone who drew or voted in a revealed round of the season, apart from its lead.
  People with equal points share a place. Someone who has left keeps their points.
- "Imitates best" goes by the share of colleagues fooled, and not by their number.
- A new season can start once this one has a revealed round and none under way. Old seasons stay readable.

### Hand-ins
- While a round is being drawn, its lead and any artist who could be pinned in it can hand in one
  picture, even if they're already pinned. It waits off the wall. They can replace it while they could
  still be pinned, and withdraw it whatever their role has become.
- The picture chosen last stays, as on the wall. So an earlier one that arrives late is dropped, even if
  the later one has been pinned, withdrawn or sent back by then.
- The round's page and its card say "Waiting" or "Sent back", and "Pinned" if they're on the wall,
  whoever supplied the sketch. With none of those, they say "Nothing handed in". Before voting opens,
  people see no number, and only the pictures that they handed in themselves, waiting or pinned.
- The round's coordinators pin a hand-in under a typed or random number, or "Pin all" under random ones.
  For someone already on the wall, that replaces the picture and keeps the number.
- "Still to pin" marks each name there whose hand-in is waiting. Until voting opens, the round's card
  tells its coordinators how many are waiting, if any are. That counts all that are on the desk, even a
  replacement, or one whose owner can no longer be pinned.
- Pinning counts as choosing that picture then. If a scan that was chosen later gets there first, the
  pin is refused and the hand-in still waits.
- Sending one back takes a reason of 1 to 200 characters, and discards it. Its owner sees the reason
  until they hand in again or voting opens, even if an earlier picture of theirs is unpinned and waits.
- Pinning or sending back is refused if the hand-in has been replaced or withdrawn since the screen
  showed it. "Pin all" covers just those shown, and pins all or none.
- A hand-in whose owner can no longer be pinned is marked. "Pin all" leaves it out, even from a screen
  that didn't show the mark yet.
- Unpinning a handed-in picture makes it wait again, unless a newer one is waiting. One that's replaced
  on the wall is gone. Paper numbers and a coordinator's scans leave a waiting hand-in waiting.
- Opening the vote with hand-ins waiting names their owners, and needs confirming. If another has
  arrived since, even in place of one that was named, it asks again.
- The owner of one that was left out sees "Not pinned", beside "Pinned" if an earlier sketch of theirs
  is up, and votes as usual. Taking the wall down makes it wait again, and revealing or deleting the
  round discards it. It doesn't count as drawing.

### Last time
- Until a round is revealed, its page shows everyone the lead's picture from the latest earlier revealed
  round of the same character, in any season and whoever led it. With none, there's no panel.
- A round that hasn't been revealed is never shown, even to its own lead and coordinators.
- Earlier and latest go by when rounds were started, and not by when they were revealed.
- A round whose lead's sketch has no picture is passed over.
- The caption has that round's season, week, pose and lead, as they're worded now, and links to it.
- The panel is apart from the wall and has no number. On a phone it's below handing in or the ballot.
