# Notes

## Rules that always hold
Who may see and do what:

| | Artist | Lead designer | Coordinator |
|-|-|-|-|
| See each week's pose, past results and the standings | yes | yes | yes |
| See the sketches, unsigned, once voting opens | yes | yes | yes |
| See who drew which, before the reveal | only their own | only their own | in a round that they run |
| See who picked which, before the reveal | only their own | no | no, only who has voted |
| Hand in a sketch | their own | their own, in a round that they lead | no, unless they're its lead |
| See a hand-in that's off the wall | only their own | only their own | their own, or in a round that they run |
| Vote | yes | never | never |
| Run rounds, start a season, invite people and give roles | no | no | yes |

Someone who isn't signed in sees nothing.

1. Until the reveal, an artist is told the number of their own sketch and of no other.
2. Nobody can pick their own sketch.
3. Coordinators and lead designers never vote. Whoever has run a round, or is its lead, can't vote in
   it even if they're made an artist afterward.
4. An artist has one vote in a round. Only they can cast or change it, and only while voting is open.
5. Each vote awards exactly one point: to the voter if it's right, and otherwise to the artist whose
   sketch was mistaken for the lead's.
6. Nobody's pick is shown, and no points are counted, before the reveal.
7. In a round, no two sketches have the same number or the same artist.
8. Only a coordinator who runs a round can pin its sketches, and not while people are voting on them.
9. Voting opens only with the lead's sketch and at least two others, so that everyone has a real choice.
10. A reveal is final. The round's sketches, votes and points never change, and it can't be deleted.
11. A round's coordinators never have a sketch in it. Neither they nor its lead get a point from it.
12. Nobody gets in on an invitation whose recorded sender has been disabled or demoted since sending it.
    Ending an invitation never changes a wall, a vote or a point.
13. While a hand-in is off the wall, nobody but its owner and the round's coordinators can see it, or
    tell that it exists.
14. A hand-in reaches the wall only under its owner's name, and only as the very picture that a
    coordinator of the round chose to pin.
15. A voter can't tell from the app whether a colleague's picture was handed in or scanned by the
    coordinator, or when. So only a round's coordinators are told when or how often its wall changes.
16. People hand in only for themselves. Nobody hands in, replaces or withdraws once voting has opened.
17. The reference under "Last time" is always a lead's own sketch of this round's character, from an
    earlier round that has been revealed, and its caption is true. It can't be picked, and it changes no
    wall, vote or point.
18. A picture is saved only for the person and the round that it was chosen for.
19. Before the reveal, Back, Forward and a reload never show who drew which.
20. While voting stays open, an artist's vote ends as the last sketch that they pressed, or they're told
    that it wasn't saved.

## Other rules
### People
- People join by invitation only, since the artwork is unreleased and a spare account is a spare vote.
  An invitee can be pinned before accepting, and can be withdrawn unless a round needs them.
- An invitation belongs to whoever sent it last. If they're disabled or given another role before it's
  accepted, it ends: whoever did that is told how many ended, if any did, People marks it "Invitation
  ended", and no link for it works, even from a password reset. Only inviting the address again lets its
  invitee in, as the same person, with the role that's chosen then. If they've been disabled too, they
  have to be enabled first.
- Names that differ only in case, extra spaces or invisible characters are the same, so they make one
  character, and no two people may have them. People rename themselves. A new name, for a person or a
  character, is refused if it shows as nothing, or holds a line break, U+FFFC, U+2800 or an invisible
  character that sets the direction of text. One that's already saved for that person, or for any
  character, isn't new.

### Rounds and seasons
- A round goes from drawing, to voting, to revealed, each time when its coordinator says so. There are
  no deadlines. Several rounds can be under way, so next week's pose can be set early.
- A round's lead is chosen when it's started, and doesn't change.
- A round can be deleted only while it's being drawn. Its character and pose can be reworded at any time,
  even in an ended season.
- Another coordinator can join in running a round, unless they're its lead, or have a sketch, a vote
  or a hand-in in it now, even one that was left out. They can once that sketch is unpinned, that vote
  is discarded with the wall, or that hand-in is withdrawn or sent back.
- If none of an unrevealed round's coordinators is both enabled and still a coordinator, its page tells
  every coordinator that nobody is running it. One who can't join is told to bring in a coordinator who
  hasn't drawn or voted in it, or to restore its old one. Artists and designers aren't told.
- The standings list everyone who drew or voted in a revealed round of the season, apart from its lead.
  Someone who has left keeps their points.
- A new season can start once this one has a revealed round and none under way. Old seasons stay readable.

### The wall and the vote
- A round's lead can be pinned in it, and so can any artist who isn't disabled and has never run it. A
  sketch that's already up can be given a scan, whatever has become of its artist.
- Sketches are numbered from 1 to 99. If the coordinator gives no number, it's drawn from all that are
  free, so that it can't show who was first. A shuffle numbers the wall afresh from 1.
- A coordinator's screen may be in sight of the voters, so until the reveal it shows who drew which only
  when it's asked. Starting a round, following a link to it or entering an address that's new to the tab
  opens the desk at once. However else the screen comes to the desk, it's covered: by Back, Forward, a
  reload, the wall coming down or joining the round. During the vote, "Show who drew which" is off each
  time that they come to the screen. A refused pin never says who has which number, since its message may
  come once the desk is covered.
- Every artist may vote, even one who hasn't drawn or who joins in mid-vote.
- Every press of a ballot's button is sent, in order, and the last is dimmed until it's saved. One that
  arrives after a later one from another screen is refused, and its screen says so. That goes by the
  devices' clocks, except that a press always follows the vote that its screen was showing. A script's
  counts as the latest when it arrives.
- To mend a mistake during the vote, the coordinator takes the wall down.

### Pictures
- The page takes a PNG, a JPEG or any other picture made of pixels that the browser can read. A script has
  to send a PNG or a JPEG, the right way up, since its metadata is dropped.
- If an artist is unpinned while the file chooser for their sketch is open, the scan pins them again, under
  a random number. If a picture can no longer be saved, whoever chose it is told that it wasn't, and why.
- Of the pictures for one sketch, or of one person's hand-ins, the one that was chosen last stays, whichever
  arrives last. That goes by the devices' clocks, except that a picture always replaces the one that its
  screen was showing. A script's counts as chosen when it arrives, and pinning a hand-in counts as choosing
  it then. One that's refused replaces nothing. An earlier one that arrives late is dropped with no
  message, even if the later hand-in has since been pinned, withdrawn or sent back. But a pin that loses to
  a later scan is refused, and the hand-in still waits.

### Hand-ins
- While a round is being drawn, anyone who could be pinned in it can hand in one picture, even if they're
  already pinned. They can replace it while they could still be pinned, and withdraw it whatever their
  role has become.
- The round's page and its card say "Waiting" or "Sent back", and "Pinned" if they're on the wall,
  whoever supplied the sketch. With none of those, they say "Nothing handed in". Before voting opens,
  people see no number, and only the pictures that they handed in themselves, waiting or pinned.
- "Still to pin" marks each name there whose hand-in is waiting. Until voting opens, the round's card
  tells its coordinators how many are waiting, if any are. That counts all that are on the desk, even a
  replacement, or one whose owner can no longer be pinned.
- A hand-in is pinned under a typed or random number, and "Pin all" uses random ones. For someone already
  on the wall, that replaces the picture and keeps the number.
- Pinning or sending back is refused if the hand-in has been replaced or withdrawn since the screen
  showed it. "Pin all" covers just those shown.
- A hand-in whose owner can no longer be pinned is marked, and is refused even if their sketch is up. "Pin
  all" leaves it out, even from a screen that didn't show the mark yet.
- Sending one back takes a reason of 1 to 200 characters, and discards it. Its owner sees the reason
  until they hand in again or voting opens, even if an earlier picture of theirs is unpinned and waits.
- Unpinning a handed-in picture makes it wait again, unless a newer one is waiting. One that's replaced
  on the wall is gone. Paper numbers and a coordinator's scans leave a waiting hand-in waiting.
- Opening the vote with hand-ins waiting names their owners, and needs confirming. If another has
  arrived since, even in place of one that was named, it asks again.
- The owner of one that was left out sees "Not pinned", beside "Pinned" if an earlier sketch of theirs
  is up, and votes as usual. Taking the wall down makes it wait again. It doesn't count as drawing.

### Last time
- The reference may be from any season, and by any lead. Earlier and latest go by when rounds were
  started, and not by when they were revealed. With no reference, there's no panel.
- The caption is as that round is worded now, and links to it.
- The panel has no number. On a phone it's below handing in or the ballot.
