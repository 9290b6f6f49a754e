# Spot the Lead

Spot the Lead is a web app for a cartoon studio whose artists have to draw each character just as its
lead designer does. It makes a weekly contest of that. The artists and the lead all draw the same pose,
and a coordinator pins the sketches up unsigned. Each artist then picks the one that they think is the
lead's. A right pick scores a point for the voter, and a wrong one scores for the artist who fooled them.

The points add up to a season's standings, which also show the characters that each artist imitates
best. NOTES.md has the detailed rules.

## Playing your first week
The app is written in Stet, and needs Node 22.15 or later to run this way or to be tested. This command
starts an empty server, which saves what you do in the folder data/:

    ADMIN_EMAIL=cleo@example.com ADMIN_PASSWORD=a-long-password stet run

You can play all the parts yourself, in one browser. No mail is set up, so each invitation's link is
printed in the terminal.

1. **Sign in.** Open http://127.0.0.1:8080, and sign in with that address and password. You're now Cleo,
   the first coordinator, and the app calls you "Coordinator" until you rename yourself.
2. **Invite the studio.** Under "People", invite Lea at lea@example.com as a lead designer. Then invite
   Ann, Bo and Cy as artists, at ann@example.com, bo@example.com and cy@example.com.
3. **Set the pose.** Under "Rounds", press "Start a round". Enter Pip as the character and Waving as the
   pose, and press "Start the round". This opens the desk, where you record who drew which sketch.
4. **Pin the sketches.** Suppose that Ann, Lea and Bo have drawn on paper, and Cy hasn't drawn. Under
   "Still to pin", enter 1 beside Ann and press her "Pin". Pin Lea as 2 and Bo as 3 in the same way.
   Then press "Open voting".
5. **Vote.** Open Ann's link from the terminal, set a password, press "Sign in with it" and sign in as
   her. Press the round's "Spot the lead" button, and then "Pick No. 2". Do the same as Bo, who picks
   No. 1, and as Cy, who picks No. 3.
6. **Reveal.** Sign out, and sign in as Cleo again. Press "Follow the vote", "Reveal" and "Reveal now".
   Everyone can now see who drew each sketch, and who picked it.
7. **Open "Standings".** Ann spotted the lead and fooled Bo, and Bo fooled Cy, so it shows these figures:

   | Place | Artist | Imitates best | Spotted | Fooled | Points |
   |-|-|-|-|-|-|
   | 1 | Ann | Pip | 1 of 1 | 1 | 2 |
   | 2 | Bo | Pip | 0 of 1 | 1 | 1 |
   | 3 | Cy | – | 0 of 1 | 0 | 0 |

Sketches can be pictures as well as paper. A coordinator can drop a scan on its artist's name. People
can also hand in their own picture on the round's page, where it waits for a coordinator to pin it or
send it back. After the reveal, enlarging a sketch lays the lead's drawing over it. When a character comes
round again, "Last time" shows how the lead drew it before.

## What's proved
`stet prove` shows that the following hold for every input. The numbers are those of the rules in
NOTES.md. The proofs are about the server, and take Stet's store and sign-in on trust. In them, a sketch's
artist is whoever it's saved under.

**No change to what's saved can break these,** even a kind of change that's added later (src/rules.stet
and src/invariants.stet).
- Only an artist casts or changes a vote, only their own, and only while voting is open. A round's lead
  and its coordinators never vote in it, even if their role changes (3, 4).
- A vote is for a sketch on the wall that isn't the voter's. Taking the wall down discards the votes (2).
- A round's coordinators never have a sketch in it. Neither they nor its lead get a point from it (11).
- A round's lead can't join its coordinators. Nor can anyone who has a sketch, a vote or a waiting or
  left-out hand-in in it at the time.
- In a round, no two sketches have the same artist or the same number (7).
- Only a round's coordinators change its wall, and not during the vote. Only they open the vote, take the
  wall down, reveal the round or delete it. Voting opens only with the lead's sketch and two others (8, 9).
- A revealed round can't be deleted, and its sketches, votes, lead and season never change (10).
- A change that ends an invitation changes no round, sketch or vote (12).
- Only its owner or a coordinator of its round changes a hand-in, and nobody does during the vote. Nobody
  hands in for someone else, and no hand-in is kept once its round is revealed or deleted (16).
- A picture that's recorded as handed in is on the wall only under its owner's name (14).

**A round's page and its pictures keep these secrets** (src/access.stet, src/round_page.stet and
src/privacy.stet).
- Until voting opens, only the round's coordinators are sent its wall or its pictures, though a picture
  that was handed in also goes to its owner. After that, everyone gets every sketch once, under its true
  number.
- A picture that's off the wall is sent only to its owner and the round's coordinators, and nobody else's
  page mentions it (13).
- Before the reveal, the wall tells someone who doesn't run the round which sketch is theirs, and names no
  other. Its coordinators get all the names, as everyone does afterward (1).
- Before the reveal, a round's page has no results, and doesn't depend on which sketch anyone else has
  picked (6). It does say how many have voted, and tells the round's coordinators who.
- For someone who doesn't run the round, that page also doesn't depend on who drew the other sketches, on
  what anyone else has waiting or has had sent back, or on whether the other pictures were handed in or
  scanned (1, 13, 15).

**Votes are saved and counted as they were given** (src/voting.stet, src/scoring.stet, src/results.stet,
src/standings.stet and src/imitation.stet).
- The check of who may vote for which sketch passes every fair vote. A vote that's accepted is saved as it
  was given, and one from a screen that shows an earlier wall is refused.
- An accepted vote is saved with the time that it was pressed, and never replaces one whose time is
  later (20).
- A week's results and a season's standings count each saved vote once, and only from revealed rounds. A
  right vote gives one point to its voter, and a wrong one to the artist of the sketch with that number.
  Each person is listed once, and nobody with a point is left out (5, 6).
- The week-by-week points are counted in the same way. So are any points or places on the first screen or
  on an artist's page.
- The standings are in order of points, and equal points share a place.
- Given the shares of colleagues that an artist has fooled, "Imitates best" takes the highest, with any
  ties, and never a share of zero.

**A hand-in is pinned or left out only as a coordinator decided** (src/vetting.stet and src/voting.stet).
- Only a coordinator of the round pins one, and what goes up is the very picture that they asked for, under
  its owner's name. The owner keeps any number that they had, and nobody else's sketch changes (14).
- Voting doesn't open unless the coordinator has agreed to leave out each picture that's waiting.

**"Last time" shows the right picture** (src/last_time.stet and src/privacy.stet).
- It's the picture of the lead's own sketch in the latest earlier revealed round of the same character that
  has one, so nobody can vote for it. It comes with that round's true season, week, pose and lead (17).
- A round that hasn't been revealed has it whenever there's such a picture.
- It's the same for everyone, whatever has been pinned, handed in or picked in any round that's under way,
  and it changes nothing else on the round's page (1).

**Removing a coordinator ends their invitations** (src/people.stet and src/invitations.stet). Disabling
someone, or giving them any role but coordinator, marks as ended every invitation that's saved as theirs,
and changes no other. Enabling or promoting them changes none.

## What's checked as it runs
The store tests the rules for changes again each time, and saves nothing if one fails. It also checks the
first half of rule 12, which isn't proved. So nothing is saved that would leave an invitation standing
whose sender isn't an enabled coordinator, or that's done by someone whose invitation has ended.

The proofs about all the rows start from an empty server. Rows that an earlier release saved are tested
when this one first starts on them, and it doesn't start if they fail.

## What's only tested
`stet test --scripts` runs the tests. Most are scenes, which play the real page against the real server,
and include old screens, lost replies, races and restarts. They're all that checks the following.

- **The page.** Nothing is proved of what it sends or how it draws a reply. That includes sending every
  press of a ballot with its true time (20), and drawing "Last time" apart from the wall (17). The scripts
  in test/ use Chromium, and no other browser has been tried.
- **The covered desk.** A coordinator's screen doesn't start to show the names by itself, nor after Back,
  Forward or a reload (19). Their browser is still sent the names.
- **Pinning.** A fair pin is accepted, and saved with the artist and the number that were given. Drawn
  numbers and shuffles are random, and only a round's coordinators can tell when or how often its wall
  changes (15).
- **Pictures.** A picture goes to the person and the round that it was chosen for (18), the one that was
  chosen last stays, and it then loads. Its file doesn't say who made it or when, since the page redraws it
  as a JPEG and the server keeps only its pixels.
- **Hand-ins.** The tests cover who may hand in, that each is recorded as a hand-in and listed for the
  coordinators, and that "Pin all" pins all or none. src/hand_ins_model.tests compares generated runs of
  replacing, withdrawing, sending back and unpinning with a plain model.
- **The rest of the scoring.** A fair vote is accepted. src/season_model.tests compares who is listed with
  no points, a season's totals and each artist's shares with a plain count. Other scenes check which leaders
  and sketches a screen lists, and whose name is beside "Imitates best".
- **Accounts, names and seasons.** A visitor sees nothing, and each role is refused the routes that aren't
  for it. The tests cover which names are refused or count as the same, and that an invitation is saved with
  its sender and counted when it ends. src/invitations_model.tests compares which links work with a plain
  model.
- **Secrets on the other routes.** No other reply or refusal gives away who drew which, anyone's pick, a
  hand-in or its sending back. src/secrets.tests plays each scene twice with only the secret changed, and
  compares what outsiders are sent.

That last test has gaps. It doesn't compare timing, and leaves out a call that's meant to tell, such as a
reveal. Where handing in, withdrawing, adding a scan or ending the season can only be refused as invalid, it
compares one refusal for each outsider who is signed in, and tries no other arguments. A run warns of those
four routes.

## Known limits
**People**
- Coordinators are trusted. They can demote or disable each other, and one who knows an answer can invite a
  spare address and vote with it at once. Accounts that they've already let in outlast their removal.
- A vote still counts after its voter is disabled or given another role. Only taking the wall down drops it,
  along with all the others.
- Two names can look alike, as with a Latin and a Cyrillic A, or a character that a font draws as nothing.
  Tell them apart by their addresses under People, and have one renamed before pinning.
- A mistyped address can't be mended once its invitee is in a revealed round. Their name and points stay
  with that account.
- Inviting an address again under another name renames its invitee, with no warning.
- If an invitee is disabled and enabled again, People says "Invited", but no link works until they're
  invited again.

**Pictures**
- An SVG is refused, even though the browser can read it.
- A redrawn picture is meant to be 1600 pixels long, but some sizes come out at 1601. That can mark an artist
  who always draws at one size, and so can the way that their browser writes a JPEG.
- A file from a script keeps its format and size, which can mark whoever sends it. The server doesn't check
  that it has any pixels.
- A scan replaces a pinned hand-in for good, without asking, and its owner still sees "Pinned".
- A failed upload is listed on other rounds' pages too, and "Try again" there sends it to its own round.

**Screens**
- A stale link to a round opens its desk. So "Follow the vote" shows who drew which if the wall has just been
  taken down.
- A number or a reason that a coordinator was typing can stay on the screen during the vote, after "You had
  typed". A reason may give a name away.
- The desk says "Everyone's sketch is up." if the lead's is up and the list of people hasn't loaded yet.
- "Week by week" can be blank for a long season on a tablet.

**What's saved**
- A wrong name on a sketch can't be mended after the reveal.
- If two devices' clocks disagree, and neither was showing the other's picture or vote, the faster clock can
  win. A picture that loses is dropped with no message.
- Data from an early release keeps its gaps. A script's scan may still have its author in its metadata, and
  an invitation has no recorded sender until it's sent again, so it outlasts that sender's removal.

## The code
src/ is the server. Start at contest.stet, state.stet, rules.stet and access.stet, and see terms.stet for
the words that the claims use. site/ is the page, with a file for each screen, and share/ has what both
need. The .tests files are the tests, and src/studio.tests has their cast. src/first_week.tests plays the
example above. While you work, `stet run --watch` serves the page at http://127.0.0.1:8081 and follows your
edits.

The page uses Stet's look, data_table, zoomable, uploads, combobox, dialog, menus, toasts and tooltips.
It leaves extra/sortable, since a sketch's number has to match the paper or be random, and not follow
an order that someone chose.

## Putting it online
Stet's pages are experimental.

For a hosting service, run `stet release --verify --target x86_64-linux-gnu` and then `stet deploy docker`, which adds a Dockerfile and out/backup. Ship everything in out/, and give it these settings. `stet doc DEPLOY BACKUPS` has the rest.
- HOST=0.0.0.0 serves other machines, and PORT is 8080 by default. HOSTS lists the names that people call it by, separated by commas, such as notes.example.com or a router's nas.lan or nas.fritz.box. The server refuses any other, apart from an address or a local name such as localhost.
- STET_BEHIND_PROXY=https says that a proxy in front of it handles TLS. With no proxy, as on a local network, set it to `none`. Passwords and cookies then travel unencrypted.
- DATA is the folder that it saves in, which has to be on a disk that lasts. After the first start, set DATA_THERE=1, so that it won't start empty if that disk is missing. Back it up with `out/backup --from FOLDER --to NEW_FOLDER`, and never with cp.
- ADMIN_EMAIL and ADMIN_PASSWORD add a coordinator. Use an address that's yours, since its mail can reset the password. If no coordinator can sign in, a new address adds another.
- SMTP is the mail relay's HOST:PORT, and SMTP_LOGIN is user:password@HOST if it needs a login. MAIL_FROM is the sender's address, and SITE_URL is where a mail's links lead.
