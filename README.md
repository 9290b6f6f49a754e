# Spot the Lead

A cartoon studio's weekly contest in drawing on model. The artists and their lead designer all draw
one pose, a coordinator pins the sketches up unsigned, and each artist picks the one that they think
is the lead's. A right pick scores for the voter, and a wrong one for the artist who fooled them.

People hand in their own pictures, which a coordinator pins or sends back. Sketches can also be the
coordinator's scans, or just numbers for paper on a real wall. While a round is under way, "Last time"
shows how the lead last drew its character. After the reveal, a light table lays the lead's drawing
over anyone else's. Each season has standings, and shows which characters each artist imitates best.
NOTES.md has the rules.

## Starting it
It's written in Stet, and needs Node 22.15 or later to run this way or to be tested.

    ADMIN_EMAIL=you@example.com ADMIN_PASSWORD=a-long-password stet run --watch
    stet prove && stet test --scripts

Open http://127.0.0.1:8081 and sign in, as the first coordinator. Under People, invite the lead
designer and at least two artists. With no mail settings, their links are printed in the terminal.
Then start a round.

Coordinators are trusted. They see the answers to the rounds that they run, can invite anyone, and
can demote or disable each other. That ends the invitations that the other has sent, unless they've been
accepted, so look under People for any account of theirs that's already in.

People rename themselves, and no two may have the same name. A new name, for a person or a character,
can't be blank, or hold a line break, U+FFFC, U+2800 or an invisible character that sets the direction
of text. That doesn't catch every look-alike. Letters from different alphabets, such as the Latin and
the Cyrillic o, count as different, and a font may draw some other character as nothing. Names that were
saved earlier stay as they are. So if two on the desk look the same, tell them apart by their addresses
under People, and have one renamed before pinning.

## What's proved
The numbers are those of the rules in NOTES.md. The proofs share three limits:
- They take Stet's store and sign-in on trust.
- They're about the server. What the page sends it, and how the page draws its replies, are only tested.
- A sketch's artist is whoever it's saved under. That a scan or a paper sketch is saved under the
  person whom the coordinator chose is only tested.

For every change to what's saved, including any kind that's added later
(src/rules.stet and src/invariants.stet):
- Only an artist casts or changes a vote, only their own, and only while voting is open. A round's
  lead and its coordinators never vote in it, even if their role changes (3, 4).
- A vote is for a sketch on the wall that isn't the voter's. Taking the wall down discards the votes (2).
- A round's coordinators never have a sketch in it. Neither they nor its lead get a point from it (11).
- A round's lead can't join its coordinators, and nor can anyone who has a sketch, a vote or a waiting
  or left-out hand-in in it at the time. One that has been removed doesn't count.
- No artist has two sketches in a round. No two can have one number, since that's a sketch's key (7).
- Only a round's coordinators change its wall, and not during the vote. Only they open it, take it
  down, reveal it or delete it. Voting opens only with the lead's sketch and two others (8, 9).
- Once a round is revealed, it can't be deleted, and its sketches, its votes, its lead and its season
  never change (10).
- A change that ends an invitation changes no round, sketch or vote, and so no point (13).
- Only its owner or a coordinator of its round changes a hand-in, and nobody does during the vote.
  Nobody hands in for someone else, and none is kept once its round is revealed or deleted (17).
- A handed-in picture is on the wall only under its owner's name (15). That every hand-in is recorded
  as one is only tested.

For pinning hand-ins (src/vetting.stet and src/voting.stet):
- Only a coordinator of the round pins one, and what goes up is the very picture that they asked for,
  under its owner's name. The owner keeps any number that they had, and nobody else's sketch changes
  (15). That "Pin all" pins all or none is only tested.
- Voting doesn't open unless the coordinator has agreed to leave out each picture that's waiting.

For invitations (src/people.stet and src/invitations.stet):
- Disabling someone, or giving them any role but coordinator, marks as ended every invitation that's
  saved as theirs, and changes no other. Enabling or promoting them changes none. Saving the right
  sender, and counting those that ended, are only tested.

For what people are shown (src/access.stet, src/round_page.stet and src/privacy.stet):
- Until voting opens, the wall is empty and its pictures are refused, except to the round's
  coordinators, and a handed-in one to its owner. After that, everyone gets every sketch once, under its
  true number. That its picture then loads is only tested.
- A picture that's off the wall is sent only to its owner and the round's coordinators, and nobody else's
  page mentions it (14). That the coordinators' page lists every one, under its owner's name, is only
  tested.
- Before the reveal, the wall tells someone who doesn't run the round which sketch is theirs, if they
  have one, and names no other. Its coordinators get all the names, as everyone does afterward (1).
- Before the reveal, a round's page has no results, and doesn't depend on which sketch anyone else has
  picked (6). It does say how many have voted, and tells the round's coordinators who.
- For someone who doesn't run the round, that page also doesn't depend on who drew the other sketches,
  on what anyone else has waiting or has had sent back, or on whether the other pictures were handed in
  or scanned (1, 14, 16). That they can't tell when or how often the wall changes, or when something is
  sent back, is only tested.

For "Last time" (src/last_time.stet and src/privacy.stet):
- The reference is the picture of the lead's own sketch in the latest earlier revealed round of the same
  character that has one. It comes with that round's true season, week, pose and lead (18). Which names
  count as the same character is only tested.
- A round has a reference whenever there's such a picture, unless it has been revealed itself.
- The reference is the same for everyone, whatever has been pinned, handed in or picked in any round
  that's under way (1). It changes nothing else on the round's page.
- It's from a round in which nobody can vote (19). That it's drawn apart from the wall, with no number,
  is only tested.

For votes and points (src/voting.stet, src/scoring.stet, src/results.stet, src/standings.stet and
src/imitation.stet):
- A week's results and a season's standings count each saved vote once, and only from revealed
  rounds. It gives one point to the voter if it's right, and otherwise to the artist of the sketch
  with that number. Each person is listed once, and nobody with a point is left out (5, 6).
- The week-by-week points are counted in the same way. So are any points or places that the first
  screen or an artist's page shows, but which leaders and sketches those list is only tested.
- The standings are in order of points, and equal points share a place.
- A vote that's accepted is saved as it was given, and one from a screen that shows an earlier wall is
  refused. The check of who may vote for which sketch passes every fair vote, but that such a vote is
  then accepted is only tested.
- An accepted vote is saved with the time that it was pressed, and never replaces one whose time is
  later (22). That the page sends every press, with its true time, is only tested.
- Of a list of shares of colleagues fooled, "Imitates best" takes the highest, with any ties, and never
  one of zero. Counting each artist's shares, and showing the result beside their name, are only tested.

## What's checked at run time
- The store tests the rules for mutations again at each change, and saves nothing if one fails. For
  rule 7, that's the unique index on each round's artists, in src/state.stet.
- Rule 12 is checked at each change, and isn't proved. Nothing is saved that would leave an invitation
  standing whose sender isn't an enabled coordinator, or that's done by someone whose invitation has
  ended, such as choosing a password.
- The proofs about all the rows start from an empty server. Rows that an earlier release saved are
  tested when this one first starts on them, by `State.invariants` and that index, and it doesn't
  start if they fail.

## What's only tested
- That no other route or refusal gives away who drew which, anyone's pick or a hand-in. Those
  tables are private to src/state.stet and its parts, and src/secrets.tests plays each scene twice with
  only the secret changed, and compares what outsiders are sent. It covers scans, hand-ins, drawn and
  shuffled numbers, and a wall that's being pinned, voted on or taken down, with the lead and another
  coordinator among the outsiders, and a later round of the same character. Timing isn't compared.
- Who may hand in, and what replacing, withdrawing, sending back and unpinning do to a hand-in and its
  reason. src/hand_ins_model.tests compares generated runs of those steps with a plain model.
- That drawn numbers and shuffles are random, whoever joins or leaves during the pinning, and that a
  picture doesn't say when it was uploaded.
- That a coordinator's screen that's left open, as on a projector, doesn't start to show the names by
  itself before the reveal, nor after Back, Forward or a reload (21). src/covering.tests draws runs of
  those, and test/coming_back.mjs watches each frame in Chromium. This is about what's on the screen: a
  coordinator's browser is still sent the names.
- That a picture goes to the person and the round that it was chosen for, or else its chooser is told
  (20). test/open_chooser.mjs changes the round under each kind of open file chooser, in Chromium only.
- That a vote ends as the last sketch pressed, on a bad network and across two screens (22). If two
  devices' clocks disagree, and neither screen was showing the other's vote, the faster clock can win.
- Which new names are refused, and that those already saved keep working.
- That a fair pin is accepted and saved with the artist and number that were given, who is listed with
  no points, and a season's totals. src/season_model.tests compares generated seasons with a plain count.
- Which links work after invitations, removals, resets, late mail and restarts.
  src/invitations_model.tests compares generated runs of those with a plain model.
- That the picture chosen last stays. A scene can't slow the redrawing, so test/slow_redraw.mjs does
  that in Chromium. If two devices' clocks disagree, and neither screen was showing the other's picture,
  the one with the faster clock can win.
- Everything on the page, the accounts, the pictures and the seasons, and that a visitor sees nothing.
  The scenes include old screens, lost replies, races and restarts.
- That a picture's file doesn't name its artist. The page redraws each as a JPEG 1600 pixels long,
  and the server keeps only a file's pixels, however it's sent. A script's files keep their format and
  their size, so it should send them all alike. Browsers write JPEGs a little differently, which isn't
  hidden from someone who takes the files apart, since the server doesn't redraw them.

## The code
src/ is the server: start at contest.stet, state.stet, rules.stet and access.stet. terms.stet has the
words that the claims use. site/ is the page, with a file for each screen. The .tests files are the
tests, and src/studio.tests has their cast. The scripts in test/ drive the built server in Chromium.

The page uses Stet's look, data_table, zoomable, uploads, combobox, dialog, menus, toasts and tooltips.
It leaves extra/sortable, since a sketch's number has to match the paper or be random, and not follow
an order that someone chose.

## Putting it online
Stet's pages are experimental.

For a hosting service, run `stet release --verify --target x86_64-linux-gnu` and then `stet deploy docker`, which adds a Dockerfile and out/backup. Ship everything in out/, and give it these settings. `stet doc DEPLOY BACKUPS` has the rest.
- HOST=0.0.0.0 serves other machines, and PORT is 8080 by default. HOSTS lists the names that people call it by, separated by commas, such as notes.example.com or a router's nas.lan or nas.fritz.box. The server refuses any other, apart from an address or a local name such as localhost.
- STET_BEHIND_PROXY=https says that a proxy in front of it handles TLS. With no proxy, as on a local network, set it to `none`. Passwords and cookies then travel unencrypted.
- DATA is the folder that it saves in, which has to be on a disk that lasts. After the first start, set DATA_THERE=1, so that it won't start empty if that disk is missing. Back it up with `out/backup --from FOLDER --to NEW_FOLDER`, and never with cp.
- ADMIN_EMAIL and ADMIN_PASSWORD add a coordinator. Use an address that's yours, since its mail can reset the password. If no coordinator can sign in, a new address adds another.
- SMTP is the mail relay's HOST:PORT, and SMTP_LOGIN is user:password@HOST if it needs a login. MAIL_FROM is the sender's address, and SITE_URL is where a mail's links lead.
