# Spot the Lead

A cartoon studio's weekly contest in drawing on model. The artists and their lead designer all draw
one pose, a coordinator pins the sketches up unsigned, and each artist picks the one that they think
is the lead's. A right pick scores for the voter, and a wrong one for the artist who fooled them.

Sketches can be scans, or just numbers for paper on a real wall. After the reveal, a light table lays
the lead's drawing over anyone else's. Each season has standings, and shows which characters each
artist imitates best. NOTES.md has the rules.

## Starting it
It's written in Stet, and needs Node 22.15 or later to run this way or to be tested.

    ADMIN_EMAIL=you@example.com ADMIN_PASSWORD=a-long-password stet run --watch
    stet prove && stet test --scripts

Open http://127.0.0.1:8081 and sign in, as the first coordinator. Under People, invite the lead
designer and at least two artists. With no mail settings, their links are printed in the terminal.
Then start a round.

Coordinators are trusted. They see the answers to the rounds that they run, can invite anyone, and
can demote or disable each other.

## What's proved
For every mutation, including any that's added later (src/rules.stet):
- Only an artist casts or changes a vote, only their own, and only while voting is open. A round's
  lead and its coordinators never vote in it, even if their role changes.
- A vote is for a sketch on the wall that isn't the voter's. Taking the wall down discards the votes.
- A round's lead can't join its coordinators, and nor can anyone who has a sketch or a vote in it at
  the time. A sketch that was unpinned, or a vote that was discarded, doesn't count.
- Only a round's coordinators change its wall, and not during the vote. Voting opens only with the
  lead's sketch and two others.
- Once a round is revealed, its sketches, its votes, its lead and its season never change.

For the functions that decide:
- Each vote awards exactly one point, to the voter if it's right and otherwise to the picked sketch's
  artist (`tally`). Gathering a season's votes for it, and ranking people, are only tested.
- An artist is allowed any vote that those rules allow (`check_vote`). That it's then saved is only tested.
- Before the reveal, the wall that someone is given has no name on it but their own, unless they run
  the round (`wall`), and the round has no results (`outcome`).
- An artist's best characters are just those with the highest share of colleagues fooled, if that's
  above zero (`best`). Counting those shares is only tested.

## What's only tested
- That no reply gives away the lead's sketch or anyone's pick in some other way. Those two tables are
  private to src/state.stet and its parts, and src/access.tests plays a scene twice with only the
  secret changed, and compares what outsiders are sent. Timing isn't compared.
- Everything on the page, the accounts, the pictures and the seasons. The scenes include old screens,
  lost replies, races and restarts.
- The page redraws each picture before sending it, which drops its metadata. The server only replaces
  the file's name, so a coordinator who uploads by script has to strip the rest.

## The code
src/ is the server: start at contest.stet, state.stet, rules.stet and access.stet. site/ is the page,
with a file for each screen. The .tests files are the tests, and src/studio.tests has their cast.

The page uses Stet's look, data_table, zoomable, uploads, combobox, dialog, menus, toasts and tooltips.
It leaves extra/sortable, since a sketch's number has to match the paper or be random, and not follow
an order that someone chose.

## Putting it online
Stet's pages are experimental.

For a hosting service, run `stet release --verify --target x86_64-linux-gnu` and then `stet deploy docker`, which adds a Dockerfile and out/backup. Ship everything in out/, and give it these settings. `stet doc DEPLOY BACKUPS` has the rest.
- HOST=0.0.0.0 serves other machines, and PORT is 8080 by default. HOSTS lists the names that people call it by, separated by commas, such as notes.example.com or a router's nas.lan or nas.fritz.box. The server refuses any other, apart from an address or a local name such as localhost.
- STET_BEHIND_PROXY=https says that a proxy in front of it handles TLS. With no proxy, as on a local network, set it to `none`. Passwords and cookies then travel unencrypted.
- DATA is the folder that it saves in, which has to be on a disk that lasts. After the first start, set DATA_THERE=1, so that it won't start empty if that disk is missing. Back it up with `out/backup --from FOLDER --to NEW_FOLDER`, and never with cp.
- ADMIN_EMAIL and ADMIN_PASSWORD add a coordinator. Use an address that's yours, since its mail can reset the password. If no coordinator can sign in, a new address adds another.
- SMTP is the mail relay's HOST:PORT, and SMTP_LOGIN is user:password@HOST if it needs a login. MAIL_FROM is the sender's address, and SITE_URL is where a mail's links lead.
