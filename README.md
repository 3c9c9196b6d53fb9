# The Biggest Plate Sinks

A cutting game on a lava lake, for two to six players. Each hides three crystals on the crust. In turn they crack one plate in two, and when everyone has cut, the biggest plate sinks. The last player with a crystal afloat wins.

A host opens a lake and sends its link to friends, or fills seats with computer players. There's a turn clock, from 30 seconds to a day, along with table talk, replays, rematches and a record against each rival. [NOTES.md](NOTES.md) has the rules in full, and what was decided where [the brief](SPEC.md) is silent.

    stet run --watch                  # serves it at http://127.0.0.1:8081, and prints the codes that it would mail
    stet prove --thorough             # proves the claims
    stet test --thorough --scripts    # runs the tests, which need Node 22.15 or later, and Chromium
    stet accept                       # records the saved types, after they change

Anyone can make an account, with a code that's mailed to them. The built server starts with no settings, but nobody can join until it can send mail, or SMTP=log has it print mail instead. Admins give roles, and can demote or disable each other. Staff can invite members and disable them.

## What's proved, and what's tested

**Proved of the rules of play,** in share/:
- A cut makes two plates of one, and no crust is made or lost. It's a foul unless it's that player's turn and the plate is afloat.
- Nothing sinks while someone still has a cut to make. Then exactly one plate sinks for each round. It's the biggest, and a tie goes by reading order.
- A sinking exposes every crystal on that plate and no other, and a player stays in exactly as long as they have one afloat.

Telling which squares a plate covers, fetching the right crystals for those rules, choosing who cuts first, and naming the winner or a draw are only tested. Random games are compared with a plain model.

**Proved of every change that the server makes,** in `State.rules`:
- Only the host starts a game, closes a lake or removes another player.
- People take seats, hide crystals and talk only for themselves. A host also seats the computer's players.
- Once a game has started, its lake, its players and their crystals are fixed.
- A game moves on only by the player whose turn it is, or by the clock once that turn's deadline has passed. Nobody resets that clock, and no player marks another as away.

**Checked on every change, but not proved:** no cut is taken back, and a saved game is just what its cuts lead to when they're played again from the start.

**Secrecy.** It's proved that the query for a lake answers the same wherever other players' hidden crystals are, and the compiler lets only four functions, listed in src/main.stet, look at them. That no other call gives them away, before or after a game, is tested. So is that a computer player goes only by its own.

**Only tested:** everything on the page, how long each deadline is, the cuts that the clock and the computer choose, rematches, records, and that fair calls are accepted. The tests include races, stale screens, lost replies, crashes and the largest game.

## Finding your way
- share/ has the rules of play, which both sides use. Start with game.stet.
- src/ is the server. state.stet and rules.stet have what's saved and how it may change, access.stet says who may do what, and referee.stet plays each turn against the hidden crystals.
- site/src/ is the page, whose main screen is lake_screen.stet.

The page uses Stet's look, icons, dialog, toasts and data_table. It leaves out relative_time, since a turn's countdown needs seconds; tabs, so that table talk is never out of sight; and zoomable, since choosing a cut means comparing all the plates at once.

## Putting it online
Stet's pages are experimental. Finished games are kept for good, and nothing limits how many lakes a member opens, so on a public site read `stet doc OVERLOAD`, or close joining in share/joining.stet.

For a hosting service, run `stet release --verify --target x86_64-linux-gnu` and then `stet deploy docker`, which adds a Dockerfile and out/backup. Ship everything in out/, and give it these settings. `stet doc DEPLOY BACKUPS` has the rest.
- HOST=0.0.0.0 serves other machines, and PORT is 8080 by default. HOSTS lists the names that people call it by, separated by commas, such as notes.example.com or a router's nas.lan or nas.fritz.box. The server refuses any other, apart from an address or a local name such as localhost.
- STET_BEHIND_PROXY=https says that a proxy in front of it handles TLS. With no proxy, as on a local network, set it to `none`. Passwords and cookies then travel unencrypted.
- DATA is the folder that it saves in, which has to be on a disk that lasts. After the first start, set DATA_THERE=1, so that it won't start empty if that disk is missing. Back it up with `out/backup --from FOLDER --to NEW_FOLDER`, and never with cp.
- ADMIN_EMAIL and ADMIN_PASSWORD add an admin. Use an address that's yours, since its mail can reset the password. If no admin can sign in, a new address adds another.
- SMTP is the mail relay's HOST:PORT, and SMTP_LOGIN is user:password@HOST if it needs a login. MAIL_FROM is the sender's address, and SITE_URL is where a mail's links lead.
