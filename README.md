# The Biggest Plate Sinks

A cutting game on a lava lake, for two to six players. Each hides three crystals on the crust. In turn they crack one plate in two, and when everyone has cut, the biggest plate sinks. The last player with a crystal afloat wins.

**Quenching** lets a player act on a rival's cuts. The host gives everyone 0 to 3 quenches. Along with a cut, a player may spend one to turn a plate to glass, which can't be cut any smaller, but still sinks only when it's the biggest. It can be any plate afloat after that cut, from two squares up to a quarter of the lake. Once only glass and single squares are left, they sink one at a time until the game is decided. Lakes that were saved before this have no quenches.

A host opens a lake and sends its link to friends, or fills seats with computer players. There's a turn clock, from 30 seconds to a day, along with table talk, replays, rematches and a record against each rival. [NOTES.md](NOTES.md) has the rules in full, and what was decided where [the brief](SPEC.md) is silent.

**Until the game starts, the host can change the lake's name, its columns and rows, and the time for each cut,** with "Change the lake" on its page. The link, the seats and people's hidden crystals stay as they are. If the lake grows or the time gets shorter, everyone but the host has to say again that they're ready, by keeping their crystals there or moving them. Computer players stay ready, and hide afresh on a lake that grows. Once another player has hidden their crystals, the lake can grow but can't lose a column or a row, since the host could otherwise find them by trying sizes. The host's own only have to fit.

    stet run --watch                  # serves it at http://127.0.0.1:8081, and prints the codes that it would mail
    stet prove --thorough             # proves the claims
    stet test --thorough --scripts    # runs the tests, which need Node 22.15 or later, and Chromium
    stet build && slow/floods.mjs     # floods the built server, which takes minutes
    slow/hidden_tab.mjs               # waits for a turn in a background tab, which takes minutes too
    slow/planted_peeks.sh             # plants calls that peek at crystals, and sees that each is caught
    stet accept                       # records the saved types, after they change

Anyone can make an account, with a code that's mailed to them. The built server starts with no settings, but nobody can join until it can send mail, or SMTP=log has it print mail instead. Admins give roles, and can demote or disable each other. Staff can invite members and disable them.

## Limits
- A member may host at most 20 unfinished lakes, and open at most 100 in any 24 hours. A rematch counts, and a lake that they've closed doesn't. Nor does changing one.
- A member may make 10,000 changes in any 24 hours. After that they can still look at their games, and the clock still cuts for them.
- So one member adds under 20 MB in a day to what the server stores in memory. The heaviest day that we could find added about 18 MB. That's besides the server's own working memory, which grows by some 10 MB the first time that it's busy, and by what open connections need.

**These limits don't stop someone with many accounts,** since joining is open to anyone. Nor does the 20 MB cover the accounts that staff invite. Finished games are kept for good, so memory still grows from day to day.

A lake's tab says "Your cut" in its title within 10 seconds, even in the background. **But a browser may stop a hidden page altogether,** as phones do, or to save memory or power. The title then doesn't change until the player returns to it, and the clock runs all the same. Only Chromium has been tried.

## What's proved, and what's tested

**Proved of every turn,** in the words of share/fair_play.stet:
- A cut makes two plates of one along the chosen line, and no crust is made or lost. It's refused unless it's that player's turn, and the plate is afloat and not quenched.
- A quench is refused unless the player has one left, and its plate is afloat after their cut, isn't yet quenched, and has an area from 2 to a quarter of the lake's. No other plate turns to glass, and none turns back.
- A quenched plate is never cut: it floats whole until it sinks whole. Nobody quenches more often than their lake allows.
- Each player with a crystal afloat cuts once in a round, and whoever began one round ends the next. Nothing sinks until they all have, or until only glass and single squares are left.
- Exactly one plate sinks in each round. It's the biggest then afloat, a tie goes by reading order, and it's the one that the round records.
- A sinking exposes every crystal on that plate and no other. Earlier cuts and rounds stay as they were.
- A player wins exactly when they alone have a crystal afloat. If nobody has one, it's a draw between just those who lost a crystal on the last plate, and there are at least two of them.
- While two players are afloat, it's someone's turn, and there's something to cut.

**Proved of every change that the server makes,** in `State.rules` and src/soundness.stet:
- Only the host starts a game, closes a lake, changes its settings or removes another player, and a lake never changes hosts, or its number of quenches.
- A lake keeps out each person whom its host removes, and nobody else. They take no seat there until the host lets them back in, which only the host can do, and only before the game.
- Nobody opens a lake that would be their 21st unfinished one. A lake is dated when it's opened, and keeps that date.
- The host has the first seat, and the others sit in the order that they came.
- People take seats, hide crystals and talk only for themselves, and nobody takes a second seat. A host also seats the computer's players.
- No remark is rewritten, and only someone at its lake removes one. A rematch leads only to a new lake, and only a player of the old game opens it.
- A player's crystals lie on the lake, and are taken away only with their seat.
- A game starts on a whole lake, with two to six players who have all hidden their crystals, and who cut in the order of their seats. From then on its settings, its players and their crystals are fixed.
- A game starts only if everyone is ready. A person other than the host becomes ready only by their own call, and doesn't stay ready through a change that enlarges the lake or shortens its time. Each such change is counted.
- A game changes one turn at a time, by the rules in the first list, and is played with the three crystals that each player hid at that lake. No cut is taken back.
- A game moves on only by the player whose turn it is, or by the clock once that turn's deadline has passed. Nobody resets that clock, and no player marks another as away.

So the first list is true of every game on a server that started empty. The proofs don't cover rows that another release saved. A new release replays the saved games as it starts, and tests nothing else about those rows.

**Proved of single calls:**
- Joining, letting someone back in, changing a lake, hiding, starting and cutting, with or without a quench, are refused just when the rules say so.
- Opening a lake is refused just when its host has 20 unfinished ones, or has opened 100 in the last 24 hours. Counting those 100 is only tested.
- Hidden crystals, moves and changed settings are saved as they were chosen.
- Hiding is refused, except for the host, unless it comes with the lake's count of the changes that enlarged it or shortened its time. A page is sent that count along with the settings. That it sends back the count that it showed is only tested.
- Changing a lake alters only its name, size and time for each cut. If it grows or has less time, it also asks every person but the host again. No person's crystals move, and a computer player's move only if it grows. A change that's refused alters nothing.
- A computer player chooses no move that a person would be refused.
- Whoever looks at a lake is sent its saved game. Only the host is sent the list of those they removed, and only before the game.

Any call that saves something may also be refused by the limit of 10,000 changes.

**Proved of secrecy,** in src/secrecy.stet:
- What a person is sent of a lake, its table talk and their list of games doesn't depend on where anyone else's crystals are, until those sink.
- Nor does the answer or refusal that they get for anything they do at a lake. So a host can't find a rival's crystals by trying sizes.
- What the server saves for others to see doesn't depend on where a player's floating crystals are, except through the moves that they choose. So it doesn't depend on whether they kept them or moved them. When several of theirs sink together, those are listed in the order that they were marked.
- The clock's cuts depend on no crystals, and it never quenches for a person. A computer player's moves depend on no hidden crystals but its own.

Players can still draw conclusions from what everyone sees. Cuts are hints, and if a lake grows after someone has hidden, their rivals may guess that they kept their crystals in the old part.

The secrecy proofs cover the calls that are listed in that file, and say nothing of how long a reply takes. That the account routes give nothing away, or any route that's added later, is only tested. The compiler also lets only four functions, listed in src/main.stet, look at hidden crystals, and lets only a cut and the clock play a turn against them. It lets no other mutation or query call either of those two, as one might on a copy of the store. The one exception would be a new export in src/turns.stet calling `cut`, so a test fails if that file gains one.

**Checked on every change, but not proved:** that replaying a saved game's cuts from the start gives that very game, that nobody opens a 101st lake or makes a 10,001st change in 24 hours, and that only staff set someone else's name.

**Only tested:**
- Everything on the page, including its words for a win, its forecasts, its counts of crystals and quenches left, its showing of the last plates one at a time, its form for changing a lake, its title in a hidden tab, and that no name or remark reorders the text around it.
- That a new lake gets the settings that its host chose, that the page is sent a lake's deadline, who is ready and why it's asked again, and that a change from out-of-date settings is noticed.
- Signing in, and that calls from other pages are refused, so every proof takes it on trust who the caller is.
- How long each pace is, that the clock does cut when a turn is due, and when it marks a player as away, including after they come back.
- That each change is counted, and how much memory a member can take. slow/floods.mjs measures that, and isn't part of `stet test`.
- Which moves the clock and the computer choose, and that the computer hides its crystals at random, and does so afresh when a lake grows. With two quenches it wins about three games in four against someone who hides in the bottom right corner and cuts it free. The test asks for half.
- That games which earlier releases saved open and play on, and that whoever was ready still is. src/before_quenches/ and src/before_upheavals/ have stores that they wrote.
- A rematch's settings and players, that a removed player is sent there to watch, records, how much talk is kept, and that the other fair calls are accepted.
- That no call panics. The proofs are about calls that return, and one that panics saves nothing.

Random games are compared with a plain model, both by themselves and through the server, and with the page's forecasts and replays. The tests also include races, stale screens, lost replies, crashes and the largest game.

## Finding your way
- share/ has the rules of play, which both sides use. Start with game.stet.
- src/ is the server. state.stet and rules.stet have what's saved and how it may change, access.stet says who may do what, limits.stet how much, and referee.stet plays each turn against the hidden crystals.
- share/fair_play.stet, src/soundness.stet and the two files called secrecy.stet are only for proofs.
- site/src/ is the page, whose main screen is lake_screen.stet.

The page uses Stet's look, icons, dialog, toasts, tooltips and data_table. It leaves out combobox, since a plain list of cuts or plates needs no typing on a phone; relative_time, since a turn's countdown needs seconds; tabs, so that table talk is never out of sight; and zoomable, since choosing a cut means comparing all the plates at once.

## Putting it online
Stet's pages are experimental. On a public site, read Limits above and watch the server's memory. Back up before you deploy the release that added those limits, the one that added quenching, or the one that asks players again after a change, since an earlier one won't open what it saves. A release that changes the rules of play won't start on games that it would have played differently (`stet doc STORE-RULES.invariants`).

For a hosting service, run `stet release --verify --target x86_64-linux-gnu` and then `stet deploy docker`, which adds a Dockerfile and out/backup. Ship everything in out/, and give it these settings. `stet doc DEPLOY BACKUPS` has the rest.
- HOST=0.0.0.0 serves other machines, and PORT is 8080 by default. HOSTS lists the names that people call it by, separated by commas, such as notes.example.com or a router's nas.lan or nas.fritz.box. The server refuses any other, apart from an address or a local name such as localhost.
- STET_BEHIND_PROXY=https says that a proxy in front of it handles TLS. With no proxy, as on a local network, set it to `none`. Passwords and cookies then travel unencrypted. A proxy that doesn't handle TLS has to pass the Host header on unchanged, with its port, or the page's calls are refused.
- **Give the game a host name of its own, unless you trust everything else that's served under that name.** The server refuses calls from any page but the game's, even one on another port. But browsers send a name's cookies to all its ports, so **a server on another port is sent the cookie of each player who visits it,** and whoever runs it can then act as them. A page there can also set cookies for the game, which can sign a player out, or in to someone else's account.
- DATA is the folder that it saves in, which has to be on a disk that lasts. After the first start, set DATA_THERE=1, so that it won't start empty if that disk is missing. Back it up with `out/backup --from FOLDER --to NEW_FOLDER`, and never with cp.
- ADMIN_EMAIL and ADMIN_PASSWORD add an admin. Use an address that's yours, since its mail can reset the password. If no admin can sign in, a new address adds another.
- SMTP is the mail relay's HOST:PORT, and SMTP_LOGIN is user:password@HOST if it needs a login. MAIL_FROM is the sender's address, and SITE_URL is where a mail's links lead.
