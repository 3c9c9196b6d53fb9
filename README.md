# The Biggest Plate Sinks

This is a web game for two to six players, with a server of its own. Friends can play it together in a few minutes, or take a day over each move, and computer players can fill any seat but the host's.

It's played on the crust of a lava lake, which is a grid of squares. Each player secretly hides three crystals on it. In turn they crack one plate of crust in two, and when everyone has cut, the biggest plate sinks with whatever it carries. Every cut hints at what its maker is protecting. The last player with a crystal afloat wins.

## Playing a first game
You need Stet, and Node 22.15 or later. Start the game from this folder, and wait until it says to open the page.

    stet run --watch

It saves in data/, and prints its mail in the terminal instead of sending it. In this example you play both Ann and Bo.

1. Open http://127.0.0.1:8081 and press **Create an account**. Enter the email `ann@example.com`, the name `Ann` and the password `molten-basalt`, and press **Join**.
2. The terminal prints a code such as `2knh-6iv7-vmaf`, under "Your code to join". Enter your code, and press **Join** again.
3. Press **Open a lake**. Set both **Columns** and **Rows** to 4, and **Time for each cut** to 1 day, and press **Open the lake**. Ann is now its host.
4. Columns have letters, and rows have numbers. Press the squares A1, A2 and D4, and then **Hide my crystals**.
5. Press **Copy the link**, and open that link in a private window. Make an account there in the same way, for `bo@example.com` with the name `Bo`.
6. As Bo, press **Take a seat**, mark B1, C3 and D4, and press **Hide my crystals**. Neither player is told that they share D4.
7. As Ann, press **Start the game**. Pick "A1–D4 between A and B" from the list under the lake, or press that line on it, and press **Crack it**.
8. As Bo, pick "B1–D4 between 1 and 2", and press **Crack it**.

Everyone has now cut, and the crust is in three plates, with areas of 4, 3 and 9. Here `a` is one of Ann's crystals, and `b` one of Bo's.

         A   B   C   D
       +---+-----------+
     1 | a | b   .   . |
       |   +-----------+
     2 | a | .   .   . |
     3 | . | .   b   . |
     4 | . | .   .  ab |
       +---+-----------+

The biggest goes under, and both pages say:

    B2–D4 sank. Ann lost D4. Bo lost C3 and D4.

Whoever began one round ends the next, so it's Bo's cut again. He has one crystal left, and Ann has two.

## What else you can do
- **You can quench a plate** that a rival seems to be guarding. The host gives everyone 0 to 3 quenches. Along with a cut, you may spend one to turn a plate of up to a quarter of the lake to glass, which can never be cut smaller.
- **You can play alone.** Before the game, press **Add a computer player**. The game calls those salamanders.
- **The host can change the lake** until the game starts. If it grows or the time for a cut gets shorter, their friends have to say again that they're ready.
- **You can step away.** Each cut has 30 seconds, 2 minutes or a day, as the host chose. If your time runs out, the lake cuts for you.
- **You can talk at the table,** replay any move and ask for a rematch. Your list of lakes has your record against each rival.

The page's **How to play** has the rules with pictures. [SPEC.md](SPEC.md) is the owner's brief, and [NOTES.md](NOTES.md) has the finer rules.

## Limits
- A member may host at most 20 unfinished lakes, and open at most 100 in any 24 hours. Hosting a rematch counts as opening a lake, and changing a lake doesn't. A lake that they've closed counts toward neither limit.
- A member may make 10,000 changes of any kind in any 24 hours. After that they can still sign in and look at their games, and the clock still cuts for them. **But they can't change their password** until the first of those changes is a day old. They can still sign out, or reset it by mail.
- So one member adds under 20 MB in a day to what the server stores in memory. The heaviest day that we could find added 19.5 MB. That's besides the server's own working memory, which grows by some 10 MB the first time that it's busy, and by what open connections need.
- Finished games are listed by when their lakes were opened, and not by when they ended. So a slow game can go straight behind "Show older games" as it ends.
- Before a game, a very long name with no spaces widens the lake's page for the other players.

**The limits on a member don't stop someone with many accounts,** since joining is open to anyone. Nor does the 20 MB cover the accounts that staff invite. Finished games are kept for good, so memory still grows from day to day.

A lake's tab says "Your cut" in its title within 10 seconds, however long it has been in the background. **But a browser may stop a hidden page altogether,** as phones do, or to save memory or power. The title then doesn't change until the player returns to it, and the clock runs all the same. Only Chromium has been tried.

## What's proved, and what's only tested
Stet proves a claim for every possible input, while a test tries only some. The rules of play, who may change what, and the secrecy of crystals are proved. The page, signing in and the computer's choices are only tested.

### Proved of every turn
These rules are written out in share/fair_play.stet.
- A cut makes two plates of one along the chosen line, and no crust is made or lost. It's refused unless it's that player's turn, and the plate is afloat and not quenched.
- A quench is refused unless the player has one left, and its plate is afloat after their cut, isn't yet quenched, and has an area from 2 to a quarter of the lake's. No other plate turns to glass, and none turns back.
- A quenched plate is never cut: it floats whole until it sinks whole. Nobody quenches more often than their lake allows.
- Each player with a crystal afloat cuts once in a round, and whoever began one round ends the next. Nothing sinks until they all have, or until only glass and single squares are left.
- Exactly one plate sinks in each round. It's the biggest then afloat, a tie goes by reading order, and it's the one that the round records.
- A sinking exposes every crystal on that plate and no other. Earlier cuts and rounds stay as they were.
- A player wins exactly when they alone have a crystal afloat. If nobody has one, it's a draw between just those who lost a crystal on the last plate, and there are at least two of them.
- While two players are afloat, it's someone's turn, and there's something to cut.

### Proved of every change that the server makes
These rules are in `State.rules` and src/soundness.stet.
- Only the host starts a game, closes a lake, changes its settings or removes another player, and a lake never changes hosts, or its number of quenches.
- A lake keeps out each person whom its host removes, and nobody else. They take no seat there until the host lets them back in, which only the host can do, and only before the game.
- Nobody opens a lake that would be their 21st unfinished one. A lake is dated when it's opened, and keeps that date.
- The host has the first seat, and the others sit in the order that they came.
- People take seats, hide crystals and talk only for themselves, and nobody takes a second seat. A host also seats the computer's players.
- No remark is rewritten, and only someone at its lake removes one. A rematch leads only to a new lake, and only a player of the old game opens it.
- A player's crystals lie on the lake, and are taken away only with their seat.
- A game starts on a whole lake, with two to six players who have all hidden their crystals, and who cut in the order of their seats. From then on its settings, its players and their crystals are fixed.
- A game starts only if everyone is ready. A person other than the host becomes ready only by their own call, and doesn't stay ready through a change that enlarges the lake or shortens its time. Each such change is counted.
- A game changes one turn at a time, by the rules of every turn above, and is played with the three crystals that each player hid at that lake. No cut is taken back.
- A game moves on only by the player whose turn it is, or by the clock once that turn's deadline has passed. Nobody resets that clock, and no player marks another as away.

So the rules of every turn hold for each game on a server that started empty. The proofs don't cover rows that another release saved. A new release replays the saved games as it starts, and tests nothing else about those rows.

### Proved of single calls
- Joining, letting someone back in, changing a lake, hiding, starting and cutting, with or without a quench, are refused just when the rules say so.
- Opening a lake is refused just when its host has 20 unfinished ones, or has opened 100 in the last 24 hours. Counting those 100 is only tested.
- Hidden crystals, moves and changed settings are saved as they were chosen.
- Hiding is refused, except for the host, unless it comes with the lake's count of the changes that enlarged it or shortened its time. A page is sent that count along with the settings. That it sends back the count that it showed is only tested.
- Changing a lake alters only its name, size and time for each cut. If it grows or has less time, it also asks every person but the host again. No person's crystals move, and a computer player's move only if it grows. A change that's refused alters nothing.
- A computer player chooses no move that a person would be refused.
- Whoever looks at a lake is sent its saved game. Only the host is sent the list of those they removed, and only before the game.

Any call that saves something may also be refused by the limit of 10,000 changes.

### Proved of secrecy
These proofs are in src/secrecy.stet.
- What a person is sent of a lake, its table talk and their list of games doesn't depend on where anyone else's crystals are, until those sink.
- Nor does the answer or refusal that they get for anything they do at a lake. So a host can't find a rival's crystals by trying sizes.
- What the server saves for others to see doesn't depend on where a player's floating crystals are, except through the moves that they choose. So it doesn't depend on whether they kept them or moved them. When several of theirs sink together, those are listed in the order that they were marked.
- The clock's cuts depend on no crystals, and it never quenches for a person. A computer player's moves depend on no hidden crystals but its own.

Players can still draw conclusions from what everyone sees. Cuts are hints, and if a lake grows after someone has hidden, their rivals may guess that they kept their crystals in the old part.

The secrecy proofs cover the calls that are listed in that file, and say nothing of how long a reply takes. That the account routes give nothing away, or any route that's added later, is only tested. The compiler also lets only four functions, listed in src/main.stet, look at hidden crystals, and lets only a cut and the clock play a turn against them. It lets no other mutation or query call either of those two, as one might on a copy of the store. The one exception would be a new export in src/turns.stet calling `cut`, so a test fails if that file gains one.

### Checked on every change, but not proved
The server refuses a change that would break any of these rules.
- Replaying a saved game's cuts from the start gives that very game.
- Nobody opens a 101st lake, or makes a 10,001st change, in 24 hours.
- Only staff set someone else's name.

### Only tested
- Everything on the page is only tested. That includes its words for a win, its forecasts, its counts of crystals and quenches left, its showing of the last plates one at a time, its form for changing a lake and its title in a hidden tab. It also includes that no name or remark reorders the text around it.
- Only tests show that a new lake gets the settings that its host chose, and that a change from out-of-date settings is noticed. The same goes for sending the page a lake's deadline, who is ready and why someone is asked again.
- Signing in is only tested, and so is refusing calls from other pages. So every proof takes it on trust who the caller is.
- Only tests show how long each pace is, that the clock does cut when a turn is due, and when it marks a player as away, including after they come back.
- Only tests show that each change is counted toward the 10,000. slow/floods.mjs measures how much memory a member can take, and isn't part of `stet test`.
- The moves that the clock and the computer choose are only tested. So is the computer's hiding its crystals at random, and doing so afresh when a lake grows. With two quenches it wins about three games in four against someone who hides in the bottom right corner and cuts it free. The test asks for half.
- Only tests show that games which earlier releases saved open and play on, and that whoever was ready still is. src/old_stores.tests opens stores that they wrote.
- A rematch's settings and players are only tested, as is sending a removed player there to watch. So are records, how much talk is kept, and that the other fair calls are accepted.
- It isn't proved that no call panics. The proofs are about calls that return, and one that panics saves nothing.

Random games are compared with a plain model, both by themselves and through the server, and with the page's forecasts and replays. The tests also include races, stale screens, lost replies, crashes, the largest game and the first game above.

## Working on it

    stet prove --thorough             # proves the claims
    stet test --thorough --scripts    # runs the tests, which also need Chromium
    stet accept                       # records the saved types, after they change
    stet build && slow/floods.mjs     # floods the built server, which takes minutes
    slow/hidden_tab.mjs               # waits for a turn in a background tab, which takes minutes too
    slow/planted_peeks.sh             # plants calls that peek at crystals, and sees that each is caught

- share/ has the rules of play, which both sides use. Start with game.stet.
- src/ is the server. state.stet says what's saved and words the rules for changing it, and rules.stet tests those. access.stet says who may do what, limits.stet how much, and readiness.stet who is ready. referee.stet plays each turn against the hidden crystals.
- share/fair_play.stet, src/soundness.stet and the two files called secrecy.stet are only for proofs.
- site/src/ is the page, whose main screen is lake_screen.stet. Most of its tests are in src/, since they run it against the server.
- test/ and slow/ have the scripts that run the built server.

[AGENTS.md](AGENTS.md) says what to keep in mind as you change it.

The page uses Stet's look, icons, dialog, toasts, tooltips and data_table. It leaves out combobox, since a plain list of cuts or plates needs no typing on a phone; relative_time, since a turn's countdown needs seconds; tabs, so that table talk is never out of sight; and zoomable, since choosing a cut means comparing all the plates at once.

## Putting it online
Stet's pages are experimental. On a public site, read Limits above and watch the server's memory. Back up before you deploy a new release, since an earlier one may not open what it saves. A release that changes the rules of play won't start on games that it would have played differently (`stet doc STORE-RULES.invariants`).

Anyone can make an account, with a code that's mailed to them. The built server starts with no settings, but nobody can join until it can send mail, or SMTP=log has it print mail instead. Staff can invite members and disable them. Admins also give roles, and any admin can demote or disable the others.

For a hosting service, run `stet release --verify --target x86_64-linux-gnu` and then `stet deploy docker`, which adds a Dockerfile and out/backup. Ship everything in out/, and give it these settings. `stet doc DEPLOY BACKUPS` has the rest.
- HOST=0.0.0.0 serves other machines, and PORT is 8080 by default. HOSTS lists the names that people call it by, separated by commas, such as your own domain name, or a router's nas.lan or nas.fritz.box. The server refuses any other, apart from an address or a local name such as localhost.
- STET_BEHIND_PROXY=https says that a proxy in front of it handles TLS. With no proxy, as on a local network, set it to `none`. Passwords and cookies then travel unencrypted. A proxy that doesn't handle TLS has to pass the Host header on unchanged, with its port, or the page's calls are refused.
- **Give the game a host name of its own, unless you trust everything else that's served under that name.** The server refuses calls from any page but the game's, even one on another port. But browsers send a name's cookies to all its ports, so **a server on another port is sent the cookie of each player who visits it,** and whoever runs it can then act as them. A page there can also set cookies for the game, which can sign a player out, or in to someone else's account.
- DATA is the folder that it saves in, which has to be on a disk that lasts. After the first start, set DATA_THERE=1, so that it won't start empty if that disk is missing. Back it up with `out/backup --from FOLDER --to NEW_FOLDER`, and never with cp.
- ADMIN_EMAIL and ADMIN_PASSWORD add an admin. Use an address that's yours, since its mail can reset the password. If no admin can sign in, a new address adds another.
- SMTP is the mail relay's HOST:PORT, and SMTP_LOGIN is user:password@HOST if it needs a login. MAIL_FROM is the sender's address, and SITE_URL is where a mail's links lead.
