# Reviews

## 2027-01-08, at 627628c

**No bug found.**

### What was tried
- 300 random games through the built server, ten at a time, against a model written for this review. They had 2 to 6 players, every size, changes of settings by hosts and others, and good and bad quenches. The server was killed 13 times meanwhile, and calls were sent again. Each call was accepted or refused as the model said, and the sinkings, exposed crystals and records matched. With its store cut short, the server wouldn't start, and said why.
- Calls from visitors and watchers, repeated calls, extreme numbers, odd names, and a change that tries to set the quenches.
- The page: the settings form with a lost reply, no network, a restart, a clash with another device, an ended session and a closed lake. Also double clicks, Back and Forward across a rematch, random presses by two players, and the largest lake on a phone.
- The heaviest day, with longer keys, escaped text and other refusals. None averaged over about 18 MB a member.

### For the owner to decide
Each of these follows the rules as they're written, but could hurt a player.

1. **A host can shorten the time and start while a ready player is absent.** Bo hid his crystals at a lake with a day for each cut, and left. Ann changed it to 30 seconds and started. The clock made Bo's cuts, and 64 seconds later he had a loss, which his record keeps for good. Should a shorter time make players say again that they're ready? NOTES.md asks that only of a lake that grows.
2. **A host who enlarges a lake knows roughly where the rivals' crystals are.** Bo and four salamanders hid on a 4 by 4 lake. Ann made it 12 by 12, hid elsewhere and started, knowing that all 15 of theirs were in A1–D4. This is NOTES.md's second question. The form's advice, "give them time to move theirs", doesn't help a salamander, which never moves its crystals.
3. **A lake can't shrink once any rival has hidden,** which is NOTES.md's first question. So a lake that was enlarged by mistake can't be put back without unseating them. A rematch with a salamander is refused from its first moment, until the host removes the salamander.
4. **A member who has made 10,000 changes can't change their password.** So someone who has got hold of their session can block that for a day, along with all their cuts. Signing out still works, and so does a reset by mail, which ends that session.
5. **One person can make many accounts,** as README.md warns. One script made 31 from one address, and used five of them to add 90 MB within minutes.

## 2027-01-08, a second review, at 6395785

**Two bugs found.** The first needs a server on plain HTTP, and the second only garbles text. Neither is in the rules of play.

### Bugs
1. **On a local network, a page on another port of the same machine can act as whoever is signed in.**
   - Input: run the server as README.md says for a network with no proxy, with `HOSTS=nas.lan` and `STET_BEHIND_PROXY=none`. Ann signs in, and hides at A1, A2 and A3. Bo puts a static page on another port of that name, as on a NAS's web share, and she opens it in Chromium. It only runs `fetch("http://nas.lan:PORT/_calls/crystals/hide", {method: "POST", mode: "no-cors", credentials: "include", body})`, where the body is JSON with the lake's id and three squares.
   - Right answer: the call is refused, since Ann didn't make it. NOTES.md says that a player hides only their own crystals, and README.md's one warning about this setup is that traffic is unencrypted. Bo needs neither her password nor her cookie, and doesn't listen to the network.
   - What happened: her crystals moved to D2, D3 and D4, which Bo chose. Such a page also wrote table talk in her name. When an admin opened one that calls `people/set_role`, **Bo became an admin.**
   - How far it goes: `HOSTS=nas.fritz.box`, and a name with its port, gave the same. It was refused from another name, and with no HOSTS. With `STET_BEHIND_PROXY=https`, a request with such an origin got 403. `stet doc CROSS-SITE` warns of this, but README.md doesn't.
2. **A right-to-left name scrambles the text beside it, on everyone's screen.**
   - Input: a player named `محمد` says "12 squares is too big". One named `שרה` says `אל תחתכו את B3 בבקשה`. The host's name is "Mal" followed by U+202E, which the server accepts.
   - Right answer: a remark is shown whole, beside its author's name, and nobody's name changes how the game's own sentences read.
   - What happened, in Chromium: the first remark was drawn as "12", then the name, then "squares is too big". The second had the name in its middle, and its two halves swapped. The host's name turned the rest of each line backward, in the news and the list of moves, including what Ann had lost: "A1–F6 sank. Mal.3C dna 2B tsol nnA .1A tsol".

### What was tried
- Accounts: invitations and their withdrawal, staff against admins, disabling a player in a game, joining twice, ADMIN_EMAIL set to a member's address, and floods of sign-ins and reset mails. No lake's id reached the log.
- An upgrade from the build of ef14524, which has no limits or quenches, with 120 lakes at every stage and its pages still open. Everything was kept, and the unfinished games played to their ends.
- The page in Chromium: plain HTTP, double taps, the keyboard, nine windows, a hidden or frozen tab, a wrong clock, an outage of 75 seconds, two people on one browser, typing during a slow send, and a replay of 144 moves.
- 180 of the largest games at once, played by the clock and salamanders through three kills of the server. All ended. A list of 980 finished games took 18 ms.
- The heaviest day, along with 99 games that the clock plays. That added 19.5 MB a member, which is within the 20, but more than README.md's "about 18". A flood of changes to a long game added up to 32 MB a member on disk, most of which was freed within a minute.
- Not tried: a release, its backups, a real proxy or a real mail relay.

### For the owner to decide
1. **A player who waits in a hidden tab can miss a 30-second turn with no sign.** Its title is meant to say "Your cut", but after a minute in the background, Chromium let the page ask only once a minute. Bo waited there for the game to start. The title never changed during his turn, and the clock cut for him.
2. **A slow game can drop out of sight as it ends.** Finished games are listed by when their lake was opened. One that ended after six newer games went straight from the current lakes to behind "Show older games".
3. **A very long name with no spaces widens other people's pages.** With 100 letters, "Waiting for … to hide their crystals" ran far off the side of a phone, and of a window 1,000 pixels wide.
