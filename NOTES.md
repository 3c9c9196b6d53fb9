# Notes

## Open questions
None.

## Rules that always hold

### Who may see and do what
- Only the game's own page can make a player's browser change anything in their name. A page on another port of the same name is another page.
- A lake's link is its invitation. Anyone who is signed in and has the link may watch, and may take a free seat before the game starts. A visitor sees no lake, and nobody is shown a list of other people's.
- Nobody is given a seat by someone else, or has two at one lake. The host may add salamanders, which are computer players.
- Whoever opened a lake stays its host, in the first seat. Only the host starts the game, changes the settings, removes another player or closes the lake.
- Someone whom the host removed can watch that lake, but has no seat there, by its link or by Play again, until the host lets them back in. Only the host sees whom they've removed, or lets anyone back in, and only until the game starts.
- A player hides only their own crystals, and cuts only on their own turn.
- The lake cuts for a player only when their time is up or they are away, and no player can mark another as away.
- Only players write table talk, each in their own name. Watchers can read it. No remark is ever rewritten.
- No player's name, lake's name or remark reorders the text around it, on any screen.
- Staff and admins manage accounts. They see no more of a lake than anyone else does.

### What is stored
- Nobody opens a lake while they host 20 unfinished ones, started or not, or have opened 100 in the last 24 hours, even from two devices at once. Hosting a rematch is opening a lake.
- Whatever one member sends adds no more than 20 MB in a day to what the server holds.
- A move, a change of settings or a new lake that's refused alters nothing.
- Finished games and records are kept for good, and someone who is over a limit loses nothing.
- Every game that an earlier release saved still opens, and plays on as it would have.

### Crystals
- Nobody but its owner learns where a crystal is until it sinks, whatever is quenched or refused. So the winner's stay secret after the game, and nothing tells rivals that they share a square. Nor does anyone learn whether a person moved theirs.
- Each player has three crystals, on three different squares of the lake. They're taken away only if the player loses their seat, or the lake is closed.

### Starting
- A game starts with two to six players, who are all ready. A player becomes ready by hiding their crystals.
- No game starts on a bigger lake, or with less time for a cut, than each person saw when they became ready. So an *upheaval*, which is a change that adds a column or a row or shortens the time, leaves every person but the host not ready, even if it's later undone. Only their own press makes them ready again, from a page that has shown that change.
- Once the game has started, its settings are fixed, no crystal moves, nobody joins or leaves, and the lake can't be closed.

### Rounds
- A cut splits one floating plate in two, from edge to edge along a grid line. No crust is made or lost by it.
- In a round, each player with a crystal afloat cuts once, in turn, as long as there's something to cut. Those who are out don't cut.
- Exactly one plate sinks each round. It's the one with the greatest area, and a tie goes to the plate whose top left corner comes first in reading order, although that makes low squares safer.
- A plate that sinks exposes every crystal that it carried, and no other.
- The last player with a crystal afloat wins. If the last players lose their last crystals on the same plate, it's a draw between them.
- A cut is never taken back, and a finished round never changes.

### Quenching
- A lake gives every player 0 to 3 quenches, and that number never changes. Nobody quenches more often than it allows, and the clock never does.
- A quench goes with a cut, as one move. If either isn't allowed, the whole move is refused with the reason.
- It takes one plate that's afloat after that cut and isn't yet quenched, with an area from 2 to a quarter of the whole lake's, rounded down.
- A quenched plate is never cut, but sinks when it's the biggest.

## Other rules

### Before the game
- A lake is 4 to 12 squares each way, and has a name of up to 40 characters. The form for a new one starts at 2 quenches.
- The host may change a lake's name, columns, rows and time for each cut, within the same limits. A change that was made from settings which have since changed, as on another device, is refused. The form then shows what changed, and they can save again.
- A lake can't lose a column or a row while another player, even a salamander, has hidden crystals there, whether or not they're ready. The host's own only have to be on the smaller lake.
- After an upheaval, each person who had hidden and is no longer ready is told why they're asked again, and their list of lakes shows that this one waits for them. They keep their crystals there with one press, or move them. If their page has missed an upheaval, hiding is refused, and their marks stay so that they can press again. The host's page may be out of date.
- Until all are ready, starting is refused, naming the first player who isn't.
- Marks that a player hasn't yet saved by hiding their crystals may be lost on a reload. If the lake shrinks, those that are off it no longer count.
- The page tells a removed person why they have no seat. Once they're let back in, they take the last seat for themselves, and hide afresh. Nobody else is kept out: not someone who gave up their seat, even if the host then removes them, nor a salamander.

### During the game
- The host cuts first, and then the others in the order that they sat down.
- A player chooses their cut before their quench. If they then choose another cut, the quench stays chosen only if it's still allowed.
- If a move ends the round, its quench comes before the sinking, so a player may quench the plate that then sinks.
- Once every plate afloat is quenched or a single square, the round ends there. Later rounds have no cuts, and one plate sinks in each until the game is decided.
- When a game ends with several plates sinking in a row, those who have its page open see a *finale*. The plates go one at a time, in ten seconds at most, and only then comes the result. They can skip that. Someone who opens a finished game, or prefers reduced motion, gets the result at once.
- The first player to press Play again hosts a rematch, with the settings that were played and as many salamanders. The others join by pressing it too, or watch if they're too late. If a limit stops one player from hosting it, another still may.

### The clock
- When a player's time runs out, the lake halves the biggest plate that can still be cut, with ties in reading order, as evenly as it can and without regard to any crystals.
- Nobody resigns or forfeits. The lake cuts for a player who stops playing, and they can still win.
- A player is away once they step away, or when two of their turns in a row have run out, both since they last came back. The lake then cuts for them within seconds, until they say that they're back.
- Coming back doesn't restart the turn's clock, and that turn counts if it runs out. Saying so while they aren't away changes nothing.
- However long the server is down, at most one turn of each game is missed.

### Salamanders
- A salamander is always ready. It hides its crystals at random, where not even the host sees them, and does so afresh over the whole lake when that gains a column or a row.
- It chooses its moves knowing only what a watcher sees and its own crystals, and spends its quenches on plates that a rival's cuts seem to be guarding. That means a plate in the smaller piece of a cut of theirs, if that piece was at most half the size of the other. It takes no hint from the clock's cuts, and never quenches a plate that has all of its own crystals that aren't yet on glass.

### Names and table talk
- Two players may have the same name. The color and shape of their seats tell them apart.
- A name or a remark is drawn in one piece, in the direction of its first letter. It's saved as it was typed, but characters that override, embed or isolate a direction, such as U+202E, are left out when it's shown.
- A lake keeps its last 100 remarks, of up to 200 characters each, even if their authors have left.

### Limits
- A seat at someone else's lake counts toward neither limit on lakes. A refusal to open one says which limits were met, and what the member can do.
- A change counts toward a member's 10,000 for 24 hours if it's accepted, even if it alters nothing. One that's refused doesn't count.

### What earlier releases saved
- A lake from before there were quenches has 0, and so does its rematch.
- A lake from before there were limits counts toward the 20, but not the 100. Returns and removals weren't recorded then, so a turn that was missed before such a return still counts, and someone removed then isn't kept out.
- A change from before upheavals were counted leaves everyone ready.
