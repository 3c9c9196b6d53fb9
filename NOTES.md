# Notes

## Open questions
None.

## Rules that always hold

### Who may see and do what
- Only the game's own page can make a player's browser change anything in their name. A page on another port of the same name is another page.
- A visitor who hasn't signed in sees no lake.
- A lake's link is its invitation. Anyone who is signed in and has the link may watch, and may take a free seat before the game starts, unless the host has removed them. Nobody is shown a list of other people's lakes.
- Nobody is given a seat by someone else, or has two at one lake. The host may add salamanders, which are computer players.
- Only the host starts the game, removes another player or closes the lake. Whoever opened a lake stays its host, in the first seat.
- Only the host changes a lake's settings, and never once its game has started. A change that's refused alters nothing.
- Someone whom the host removed has no seat at that lake, by its link or by Play again, until the host lets them back in.
- Only the host sees whom they've removed, or lets anyone back in, and only until the game starts.
- A player hides only their own crystals, and cuts only on their own turn.
- The lake cuts for a player only when their time is up or they are away, and no player can mark another as away.
- Only players write table talk, each in their own name. Watchers can read it. No remark is ever rewritten.
- No player's name, lake's name or remark reorders the text around it, on any screen.
- Staff and admins manage accounts. They see no more of a lake than anyone else does.

### What a member may store
- Nobody opens a lake while they host 20 unfinished ones, started or not, or have opened 100 in the last 24 hours, even from two devices at once. Hosting a rematch is opening a lake.
- Whatever one member sends adds no more than 20 MB in a day to what the server holds.
- Finished games and records are kept for good, and someone who is over a limit loses nothing.
- Every game that an earlier release saved still opens, and plays on as it would have.

### Crystals
- Nobody but its owner learns where a crystal is until it sinks, whatever is quenched or refused. So the winner's stay secret after the game. Nor does anyone learn whether a person moved theirs.
- Each player has three crystals, on three different squares of the lake.
- A player's crystals are taken away only if they lose their seat, or the lake is closed.
- Rivals may share a square, and nothing tells them so until it sinks.
- Once the game has started, no crystal moves, nobody joins or leaves, and the lake can't be closed.

### Rounds
- A game starts with two to six players, who have all hidden their crystals and are ready.
- No game starts on a bigger lake, or with less time for a cut, than each person saw when they became ready. The host, who makes any change, has seen it.
- A cut splits one floating plate in two, from edge to edge along a grid line. No crust is made or lost by it.
- In a round, each player with a crystal afloat cuts once, in turn, as long as there's something to cut. Those who are out don't cut.
- Exactly one plate sinks each round. It's the one with the greatest area, and a tie goes to the plate whose top left corner comes first in reading order, although that makes low squares safer.
- A plate that sinks exposes every crystal that it carried, and no other.
- The last player with a crystal afloat wins. If the last players lose their last crystals on the same plate, it's a draw between them.
- A cut is never taken back, and a finished round never changes.

### Quenching
- A lake gives every player 0 to 3 quenches, and that number never changes. Nobody quenches more often than it allows.
- A quench goes with a cut, as one move. If either isn't allowed, the move is refused with the reason, and nothing changes.
- It takes one plate that's afloat after that cut and isn't yet quenched, with an area from 2 to a quarter of the whole lake's, rounded down.
- A quenched plate is never cut. It sinks, and exposes its crystals, just when any other plate would.
- The clock never quenches.

## Other rules
- The form for a new lake starts at 2 quenches. A lake that was saved before there were any has 0, and so does its rematch.
- Two players may have the same name. The color and shape of their seats tell them apart.
- A name or a remark is drawn in one piece, in the direction of its first letter. It's saved as it was typed, but characters that override, embed or isolate a direction, such as U+202E, are left out when it's shown.
- A lake is 4 to 12 squares each way, and has a name of up to 40 characters.
- Until the game starts, the host may change a lake's name, columns, rows and time for each cut, within the same limits as for a new one. That isn't opening a lake, but is one of their 10,000 changes. The game and its rematch go by the settings that it starts with.
- A lake can't lose a column or a row while another player, even a salamander, has hidden crystals there, whether or not they're ready. That ends when they give up their seat or are removed. The host's own crystals only have to be on the smaller lake.
- When a change shortens the time, or adds a column or a row, every person but the host stops being ready, even if it's later undone. Other changes leave them ready, and so did those under earlier releases.
- Their crystals stay where they are. Their page says why they're asked again, and their list of lakes shows that this one waits for them. They become ready by keeping their crystals there with one press, or by moving them.
- Hiding or keeping crystals from a page that hasn't yet shown such a change is refused, except for the host. The marks stay on the page, so they can press again.
- Until all are ready, starting is refused, naming the first player who isn't.
- Salamanders stay ready. When the lake gains a column or a row, each hides afresh, at random over the whole lake.
- A change that was made from settings which have since changed, as on another device, is refused. The host's form then shows what changed, and they can save again.
- The host cuts first, and then the others in the order that they sat down. Whoever began one round ends the next.
- If a move ends the round, its quench comes before the sinking, so a player may quench the plate that then sinks.
- Once every plate afloat is quenched or a single square, the round ends there. Later rounds have no cuts, and one plate sinks in each until the game is decided.
- When a game ends with several plates sinking in a row, those who have its page open see them go one at a time, in ten seconds at most, and only then the result. They can skip that. Someone who opens a finished game, or prefers reduced motion, gets the result at once.
- A player chooses their cut before their quench. If they then choose another cut, the quench stays chosen only if it's still allowed.
- Marks that a player hasn't yet saved by hiding their crystals may be lost on a reload. If the lake shrinks, those that are off it no longer count.
- The host allows 30 seconds, 2 minutes or a day for each cut. When that runs out, the lake halves the biggest plate that can still be cut, with ties in reading order, as evenly as it can and without regard to any crystals.
- A lake's tab tells of a player's turn in its title within 10 seconds, however long it has been in the background, unless the browser has stopped the page.
- Nobody resigns or forfeits. The lake cuts for a player who stops playing, and they can still win.
- A player is away once they step away, or when two of their turns in a row have run out, both since they last came back. The lake then cuts for them within seconds, until they say that they're back.
- Coming back doesn't restart the turn's clock, and that turn counts if it runs out. Saying so while they aren't away changes nothing.
- Releases before the limits didn't record a return or a removal. So a turn that was missed before such a return still counts, and someone removed then isn't kept out.
- However long the server is down, at most one turn of each game is missed.
- A salamander hides its crystals at random, where not even the host sees them. It chooses its moves knowing only what a watcher sees and its own crystals, and spends its quenches on plates that a rival's cuts seem to be guarding. That means a plate in the smaller piece of a cut of theirs, if that piece was at most half the size of the other. It takes no hint from the clock's cuts, and never quenches a plate that has all of its own crystals that aren't yet on glass.
- A lake keeps its last 100 remarks, of up to 200 characters each.
- The first player to press Play again hosts a rematch, with the same settings and as many salamanders. The others join by pressing it too, or watch if they're too late or its host has removed them. If a limit stops one player from hosting it, another still may.
- A removed player may still watch, and the page tells them why they have no seat. A removal holds at that lake only.
- Being let back in gives no seat. The person takes the last one for themselves, and hides their crystals afresh.
- Someone who gave up their own seat may return, and a removed salamander can be added again. Removing someone who has no seat does nothing.
- A lake that was closed, and a seat at someone else's, count toward neither limit on lakes. One that was saved before there were limits counts toward the 20, but not the 100.
- A refusal to open a lake saves nothing, and says which limits were met and what the member can do.
- Once a member has made 10,000 changes in 24 hours, their next is refused until the first of those is a day old. One that is accepted counts even if it alters nothing, and one that is refused doesn't. They can still sign in and look at their games, and the clock still cuts for them.
