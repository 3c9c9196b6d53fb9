# Notes

## Open questions
The brief is silent on these. Each has the answer that the game gives today.

- **Should there be a limit on what one member may store?** There's none. Anyone can join and open any number of lakes, and finished games are kept for good with their talk. Two scripted accounts filled a server with 256 MB in under a minute. A cap on unfinished lakes wouldn't be enough, so the choices are to delete old games, to cap each member's games, or to admit people by invitation only.
- **Should a player whom the host has removed be kept out?** They aren't. They still have the link, so they can sit down again and hold up the start, and the host's only remedy is to open another lake. A lake could remember whom it has removed, but then a removal by mistake would need undoing.
- **Does a turn that the lake cut while a player was away count as missed?** Yes. So someone who comes back, and then runs out of time on their very next turn, is away again. The count could start afresh when they come back.
- **May two players have the same name?** Yes, so one can pose as another. Only the color and shape of their seats tell them apart. Names could be made unique.
- **What if the last players lose their last crystals on the same plate?** Nobody wins. It's a draw between those players.
- **What if every plate is a single square, so that nobody can cut?** The round ends there. Later rounds have no cuts, and one plate sinks in each until the game is decided.
- **Is it meant that low squares are safer?** Ties go by reading order, so once only single squares are left, the crystal nearest the bottom right wins. The game keeps the rule as the brief gives it.
- **Does "everyone has cut" include players who are out?** No. Only a player with a crystal afloat cuts.
- **Who cuts first?** The host, and then the others in the order that they sat down. The last cut of a round is the strongest, so whoever began one round ends the next.
- **Are the winner's crystals shown at the end?** No. They never sank, so they stay secret.
- **What if a player stops playing?** Nobody resigns or forfeits, since only a crystal decides the game. The lake cuts for them, and they can still win.
- **May a player put two of their own crystals on one square?** No. They mark three different squares.

## Rules that always hold

### Who may see and do what
- A visitor who hasn't signed in sees no lake.
- A lake's link is its invitation. Anyone who is signed in and has the link may watch, and may take a free seat before the game starts. Nobody is shown a list of other people's lakes.
- Nobody is given a seat by someone else, or has two at one lake. The host may add salamanders, which are computer players.
- Only the host starts the game, removes another player or closes the lake. Whoever opened a lake stays its host, in the first seat.
- A player hides only their own crystals, and cuts only on their own turn.
- The lake cuts for a player only when their time is up or they are away, and no player can mark another as away.
- Only players write table talk, each in their own name. Watchers can read it. No remark is ever rewritten.
- Staff and admins manage accounts. They see no more of a lake than anyone else does.

### Crystals
- Nobody but its owner learns where a crystal is until it sinks.
- Each player has three crystals, on three different squares of the lake.
- A player's crystals are taken away only if they lose their seat, or the lake is closed.
- Rivals may share a square, and nothing tells them so until it sinks.
- Once the game has started, no crystal moves, nobody joins or leaves, and the lake can't be closed.

### Rounds
- A game starts with two to six players, who have all hidden their crystals.
- A cut splits one floating plate in two, from edge to edge along a grid line. No crust is made or lost by it.
- In a round, each player with a crystal afloat cuts once, in turn.
- Exactly one plate sinks each round. It's the one with the greatest area, and a tie goes to the plate whose top left corner comes first in reading order.
- A plate that sinks exposes every crystal that it carried, and no other.
- The last player with a crystal afloat wins.
- A cut is never taken back, and a finished round never changes.

## Other rules
- A lake is 4 to 12 squares each way, and has a name of up to 40 characters.
- The host allows 30 seconds, 2 minutes or a day for each cut. When that runs out, the lake halves the biggest plate as evenly as it can, without regard to any crystals.
- A player who steps away, or misses two turns in a row, is cut for within seconds until they say that they're back. Coming back doesn't restart their clock.
- However long the server is down, at most one turn of each game is missed.
- A salamander hides its crystals at random, where not even the host sees them. It chooses its cuts knowing only the plates and its own crystals.
- A lake keeps its last 100 remarks, of up to 200 characters each.
- The first player to press Play again hosts a rematch, with the same settings and as many salamanders. The others join by pressing it too, or watch if they're too late.
