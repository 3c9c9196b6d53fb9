# Reviews

## 2027-01-08, at 627628c

**No bug found.**

### What was tried
- 300 random games through the built server, ten at a time, against a model written for this review. They had 2 to 6 players, every size, changes of settings by hosts and others, and good and bad quenches. The server was killed 13 times meanwhile, and calls were sent again. Each call was accepted or refused as the model said, and the sinkings, exposed crystals and records matched. With its store cut short, the server wouldn't start, and said why.
- Calls from visitors and watchers, repeated calls, extreme numbers, odd names, and a change that tries to set the quenches.
- The page: the settings form with a lost reply, no network, a restart, a clash with another device, an ended session and a closed lake. Also double clicks, Back and Forward across a rematch, random presses by two players, and the largest lake on a phone.
- The heaviest day, with longer keys, escaped text and other refusals. None averaged over about 18 MB a member.

### For the owner to decide
Each of these follows the rules as they're written, but could hurt a player.

1. **A host can shorten the time and start while a ready player is absent.** Bo hid his crystals at a lake with a day for each cut, and left. Ann changed it to 30 seconds and started. The clock made Bo's cuts, and 64 seconds later he had a loss, which his record keeps for good. Should a shorter time make players say again that they're ready? NOTES.md asks that only of a lake that grows.
2. **A host who enlarges a lake knows roughly where the rivals' crystals are.** Bo and four salamanders hid on a 4 by 4 lake. Ann made it 12 by 12, hid elsewhere and started, knowing that all 15 of theirs were in A1–D4. This is NOTES.md's second question. The form's advice, "give them time to move theirs", doesn't help a salamander, which never moves its crystals.
3. **A lake can't shrink once any rival has hidden,** which is NOTES.md's first question. So a lake that was enlarged by mistake can't be put back without unseating them. A rematch with a salamander is refused from its first moment, until the host removes the salamander.
4. **A member who has made 10,000 changes can't change their password.** So someone who has got hold of their session can block that for a day, along with all their cuts. Signing out still works, and so does a reset by mail, which ends that session.
5. **One person can make many accounts,** as README.md warns. One script made 31 from one address, and used five of them to add 90 MB within minutes.
