# Notes

## Open questions about the spec
The spec is a short brief, so these were decided here.
- **What does the vote do?** Whoever most voters don't trust sits out the next night. They draw nothing, but still talk, examine and vote.
- **Who wins?** The loyal apprentices, once the circle has held on three nights. The traitor, once the spirit has got in on three.
- **May an apprentice draw outside their promise?** No. That way, each layer missing from an examined spot is one broken promise.
- **Why would a loyal apprentice leave a gap?** The night's chalk is dealt after the promises, so it may fall short, and unused chalk is kept for later nights.

## Rules that must always hold
1. The spirit enters exactly when some spot has no chalk on it, including where the numbering wraps.
2. When the spirit enters, the stretch that's announced really has a gap in it.
3. An examination gives the true number of layers, and names nobody.
4. Nobody draws more chalk than they hold.
5. Until the game is over, nobody is told another player's role, chalk or drawing.
6. A game has five to eight apprentices, and exactly one is the traitor.
7. Nobody can hold up a game by going silent or leaving, and nobody can act or speak as someone else.
