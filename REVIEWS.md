# Reviews

## 2027-01-08, at c524ab1

I found three small bugs, and none in the rules of play, the hints or what Redo plays.

### What I tried

All but the second of these were in the built site, in Chromium. Phones were emulated, with touch.

- 4,000 random steps of moves, Undo, Redo, Restart and reloads, in 100 invitations, against a model of my own. The thoughts at all three levels, the course, the ending and the kept game agreed after each step, and all seven endings came up. In Suppers and Dinners, so did the hints.
- With that model, that all 2,997 invitations can be won, and never with a card left over.
- Most of the ticket's cases, double clicks, keys behind a dialog or after their button was disabled, and odd numbers in the album's field.
- Two tabs, storage that's full or blocked, saves that are cut short, doubled or deeply nested, and an album with 2,997 half-played games.
- The toolbar against the fullest thought bubbles on eleven small screens, and every way of filling the timetable's rooms on six screens.

### Bugs, worst first

1. **On a phone on its side, Hint, Undo and Redo don't stay in view.**
   - Input: at 844 by 390, open The Centenary, scroll down to the cards and pick Whisper. Then scroll back up, and tap Hint.
   - Right: the ticket and README.md say that on a phone these three stay in view while you play. README.md also gives a width of 620 pixels for the toolbar, but doesn't exempt a phone that's wider.
   - Seen: the cards are more than 500 pixels below the toolbar, so the two are never on screen together. Hint seems to do nothing, since its answer is about 180 pixels below the bottom of the screen, and the page doesn't scroll. The toolbar is out of view at 664 by 390 too.
2. **On a short phone, the toolbar covers thought bubbles once a card is picked.**
   - Input: at 375 by 553, about what a browser leaves of a small iPhone, open Banquet 2. Felix whispers to Gran, Gran remarks, Felix whispers to Walter, June whispers to Vivian and Gran whispers to Pip. Pick Toast.
   - Right: the ticket and README.md say that on a phone the tools "cover no guest or thought bubble once a card is picked".
   - Seen: the toolbar covers part of five of the six bubbles, and 31 of the 48 pixels of June's and Vivian's. It also covers the top of Walter's on the very first pick in Sunday Tea. At 375 by 585 they're just clear, and at 390 by 664 they're well clear.
3. **One damaged letter in the save can lose every half-played game.** It takes a save that was damaged from outside.
   - Input: in Thin Walls have Walter remark, and in Dinner 17 wait. In the local storage's value for `games`, change `{"games":` to `{"gamez":`, and reload.
   - Right: both games come back, since each can still be read. README.md has only a game that can't be read begin again, "and nothing else is lost". They do come back if that name's opening quote is missing, and the endings survive `{"resultz":`.
   - Seen: both gatherings begin again, and the album lists nothing as half played. The next move saves over them, and leaves the old text only under `games.replaced`, which the page never reads.

### For the owner to decide

- **Should a stale tab be able to wipe out a longer game?** Open The Centenary in two tabs, and make three moves in the second. In the first, wait and Undo. Reload the second: its game is gone, with no warning, and Undo and Redo are disabled. README.md says that the last tab to act decides, so this is as written. It costs five moves at most.
