# Reviews

## 2027-01-08, at c524ab1

I found three small bugs, and none in the rules of play, the hints or what Redo plays.

### What I tried

All but the second of these were in the built site, in Chromium. Phones were emulated, with touch.

- 4,000 random steps of moves, Undo, Redo, Restart and reloads, in 100 invitations, against a model of my own. The thoughts at all three levels, the course, the ending and the kept game agreed after each step, and all seven endings came up. In Suppers and Dinners, so did the hints.
- With that model, that all 2,997 invitations can be won, and never with a card left over.
- Most of the ticket's cases, double clicks, keys behind a dialog or after their button was disabled, and odd numbers in the album's field.
- Two tabs, storage that's full or blocked, saves that are cut short, doubled or deeply nested, and an album with 2,997 half-played games.
- The toolbar against the fullest thought bubbles on eleven small screens, and every way of filling the timetable's rooms on six screens.

### Bugs, worst first

1. **On a phone on its side, Hint, Undo and Redo don't stay in view.**
   - Input: at 844 by 390, open The Centenary, scroll down to the cards and pick Whisper. Then scroll back up, and tap Hint.
   - Right: the ticket and README.md say that on a phone these three stay in view while you play. README.md also gives a width of 620 pixels for the toolbar, but doesn't exempt a phone that's wider.
   - Seen: the cards are more than 500 pixels below the toolbar, so the two are never on screen together. Hint seems to do nothing, since its answer is about 180 pixels below the bottom of the screen, and the page doesn't scroll. The toolbar is out of view at 664 by 390 too.
2. **On a short phone, the toolbar covers thought bubbles once a card is picked.**
   - Input: at 375 by 553, about what a browser leaves of a small iPhone, open Banquet 2. Felix whispers to Gran, Gran remarks, Felix whispers to Walter, June whispers to Vivian and Gran whispers to Pip. Pick Toast.
   - Right: the ticket and README.md say that on a phone the tools "cover no guest or thought bubble once a card is picked".
   - Seen: the toolbar covers part of five of the six bubbles, and 31 of the 48 pixels of June's and Vivian's. It also covers the top of Walter's on the very first pick in Sunday Tea. At 375 by 585 they're just clear, and at 390 by 664 they're well clear.
3. **One damaged letter in the save can lose every half-played game.** It takes a save that was damaged from outside.
   - Input: in Thin Walls have Walter remark, and in Dinner 17 wait. In the local storage's value for `games`, change `{"games":` to `{"gamez":`, and reload.
   - Right: both games come back, since each can still be read. README.md has only a game that can't be read begin again, "and nothing else is lost". They do come back if that name's opening quote is missing, and the endings survive `{"resultz":`.
   - Seen: both gatherings begin again, and the album lists nothing as half played. The next move saves over them, and leaves the old text only under `games.replaced`, which the page never reads.

### For the owner to decide

- **Should a stale tab be able to wipe out a longer game?** Open The Centenary in two tabs, and make three moves in the second. In the first, wait and Undo. Reload the second: its game is gone, with no warning, and Undo and Redo are disabled. README.md says that the last tab to act decides, so this is as written. It costs five moves at most.

## 2027-01-08, second review, at 930278a

I found three bugs of layout, and none in the rules, the hints, the words or the save. The code hasn't changed since the review above, so its three bugs are still open.

### What I tried

I looked where that review didn't. All of it was in the built site, in Chromium. Phones were emulated, and so was zoom, as a smaller screen with larger pixels.

- 702 games, in the seven and about 200 Banquets, against a new model of my own, at the sizes of a laptop and a phone. In each pause and after it, the goals, rooms, bubbles, readiness, slights and ending agreed. So did all 3,860 hints, with their numbers of moves to undo. All seven endings came up, and no balloon or bubble was cut off.
- Zoom up to 400%, larger default fonts on 19 screens, dark mode and forced colors.
- The keyboard's focus through an ending, Caps Lock, Ctrl and Alt, tooltips, and tabbing and scrolling through lists of 12, 60 and 2,997 half-played invitations.
- Coming Back to the page after another tab has played, and storage that fills up and is then freed. Nothing was lost without a warning.
- 1,499 saves with one character dropped or replaced, at every place in both the games and the endings. Only the damage in bug 3 above lost an entry that was intact.
- The largest hints with the processor slowed four times, which took 0.8 seconds at most. Memory stayed at about 4 MB through 300 Banquets.

### Bugs, worst first

1. **Zoomed in on a laptop, the toolbar and the cards hide the house, so the game can't be played.**
   - Input: in a window of 1366 by 650, zoom to 400%, which makes a screen of 342 by 162. In Sunday Tea, pick Whisper, and scroll to find Walter.
   - Right: scrolling brings the guests into view, as it does at 200%. Someone with poor sight has to see them to choose them.
   - Seen: the toolbar sticks to the top and the cards to the bottom, and they meet. At no scroll position does any of the house show, and no guest can be clicked, with or without a card picked. At 300% (455 by 217) the house shows through a slit 18 pixels high, which is less than a face. At 1280 by 600 and 300%, the slit is 1 pixel.
2. **With a larger font set in the browser, the cards spill over the thoughts panel.**
   - Input: set the browser's default font size to 20, which is Chromium's "Large". At 1280 by 720, open The Centenary. Walter whispers to June, June remarks, and Gran glances at June.
   - Right: the cards stay on their own sheet, and June's "Not ready: 1 of 3" can be read.
   - Seen: Wait sticks out 77 pixels, and covers the start of that line, which then reads "t ready: 1 of 3". At size 24 ("Very large") and 1366 by 650, Toast and Wait are both off the sheet, and hide nearly all of those words. At size 24 on a phone of 390 by 664, the cards make the page 53 pixels too wide. At the usual size, they do that only on the narrowest screen that I tried, 280 by 653.
3. **On a phone, an announcement from the porch can look like the words of someone in the parlor.**
   - Input: at 390 by 664, open Banquet 607. June remarks, Walter whispers to Vivian, you wait, Walter whispers to Gran, and Walter toasts.
   - Right: the balloon is plainly Walter's, and hides no other guest.
   - Seen: "Everyone: I’m selling the business." is drawn on the parlor's floor, at the feet of Pip, who didn't hear it. It hides her name and half of "Parlor, with 3-ton elephant", for as long as the ending is on screen.

### For the owner to decide

- **Should a tooltip take a click that's meant for a guest?** At 1366 by 768 in Sunday Tea, pick Whisper, rest the pointer on Walter's bubble, and slide down to his forehead. "Walter knows" covers the top half of his face, and a click there only closes it. A second click picks him.
- **Is Gran last if nobody hears after her, but someone never hears?** In Sunday Tea, wait, have Walter whisper to Gran and Gran to Felix, and wait. She's the only one who was told all evening, but her panel ends with "she wasn’t the last to hear". Before she knew, it said "She’ll resent it unless someone hears after her". No ending depends on it.
