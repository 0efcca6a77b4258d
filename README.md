# Nobody Mention the Elephant

Pemberton's Pickles is being sold. Half the family knows, nobody will say so, and the elephant in the parlor gains a ton for each of them. In seven short puzzles, and then 2,997 numbered invitations, you steer a gathering until somebody dares to say it out loud.

    stet run --watch    # serves it at http://127.0.0.1:8080
    stet prove          # proves the claims
    stet test           # runs the tests, some of which need Chromium
    stet test --scripts # also measures the layout, the focus ring and the speed of the built site

It's a page of HTML and SVG, written in Stet. Stet's pages are experimental, and this one has been tried only in Chromium.

## How to play

Choose a move, and then the people who make it. Each move takes one course, and people change rooms between courses, as the timetable shows.

- **A whisper** tells one person, and makes the two allies. Anyone in the room who already knows will notice it.
- **A glance** reaches the next room, but means something only to a person who knows.
- **A remark** is overheard by the whole room, and nobody can tell who else heard it.
- **A toast** makes the news public, if the speaker has the nerve.

Pick a face to read that relative's nested thoughts, and what it would take for them to speak. There are seven endings. The best needs a toast when everyone is in the room, everyone knows already, and nobody proud heard last. Undo is free, and Hint gives a next move for as long as the best ending is within reach. After that, it gives the fewest moves that you have to undo.

## Redo

The page remembers the last move that you made in each course of the gathering on screen, waits and toasts included. So you can undo several moves, change one and redo the rest.

- Redo, or the Y key, makes the move that's remembered for the course that's next to be played, with the same card and people. It's a move like any other: it has its pause and its diary entry, it's kept, its ending counts, and one Undo takes it back.
- It puts back a card that's been picked up, clears a hint, and doesn't wait for a pause to end.
- It's disabled when the evening is over, or when that course has no remembered move.
- Undo, Restart and "Play it again" forget nothing. A different move replaces the one for its own course, and the later courses keep theirs.
- A reload, or going to another gathering, forgets all but the moves of the kept game.
- Undoing some moves and redoing as many leads back to just the same game, down to every thought.
- Hints take no notice of what's remembered.

Going to another gathering shows its title and introduction.

## Screens, zoom and fonts

Within these limits, you can see and reach everything that a move needs.

- At the usual font size, on a phone from 375 by 553 upright or 664 by 390 on its side, Hint, Undo and Redo stay in view. Picking a card leaves them, the prompt, the cards and every guest and bubble in view and uncovered. Smaller screens need only be playable by scrolling.
- At any zoom up to 400%, scrolling brings each guest, bubble, card, tool and prompt into view, uncovered. Where there's no room for everything, the toolbar and the cards scroll with the page.
- At any default font size from 16 to 24, the cards stay on their sheet, with their words whole and grown with the font, and the page doesn't scroll sideways. Cards that don't fit in one row go on to another.
- On any screen, a hint or a refused Redo is brought into view, whether it was asked for by its button or its key.

## Invitations

A Supper has four guests and four courses, a Dinner five of each, and a Banquet six. Each kind is numbered from 1 to 999, and a title such as "Dinner 17" means the same gathering for every player, for good. Every invitation:

- has Walter among its guests, and one or two who arrive knowing, whom its introduction names.
- has one or two fewer cards than courses.
- has courses with different names. The kitchen and the porch each hold three people at most, someone changes rooms between each course and the next, and everyone's in the parlor for the last.
- can be won for three peanuts, but never with a card left over.
- allows a first whisper, glance or remark that puts three peanuts out of reach.
- differs from every other in its guests, insiders, cards or rooms.

In at least five of the first twenty of each kind, Walter's toast can't earn three peanuts. In at least one of the first twenty Suppers, Gran's can.

- For each kind, the album counts those that have three peanuts, and offers the lowest number that hasn't, or 1 if all have. It lists the half-played invitations, by kind and then number.
- You can also choose a kind there, and type a whole number from 1 to 999. Leading zeros, and spaces around it, are fine. Anything else is refused beside the field.
- An invitation's best peanuts show beside its title.
- Next leads to the following number of the same kind, and isn't offered after 999. After The Centenary, it leads to the Supper that the album offers.
- An invitation, the album and a hint each take under a second.

## What the browser keeps

It keeps the endings that you've reached, and each gathering's half-played game.

- Opening a gathering, from the album or by Next, brings back its position and its diary, and Undo reaches back to the first move.
- A reload returns to the gathering that was on screen, if it's half played. Otherwise the page opens at the first of the seven that's short of three peanuts, or if none is, at the Supper that the album offers.
- What's kept follows Undo and Restart. A finished game isn't kept, but undoing its last move makes it half played again.
- A card that's only been picked up isn't kept, nor is a hint.
- If a kept game can't be read, or has a move that isn't allowed, that gathering begins again, and nothing else is lost.
- Every kept game that can still be read comes back, and every such ending counts, whatever has happened to the rest of the save.
- If damage leaves two games under one title, the first whose moves are allowed comes back. The other is dropped at the next move in that gathering.
- A saved title that's no gathering's, such as "Supper 1000" or "Supper 017", is never opened, listed or counted among its kind. It stays in the save, and its ending still counts as found.

## The rules that it keeps

These rules are proved, for any gathering and any moves. That the page follows them is only tested: what it draws, which move a click makes, what Undo goes back to, and how it reads and writes the browser's save.

- **A private exchange changes only what its participants and witnesses know,** three levels deep. Each move teaches all that its rule says, and nothing more.
  - A whisper makes allies of the pair, and of nobody else. Anyone else in the room who already knows notices it, and the pair can't tell. Only Felix passes on names, and only to his listener.
  - A glance reaches only the pair, and teaches nothing to a receiver who's in the dark. A sender who wasn't sure of the receiver learns nothing.
  - A remark reaches the room. Nobody learns who else overheard it, at any level, so the speaker learns nothing and nobody gains an ally.
- **Nobody is ever wrong** about who knows, and nobody forgets. On arrival only the insiders know, and not about each other.
- **Each relative decides to speak from their own view.** Changing what everybody else knows doesn't change the decision. Each is ready just when they know, have company and meet their own rule. Nobody is ready before they know that someone else knows.
- **The news comes out just when a guest is ready, and was asked or is Pip or Vivian.** Whoever spoke was such a guest. There's a chance after each move, and another for Pip and Vivian as the next course begins.
- **A public announcement informs exactly the people in the room.** They all know that they all know that they all know, and nothing else changes in anyone's mind. So it teaches nothing about anyone outside.
- **A move is allowed just when** the evening isn't over, its card is in hand if it needs one, and whoever acts is a guest who knows and has the others within reach. It uses up that card, and a course unless the evening ends. A move that's refused changes nothing. When its card and people are picked one at a time, they all get through just when the whole move is allowed.
- **The best ending is given just for a toast to every guest, when all of them knew beforehand and nobody proud heard last.** Each other ending is given just for its own cause. Endings go by who really was absent, who really had no idea and who really heard last.
- **The elephant weighs a ton for each guest who knows,** leaving out any who heard the announcement. Its size goes up with every ton.
- **Recording an ending loses none and adds no other,** and a gathering's peanuts are the most that it has earned. Only the best ending earns all three.
- **The album counts just the invitations of a kind that have three peanuts,** and offers the lowest number that hasn't, or 1 if all have. The invitation after another has the same kind and the next number, and only 999 has none. A misspelled title in a save is never taken for an invitation. That each invitation has a title of its own, and is found by it, is only tested.
- **The pause after a move is in the course in which it was made.** Everyone is where they were, the card is spent, and people have learned just what the move and any announcement taught. That the pause has an announcement just when the move brought one is only tested.
- **Keeping a game keeps just its moves,** or none if it's finished, and changes no other gathering's. A game comes back with all of its kept moves, in order, or else begins again. It never comes back finished. Once the save has been read, no entry in it can make a gathering begin again if another has a game of it that replays. That an undamaged game is read from the save, and does replay, is only tested.
- **Redo goes by the last move made in each course.** A new move replaces the one for its own course, and later courses keep theirs. Redo has a move to offer unless the evening is over or none is remembered for the next course. At any earlier point of a game, it offers the move that was made there. That Redo plays that move and leads back to the same game, and when the page remembers and forgets, are only tested.
- **The rules of play never panic** (stop with an error), and nor does recording an ending or reading the endings and games in a damaged save. That isn't proved of the rest, such as dealing an invitation, choosing which gathering to offer or open, searching for a hint and drawing the page.

The proofs take on trust three one-line definitions in the code: what someone knows (`knows_that`), who shares a room (`is_with`) and who heard the announcement (`heard_announcement`). The model in the first test below checks those.

These are only tested.

- Which reason is given for a refusal, and who speaks if two could. Whole games are compared with a separate plain model, which works out every thought, refusal, speaker and ending for itself. They're played in the seven gatherings and in thousands of made-up ones, which reach every ending, and in which Pip and Vivian each speak as a course begins.
- The hints. At every position of all seven gatherings, and of some hundreds of short made-up ones, a hint's plan really wins, and a hint gives up only when there's no way to win. Every gathering can be won by following them. The number of moves to undo is compared with a search that takes no shortcuts, in random games of the seven and of nine invitations.
- The invitations. What every invitation has to be is tried on all 2,997, and one hash pins every word and room of them. That none can be won with a card left over is found by playing out every game that the hints wouldn't give up on. Which gathering Next and a reload lead to, the list of half-played invitations and the reading of a typed number are tested by examples.
- The speed. No hint in an invitation has more than 15,000 moves to try. The page, the album, and the three largest Banquets with their hints and a Redo are timed in Chromium, with every invitation half played and every ending saved for each. The slowest, the album, takes about 0.3 seconds.
- Saving and coming back. Made-up games are written, read and compared at every position. On the page, a game of each gathering is read back with every guest's thoughts at every step of Undo, and random runs of moves, Undo, Restart, the album and reloads are compared with a model. Saves are drawn with entries that are misspelled, misshapen or cut short. A save of games and one of endings are damaged at every place in 44 ways, and each entry that wasn't touched has to come back.
- Redo on the page. At each move of a won game of each of the seven, every number of moves is undone and redone, and the page, the thoughts and the save are compared with what they were. Random runs of moves, Undo, Redo, Restart and the album are compared with a model. Reloads, a second tab and the words of a refusal are tested by examples.
- That the timetable, goals, glasses, faces and panel agree with the house as it's drawn, in each pause and after it, through two games of each gathering.
- The words of the endings, and the course that each of the diary's entries is under, in thousands of made-up games.
- The focus ring, which is photographed at every stop of the Tab key on six screens, at the size of a desktop and of a phone.
- Screens, zoom and fonts. Chromium is asked what's on top of each guest, bubble, card, tool and prompt, on 45 sizes of phone and in four windows at eight zooms. The cards and the page's width are measured at five sizes of font on 14 screens. All of that is in Liberation Serif, with phones and zoom emulated. In a much wider typeface, a refusal on the shortest phone can push the top of the tallest bubble under the toolbar.
- All else that the page draws and says, including whom the diary names as witnesses, the keyboard and Undo. Every thought bubble is read back through a won game of each gathering, and again as it's undone. The warnings about who'll be slighted are compared with how a game of each gathering comes out, and every face in the timetables is measured at four sizes of screen.

One rule is checked whenever a gathering is made: it lists no guest twice, and has insiders, who are all guests.

## Where the brief was silent

- An ally is someone who, as you know, knows that you know.
- Gran and Vivian resent really being last, since the family compares notes afterward. A tie for last place counts, but someone who arrives knowing is never last. Nobody counts as last to hear until every guest knows.
- Pip and Vivian speak unasked, as soon as they're ready and have company. If both are ready, the one who's first on the guest list speaks. Any announcement ends the evening.
- An outburst straight after a move is in that move's entry in the diary. One that comes as a course begins has its own entry, under that course.
- Someone who knows, and misses the announcement, is still keeping quiet. So some elephant is left.
- A game that's brought back opens with the first insider's thoughts in the panel, and with none of them marked as new.
- Each tab reloads to its own gathering, and a new tab goes by the last one that any tab opened. If two tabs play the same gathering, the one that last moved, undid or restarted decides what's kept, even over a longer game.
- Picking the current gathering in the album goes back to its game, or begins it again if that has ended.
- After a move, the page stays for 2.4 seconds in the course in which it was made, and shows what it taught. Everything moves on together then, or as soon as you pick a card or ask for a hint.
- The keyboard's focus ring has a contrast of at least 3 to 1 against what's behind it. In the house it's black on a white band, since no one color would do.
- On a wide, short screen such as 1366 by 650, the timetable is beside the house, so that both are in view with the cards. If a larger font leaves no room for it there, it goes below the cards.
- A phone is any screen that's under 620 pixels wide, or under 1060 wide and 560 high. There each tool has its icon above its word, so that all six fit in a row, and the cards leave out their summaries.
- On a phone, the whole toolbar stays at the top and the cards at the bottom, from 320 by 544 upright or 560 by 360 on its side. Those sizes grow with the font. Picking a card then scrolls the page just far enough to show every guest between the two, and the house is drawn smaller if they wouldn't fit.
- Going to another gathering, by Next or from the album, scrolls to the top on any size of screen.
- After an earlier move has been changed, a remembered one may not be allowed, because its card is spent or whoever makes it doesn't know yet. Redo then stays enabled, and pressing it names the move and says why not. It still puts back a card, clears a hint and ends a pause, but nothing is played or forgotten.
- Redo, like Undo, leaves the panel on whoever's thoughts you were reading.
- Picking the current gathering in the album isn't going to another, so Redo forgets nothing.
- The album lists an invitation as half played only if its kept game would come back.
- A click on a tooltip only closes it.
- On a phone, the balloon of an announcement from the porch can overlap the parlor.
- A shortcut acts once, however long its key is held.

## The code

It's all in site/src. The rules have no vars or views, and read best in this order: `family`, `knowledge`, `nerve`, `party`, `moves`, `endings` and `evening`. `gatherings` has the seven puzzles, `invitations` numbers the ones that `dealing` makes, and `advice` searches them for hints. `calendar` decides which to offer or open. `recall` is what Redo goes by. `progress` and `shelf` are what the browser keeps, and `salvage` reads them if they're damaged. `game` has the page's state, and `app` puts the views together.

An invitation is dealt from a seed, and deals.txt says which. The seeds were found once, by trying each in turn until one was fair, new and quick to search. For variety, every even number has the larger hand, Walter can't win a multiple of three, and Gran can win every thirtieth Supper from Supper 7. The page never searches for a seed, so changing the hints can't change a puzzle. **Never change deals.txt, or what `dealing` makes of a seed.**

The page uses Stet's look, dialog, tabs, tooltips, shortcuts, icons and extra/undo. Redo isn't extra/undo's, which brings back old positions and forgets them at a different move. The page leaves out extra/tree_view, since the thoughts have to be bubbles inside bubbles and not rows that fold, and extra/data_table, since the timetable is a row of small floor plans with nothing to sort. It has no toasts widget, because a refusal belongs beside the question that it answers, and no menu, because the gatherings share a dialog with the endings. The three kinds of invitation are a plain select, and the half-played ones a plain list of buttons, with no columns for a table to sort.
