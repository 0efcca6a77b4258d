# Nobody Mention the Elephant

This is a puzzle game about a secret that everyone may know and nobody dares to mention. Pemberton's Pickles is being sold, and the elephant in the parlor gains a ton for each relative who knows and keeps quiet. You steer a family gathering until somebody says it out loud. Knowing isn't enough for that, since each of them goes by what they know that the others know.

To start it, run this in the project's folder, and open http://127.0.0.1:8080. It needs Stet, and node 22.15 or later.

    stet run --watch

It's a page of HTML and SVG. Stet's pages are experimental, and this one has been tried only in Chromium.

## A first game

A gathering has a few courses, and you make one move in each. People change rooms between courses, as the timetable shows. You win three peanuts if somebody gives a toast when everyone is in the room, everyone knows already, and nobody proud was the last to hear.

With nothing saved, the page opens at Sunday Tea, and the timetable says "Now: Coats off". Only Walter and Felix know, so the room is labeled "Parlor, with 2-ton elephant". Gran is proud, so tell her before June.

1. Click the **Whisper** card. The prompt above the cards asks "Who whispers?"
2. Click **Walter**, in the house. It asks "Walter whispers to whom?"
3. Click **Gran**. It says "Walter whispers to Gran, who had no idea. They’re allies now." After a short pause, it's "Now: Tea".
4. Click **Whisper**, then **Walter**, then **June**. It says "Walter whispers to June, who had no idea. They’re allies now. Gran notices, and can tell what it’s about." After the pause it's "Now: Scones". Felix has come into the parlor, and all four goals above the house are ticked.
5. Click **Toast**. The prompt asks "Who raises a glass?"
6. Click **Walter**. He says "Everyone: I’m selling the business." The ending is "The Elephant Takes Its Leave", with three peanuts, and **Next: Thin Walls** leads on.

## The rules

### Who knows what

The game follows thoughts three levels deep: who knows, who knows that they know, and who knows that. Click a face to read that relative's thoughts in the panel, and what it would take for them to speak.

The guests who arrive knowing are the insiders, and at first they don't know about each other. Nobody is ever wrong about who knows, and nobody forgets. Your **ally** is someone who, as you know, knows that you know.

### The moves

Choose a card, and then the people who make the move. Whoever acts has to be a guest who knows, and has to have the others within reach, so nobody remarks or toasts alone. A move that's refused changes nothing. Each whisper, glance or remark uses up a card, but toasts and waits cost only the course.

- **A whisper** tells one person in the same room, and makes allies of those two and nobody else. Anyone else in the room who already knows notices it, and the pair can't tell. Felix is a gossip, so he also tells his listener everyone who he knows is in on it. Nobody else passes on names.
- **A glance** reaches one person in the same room or the next, and the parlor is next to both of the others. It has no witnesses, and means nothing to someone who doesn't know. Someone who does know learns that the sender knows. If the sender was already sure that they knew, the two become allies, and otherwise the sender learns nothing.
- **A remark** tells the whole room the secret, and that the speaker knows it. Nobody learns who else overheard it, at any level, so the speaker learns nothing and nobody gains an ally.
- **A toast** asks someone to announce the news. If they aren't ready, they lose their nerve, and the course is used up.
- **A wait** lets the course go by.

### When each relative will speak

A relative is ready when they know the secret, have company in their room, and meet their own rule. They go only by their own thoughts, and not by what the others really know.

| Relative | Their rule |
|-|-|
| Walter | He has an ally in the room. With four listeners or more, he needs two. |
| June | She knows that everyone in the room knows. |
| Gran | She knows that everyone in the room knows that Walter knows. |
| Felix | Gran is in the room, and is his ally. |
| Vivian | She knows of two others who know, in any room, and has no ally anywhere. |
| Pip | She knows of three others who know, in any room. |

The first four speak only if you ask them for a toast, and hold up a glass when they're ready. Vivian and Pip speak unasked as soon as they're ready, either straight after a move or as the next course begins. If both are ready, the one who's first on the guest list speaks.

Any announcement ends the evening, and informs exactly the people in the room. They all know that they all know that they all know, and learn nothing about anyone outside. Someone who knows and misses it is still keeping quiet, so their ton of elephant is left.

### The seven endings

| Ending | Peanuts | What leads to it |
|-|-|-|
| The Elephant Takes Its Leave | 3 | Every guest hears a toast, all of them knew already, and nobody proud heard last. |
| The Bombshell | 2 | Every guest hears a toast and nobody proud heard last, but it's news to someone. |
| The Cold Shoulder | 1 | Every guest hears a toast, but someone proud was the last to hear the secret. |
| What Did I Miss? | 1 | A toast is given while a guest is in another room. |
| Out of the Mouths of Babes | 1 | Pip blurts it out. |
| The Scene | 0 | Vivian speaks. |
| The Elephant Moves In | 0 | The last course ends, and nobody has spoken. |

Gran and Vivian are the proud ones. Endings go by what really happened, since the family compares notes afterward. A tie for last place counts, but an insider is never last, and nobody counts as last until every guest knows.

## Using the page

### The pause and the diary

After a move, the page stays for 2.4 seconds in the course in which it was made, and shows what it taught. Everything moves on together then, or as soon as you pick a card, ask for a hint or press Redo. There's no pause after a wait, or after a toast that's really given.

The diary tells each move under its course. An outburst straight after a move is in that move's entry, and one that comes as a course begins has its own entry, under that course.

### Hint and Undo

Hint gives a next move for as long as the best ending is within reach. After that, it gives the fewest moves that you have to undo. Undo is free, and takes back one move, while Restart takes back all of them.

Picking a card covers a hint or a refused Redo, which is there again if you put the card back. Undo and Redo leave the panel on whoever's thoughts you were reading, and Restart turns it to the first insider's.

### Redo

The page remembers the last move that you made in each course of the gathering on screen, waits and toasts included. So you can undo several moves, change one and redo the rest.

- Redo makes the move that's remembered for the course that's next to be played, with the same card and people. It's a move like any other: it has its pause and its diary entry, it's kept, its ending counts, and one Undo takes it back.
- It's disabled when the evening is over, or when that course has no remembered move.
- After an earlier move has been changed, a remembered one may not be allowed, because its card is spent or whoever makes it doesn't know yet. Redo then stays enabled, and pressing it names the move and says why not. Nothing is played or forgotten.
- Even if it's refused, Redo puts back a card that's been picked up, and clears a hint.
- Undoing some moves and redoing as many leads back to just the same game, down to every thought.
- Undo, Restart, "Play it again" and picking the current gathering in the album forget nothing. A different move replaces the one for its own course, and the later courses keep theirs.
- A reload, or going to another gathering, forgets all but the moves of the kept game.
- Hints take no notice of what's remembered.

### The keyboard and the pointer

W, G, R and T pick the Whisper, Glance, Remark and Toast cards, and Escape puts a card back. U is Undo, Y is Redo and H is Hint. A shortcut acts once, however long its key is held.

The focus ring has a contrast of at least 3 to 1 against what's behind it. In the house it's black on a white band, since no one color would do. A click on a tooltip only closes it.

## Gatherings and invitations

There are seven gatherings that were made by hand, and then 2,997 numbered invitations. The Gatherings button opens the album, which has them all, and the endings that you've found. A gathering's peanuts are the most that it has ever earned.

A Supper has four guests and four courses, a Dinner five of each, and a Banquet six. Each kind is numbered from 1 to 999, and a title such as "Dinner 17" means the same gathering for every player, for good. Every invitation:

- has Walter among its guests, and one or two insiders, whom its introduction names.
- has one or two fewer cards than courses.
- has courses with different names. The kitchen and the porch each hold three people at most, someone changes rooms between each course and the next, and everyone's in the parlor for the last.
- can be won for three peanuts, but never with a card left over.
- allows a first whisper, glance or remark that puts three peanuts out of reach.
- differs from every other in its guests, insiders, cards or rooms.

In at least five of the first twenty of each kind, Walter's toast can't earn three peanuts. In at least one of the first twenty Suppers, Gran's can.

This is how you get from one gathering to another.

- For each kind, the album counts those that have three peanuts, and offers the lowest number that hasn't, or 1 if all have.
- It lists the half-played invitations, by kind and then number, but only those whose kept game would come back.
- You can also choose a kind there, and type a whole number from 1 to 999. Leading zeros, and spaces around it, are fine. Anything else is refused beside the field.
- Picking the current gathering in the album goes back to its game, or begins it again if that has ended.
- At an ending, Next leads through the seven in order, or to the following number of the same kind, and isn't offered after 999. After The Centenary, the last of the seven, it leads to the Supper that the album offers.
- Going to another gathering scrolls to the top on any size of screen, to show its title and introduction. An invitation's best peanuts show beside its title.
- An invitation, the album and a hint each take under a second.

## What the browser keeps

It keeps the endings that you've reached, and each gathering's half-played game.

- What's kept follows Undo and Restart. A finished game isn't kept, but undoing its last move makes it half played again. A card that's only been picked up isn't kept, nor is a hint.
- Opening a gathering, from the album or by Next, brings back its position and its diary, and Undo reaches back to the first move. The panel shows the first insider's thoughts, with none of them marked as new.
- A reload returns to the gathering that was on screen, if it's half played. Otherwise the page opens at the first of the seven that's short of three peanuts, or if none is, at the Supper that the album offers.
- Each tab reloads to its own gathering, and a new tab goes by the last one that any tab opened. If two tabs play the same gathering, the one that last moved, undid or restarted decides what's kept, even over a longer game.

If the save is damaged, every kept game that can still be read comes back, and every such ending counts, whatever has happened to the rest.

- If a kept game can't be read, or has a move that isn't allowed, that gathering begins again, and nothing else is lost.
- Damage can leave two games under one title, as when "Dinner 17" becomes "Dinner 1". The first whose moves are allowed comes back, and the other is dropped at the next move in that gathering.
- A saved title that's no gathering's, such as "Supper 1000" or "Supper 017", is never opened, listed or counted among its kind. It stays in the save, and its ending still counts as found.

## Screens, zoom and fonts

On any screen, a hint or a refused Redo is brought into view, whether it was asked for by its button or its key.

**On a wide, short screen,** such as 1366 by 650, the timetable is beside the house, so that both are in view with the cards. If a larger font leaves no room for it there, it goes below the cards.

**A phone** is any screen that's under 620 pixels wide, or under 1060 wide and 560 high.

- Each tool has its icon above its word, so that all six fit in a row, and the cards leave out their summaries.
- From 320 by 544 upright, or 560 by 360 on its side, the whole toolbar stays at the top and the cards at the bottom. Those sizes grow with the font, and below them the toolbar and the cards scroll with the page.
- Where they stay, picking a card scrolls the page just far enough to show every guest between the two, and the house is drawn smaller if they wouldn't fit.
- At the usual font size, from 375 by 553 upright or 664 by 390 on its side, that leaves the tools, the prompt, the cards and every guest and bubble in view and uncovered. Smaller screens need only be playable by scrolling.
- The balloon of an announcement from the porch can overlap the parlor. In a typeface that's much wider than Liberation Serif, a refusal on the shortest phone can push the top of the tallest bubble under the toolbar.

**At any zoom up to 400%,** scrolling brings each guest, bubble, card, tool and prompt into view, uncovered.

**At any default font size from 16 to 24,** the cards stay on their sheet, with their words whole and grown with the font, and the page doesn't scroll sideways. Cards that don't fit in one row go on to another.

## What's proved

`stet prove` proves these, for any gathering and any moves. That the page follows them is only tested: what it draws, which move a click makes, what Undo goes back to, and how it reads and writes the browser's save.

- **Who knows what.** Only the insiders know on arrival, nobody is ever wrong, and nobody forgets.
- **The moves.** Each teaches all that its rule says and nothing more, so only its participants and witnesses learn anything. A move is allowed just when the evening isn't over and it has the card and the people that it needs, whether they're picked all at once or one at a time. It uses up that card, and a course unless the evening ends. One that's refused changes nothing.
- **Speaking.** Each relative is ready just when the table says, whatever everybody else knows, and never before they know that someone else knows. The news comes out just when a guest is ready and was asked or is Pip or Vivian, and whoever spoke was such a guest. An announcement teaches just what's described, to just the people in the room.
- **The endings.** Each is given just for its cause in the table, and only the best earns three peanuts. Recording one loses none and adds no other, and a gathering's peanuts are the most that it has earned.
- **The elephant.** It weighs a ton for each guest who knows and didn't hear the announcement, and its size goes up with every ton.
- **The pause.** It's in the course in which the move was made. Everyone is where they were, the card is spent, and people have learned just what the move and any announcement taught.
- **Redo.** It goes by the last move made in each course, and has one to offer unless the evening is over or none is remembered for the next course. At any earlier point of a game, it offers the move that was made there.
- **The album.** Its counts and offers are right, and so is the number after each invitation. A misspelled title in a save is never taken for an invitation.
- **Kept games.** Keeping a game keeps just its moves, or none if it's finished, and changes no other gathering's. A game comes back with all of its kept moves in order, or else begins again, and never comes back finished. Once the save has been read, no entry in it can make a gathering begin again if another has a game of it that replays.
- **No crashes in the rules.** The rules of play never panic (stop with an error), and nor does recording an ending or reading the endings and games in a damaged save. That isn't proved of the rest, such as dealing an invitation, choosing which gathering to offer or open, searching for a hint and drawing the page.

The proofs take on trust three one-line definitions in the code: what someone knows (`knows_that`), who shares a room (`is_with`) and who heard the announcement (`heard_announcement`). The plain model below checks those.

One rule is checked whenever a gathering is made: it lists no guest twice, and has insiders, who are all guests.

## What's only tested

`stet test` runs the tests, some of which need Chromium. `stet test --scripts` also measures the layout, the focus ring and the speed of the built site.

- **Which reason is given for a refusal, who speaks if two could, and whether a pause has an announcement** are compared with a separate plain model. It works out every thought and ending for itself, in the seven gatherings and thousands of made-up ones.
- **The hints** are compared with a search that takes no shortcuts, at every position of the seven and of some hundreds of made-up gatherings. The number of moves to undo is compared in random games.
- **The invitations** are all checked against their rules, and each is found by its own title. One hash pins every word and room of them. Where Next and a reload lead, the half-played list and the reading of a typed number are tested by examples.
- **That a game is read from the save and replays** is tested at every position of made-up games, and by random runs on the page. Saves are also damaged at every place in 44 ways, and each entry that wasn't touched has to come back.
- **That Redo plays its move and leads back to the same game** is tested at every move of a won game of each of the seven. When the page remembers and forgets is tested by random runs and examples.
- **The speed** is timed in Chromium with the fullest save and the three largest Banquets. The slowest step, the album, takes about 0.3 seconds. No hint in an invitation has more than 15,000 moves to try.
- **The layout** is measured on 45 sizes of phone, in four windows at eight zooms, and at five sizes of font on 14 screens. All of that is in Liberation Serif, with phones and zoom emulated. The focus ring is photographed at every stop of the Tab key on six screens.
- **All else that the page draws and says** is read back by tests. That includes the first game above, the keyboard, the thought bubbles, the goals, the warnings about slights, the words of the endings and the diary, with whom it names as witnesses.

## The code

It's all in site/src.

- **The rules** have no vars or views, and read best in this order: `family`, `knowledge`, `nerve`, `party`, `moves`, `endings` and `evening`, whose parts are in the folder evening/.
- **The puzzles** are in `gatherings`, which has the seven, and `invitations`, which numbers the ones that `dealing` makes. `advice` searches them for hints, and `calendar` decides which to offer or open.
- **What's remembered** is in `recall` for Redo, `progress` for the endings and `shelf` for the games. `salvage` reads the last two if they're damaged.
- **The page's state** is in `game`, `pause`, `saves` and `turn`, which has the card in hand and the last hint or refused Redo. `picking` turns clicks into a move, and `scrolling` follows what changes.
- **The views** are put together by `app`. Its style sheet, app.css, lists the layouts and what has to change together.
- **The tests** share their inputs through samples.tests, and their steps on the page through playing.tests. model.tests and the spec functions are kept apart from the code that they check, however alike they look.

An invitation is dealt from a seed, and deals.txt says which. The seeds were found once, by trying each in turn until one was fair, new and quick to search. For variety, every even number has the larger hand, Walter can't win a multiple of three, and Gran can win every thirtieth Supper from Supper 7. The page never searches for a seed, so changing the hints can't change a puzzle. **Never change deals.txt, or what `dealing` makes of a seed.**

The page uses Stet's look, dialog, tabs, tooltips, shortcuts, icons and extra/undo. Redo isn't extra/undo's, which brings back old positions and forgets them at a different move. The page leaves out extra/tree_view, since the thoughts have to be bubbles inside bubbles and not rows that fold, and extra/data_table, since the timetable is a row of small floor plans with nothing to sort. It has no toasts widget, because a refusal belongs beside the question that it answers, and no menu, because the gatherings share a dialog with the endings. The three kinds of invitation are a plain select, and the half-played ones a plain list of buttons, with no columns for a table to sort.
