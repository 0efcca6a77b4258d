# Nobody Mention the Elephant

Pemberton's Pickles is being sold. Half the family knows, nobody will say so, and the elephant in the parlor gains a ton for each of them. In seven short puzzles, you steer a gathering until somebody dares to say it out loud.

    stet run --watch    # serves it at http://127.0.0.1:8080
    stet prove          # proves the claims
    stet test           # runs the tests, some of which need Chromium

It's a page of HTML and SVG, written in Stet. Stet's pages are experimental, and this one has been tried only in Chromium.

## How to play

Choose a move, and then the people who make it. Each move takes one course, and people change rooms between courses, as the strip under your cards shows.

- **A whisper** tells one person, and makes the two allies. Anyone in the room who already knows will notice it.
- **A glance** reaches the next room, but means something only to a person who knows.
- **A remark** is overheard by the whole room, and nobody can tell who else heard it.
- **A toast** makes the news public, if the speaker has the nerve.

Pick a face to read that relative's nested thoughts, and what it would take for them to speak. There are seven endings. The best needs a toast when everyone is in the room, everyone knows already, and nobody proud heard last. Undo is free, and Hint gives a next move from wherever you are. The browser keeps the endings that you've reached, but not a game that's half played.

## The rules that it keeps

These are proved.

- **A private exchange changes only what its participants and witnesses know,** three levels deep. A whisper reaches the pair and those in the room who already know. A glance reaches only the pair, and teaches nothing to a receiver who's in the dark. A remark reaches the room, and nobody learns who overheard it. Over a whole turn, nobody else learns anything unless they hear an announcement.
- **Nobody is ever wrong** about who knows, and no exchange makes anyone forget.
- **Each relative decides to speak from their own view.** Changing what everybody else knows doesn't change the decision. Each is ready just when their own rule is met, and never before they know that someone else knows. At each chance to speak, the news comes out just if a guest is ready, and has been asked or doesn't wait to be.
- **A public announcement informs exactly the people in the room.** They all know that they all know that they all know, and nothing else changes in anyone's mind.
- **Until the news is out, the elephant weighs a ton for each guest who knows.**
- **The best ending** is given only if every guest knows that every other knows that they know.

These are only tested.

- Just what a whisper's witnesses learn, the names that Felix passes on, and the elephant's weight after an announcement. Generated games are compared, thought by thought, with a separate plain model.
- Which moves are refused, when the chances to speak come, who heard last, and so which ending a game gets.
- That every gathering can be won by following the hints. That a hint gives up only when there's no way to win is checked at every position of the first two gatherings, and not in the others.
- All that the page draws and says, the keyboard, the phone's layout, Undo and saving.

## Where the brief was silent

- An ally is someone who, as you know, knows that you know.
- Gran and Vivian resent really being last, since the family compares notes afterward. A tie for last place counts.
- Pip and Vivian speak unasked, as soon as they're ready and have company. Any announcement ends the evening.
- Someone who knows, and misses the announcement, is still keeping quiet. So some elephant is left.

## The code

It's all in site/src. The rules have no vars or views, and read best in this order: `family`, `knowledge`, `nerve`, `party`, `moves`, `endings` and `evening`. `gatherings` has the puzzles, and `advice` searches them for hints. `game` has the page's state, and `app` puts the views together.

The page uses Stet's look, dialog, tabs, tooltips, shortcuts, icons and extra/undo. It leaves out extra/tree_view, since the thoughts have to be bubbles inside bubbles and not rows that fold, and extra/data_table, since the timetable is a row of small floor plans with nothing to sort. It has no toasts widget, because a refusal belongs beside the question that it answers, and no menu, because the gatherings share a dialog with the endings.
