# Fair Arena Painter

Fair Arena Painter is a terminal editor for a game's designer who wants a lopsided multiplayer map that still plays evenly. You paint walls, mud, water and jump pads, and place each team's starts and the prizes. It shows where the teams would first meet and which side reaches each prize sooner, suggests how to even that out, and saves the map with a table of arrival times.

## Even out a prize
Build the editor, and open a copy of the river example on a terminal of at least 80 by 24.

    stet build
    cp examples/river.json tmp/river.json
    tmp/main tmp/river.json

1. The Fairness panel shows `Imbalance    59.0`, where 0.0 would be even for everyone. The Prizes panel lists how many ticks each team's Soldier takes to reach each prize.
2. Press Tab twice to go to prize B. Its row reads `68   194  Red +126`, so Red gets there 126 ticks before Blue. Three fairer spots are listed under it, and numbered on the map.
3. Press `1` to move B to the first of them, at 10,7. Its row now reads `104   146  Red +42`, and the imbalance is 37.4.
4. Press `1` again to move it on to 12,7. Its row reads `124   126  Red +2`. The imbalance is 40.8, which is a little higher, because B was offsetting Blue's lead at the other two prizes.
5. Press `s`. The editor says "Saved, with the table of arrival times.", and `q` then quits.

The table in tmp/river.json now has the row `{"character":"Soldier","prize":"B","red":124,"blue":126}`.

To start a new map, name a file that doesn't exist yet. It's 24 by 19 unless you give a size.

    tmp/main tmp/mine.json --width 40 --height 30

A new map may have 1,048,576 cells at most, which is 1024 by 1024, and a side may be up to 65,535. A file that exists opens whatever its size, if there's memory for it.

## Getting back unsaved work
If you press Ctrl-C or close the terminal before you've saved, your map's file is left as it was, and your unsaved work is in unsaved-arena-N.json in the working folder. That's the folder that you started the editor from, and N is the first number from 1 that wasn't taken. Open it like any other map:

    tmp/main unsaved-arena-1.json

`s` then saves to that copy, so quit and move it over your map's file if you want it there. The editor also keeps a copy after SIGINT, SIGTERM, SIGHUP or SIGQUIT. If it can't write the copy, it prints the map instead.

## The screen and the keys
The ground is shaded red or blue by which team arrives first, for the selected character. `●` is the line where they meet, and `✕` is the first meeting.

The Fairness panel scores the map for every character. A character has two tilts, which say how far the ground and the prizes favor one team, and the map is even for them if neither is over 3%. The imbalance adds up how far each character's two tilts go over 3%, either way. [NOTES.md](NOTES.md) has the rules for moving and scoring.

| Keys | What they do |
|-|-|
| arrows | Move the cursor, five cells with Shift |
| `g` `w` `m` `a` | Paint ground, wall, mud or water |
| `j` | Paint a jump pad, or turn it |
| Space | Lower or lift the pen, which paints as you move |
| `r` `b` `p` `x` | Place a Red start, a Blue start or a prize, or remove one |
| Tab, `1` `2` `3` | Go to the next prize, and move it to a suggested spot |
| `f` | Find fixes that even the map for everyone |
| `c` `C` `e` | Select the next or previous character, or edit their speed |
| `u` `U` | Undo or redo, as far back as when you opened the file |
| `l` | Load the file again |
| `s` `q` `?` | Save, quit or show help |

Press `f` to find the prize's move, the start's move and the painted cell that each lower the imbalance most, without cutting anyone off. Up and Down preview them, Enter takes one and Esc goes back. Esc also stops a long search, and offers the best so far.

## Editing the file by hand
A map is saved as JSON, with a table of each character's arrival times at each prize. Its terrain is `.` ground, `#` wall, `%` mud, `~` water and `^ > v <` jump pads. To add or rename characters, or to name prizes, edit that file and press `l`. Each character needs a `name`, and a pace for each of `ground`, `mud` and `water`. `"water":null` means that they can't swim. If an edit leaves the table out of date, the map loads or opens as unsaved, and `s` writes the new times.

`l` keeps your cursor, character and brush, and lifts the pen. A load that changes the map is one step of undo, so `u` brings back the map that you had, even if the size or the cast differs. If it would replace changes that you haven't saved, it asks first: `d` discards them, and Esc keeps them. If the file can't be loaded, the editor says why and keeps your map, which then counts as unsaved. Mend the file and press `l` again.

## What's proved
Everything in this section is proved, so long as memory doesn't run out, which it does long before the largest map that a file can hold. What the proofs leave out is in [the next section](#whats-only-tested).

A map "counts as saved" when the title has no "(unsaved)". That goes by what the editor last read or wrote, so something else may have changed the file since.

### Moving and timing
- A move is allowed exactly when the rules in NOTES.md allow it, and takes the ticks that they give. [src/move_rules.stet](src/move_rules.stet) has those rules, written apart from the code.
- Each arrival time is that of a real path of legal moves, no such path is quicker, and a cell has no time only if no path leads there.
- No move enters a wall or squeezes diagonally between two that touch, and only a jump pad skips a cell. No start or prize is in a wall.
- A straight or diagonal line right across the map, of wall or of water that a character can't swim, keeps a team on its own side unless that side has a jump pad.
- Timing and scoring any map ends, and never panics or overflows.

### Meeting and scoring
- Each cell goes to the team that arrives first.
- The first meeting is the earliest tick at which both teams can be on one cell, and has just the cells that tie for it. There's none only if they can never meet.
- The line takes just the closer side of each border, or both sides if they're equal. A border is between two cells that share an edge, so a diagonal step or a jump may cross without touching the line. It would be the same if the teams changed sides.
- A map that's perfectly mirrored, with the teams' starts swapped, scores as exactly level and even for any character. That covers left to right, top to bottom, either diagonal and a half turn.
- No cell or prize counts for the team that's second, and a map is called even exactly when both of its tilts are within 3%. A team is never called ahead while either tilt is over 3% against it.
- The imbalance is zero just when the map is even for every character, and adding it up never overflows.

### Editing
- The times, scores and first meeting that the editor holds always belong to the map as it is now.
- Taking a suggestion moves that prize, changes nothing else on the map, and leaves it with a narrower gap for the selected character, as timed on the new map. Each character on each team who reached the prize still does.
- A suggestion is offered whenever a free cell within four columns and rows would narrow the gap and keep the prize in their reach. Neither finding nor taking one panics.
- No edit changes the size of the map or the number of characters.
- Undo and redo each go one step through the same history of maps, and lose none. Each gives back just the terrain, starts, prizes and characters that the map had then. Whatever is done, undoing all of it gives the map that was opened, across any loads.
- The cursor is always on the map.
- No new map has over 1,048,576 cells.

### Fixes
- A fix is always a prize's move, a start's move or a painted cell, within the limits in NOTES.md. A prize's move narrows its gap for one character.
- Every change is checked before it's offered, and one that passes lowers the imbalance and cuts nobody off, by the exact times on the map that it leaves.
- Taking a fix makes just that change to the map as it is now, as one step of undo, and never panics. It leaves the imbalance that was found for it, the cursor on its cell and the brush as it was.
- Looking, stopping, choosing and going back leave the map, the cursor, the brush, undo and redo as they were. Of the fixes' keys, only Enter changes any of those. A save or a rescued copy is of that map, and never of a preview.

### Saving
- The table that the editor sets out to write has one row for each character at each prize, with the exact times on the map that's saved beside it.
- The terrain, starts, prizes and characters that it sets out to write are the map's, and describe no other map.
- A file that's opened counts as saved only if its table, as read from the JSON, has just the rows that a save would write.
- `q` only quits if the map counts as saved, or on `n` to discard it. After a save fails, on a disk error or because someone else has changed the file, no map counts as saved.
- If the editor ends by Ctrl-C, one of the four signals above or a terminal error while the map counts as unsaved, it tries to save a copy of that map, unless it's killed first.
- Only `o` gives a save permission to overwrite someone else's change.
- Opening and loading only read, the copy of unsaved work never replaces a file, and nothing but those and saving touches one.

### Loading
- A load uses the same code as opening. One that goes through leaves the editor with the map that was read, and its exact times.
- No save or load puts the map on the screen, or any before it, beyond undo. Loading a different map is one step and clears redo, and loading the same map leaves undo and redo alone.
- A load that fails, or stops to ask, leaves the map, undo, redo, the cursor and the brush as they were. After one fails, no map counts as saved, unless it's a new one that has never had a file.
- If you've changed the map since it was opened, loaded or saved, a load only replaces those changes on `d`.
- A load, and undoing or redoing one, leaves the cursor on its cell, or the nearest if the map has shrunk. It selects the character of the same name, or else the first, keeps the brush and lifts the pen.
- Nothing is loaded while fixes are being looked for or chosen from.

## What's only tested
Nothing in this section is proved. Tests check it on examples, and often on random maps and keys too.

### The screen
- Tests check what the screen shows and what each key does. The meeting and the line are always marked, and no number is put out of line or cut short without a sign.
- A prize's name never costs a digit of a time, a score or a suggested spot.

### Meeting and scoring
- The tilts of a map that isn't mirrored are averaged correctly, and an imbalance that isn't zero has the right size. Both are compared with slow, separate models on random maps, as are the times, the first meeting and the line.

### Editing
- The best suggestions are the ones shown, in the right order. They're compared with a slow model on random maps.
- One undo takes back one edit, and what it keeps for that doesn't grow with the map's size. Long random runs of keys are undone and redone.
- A new map that's within the limit opens.

### Fixes
- The search tries every change, in the right order, and ends without a panic. It offers the best of each kind, and those are compared with a slow model on random maps.
- The character whose gap a prize's move narrows is the selected one.
- The list shows the imbalance that was found for each fix, and the preview shows its map.
- Other keys do nothing meanwhile, and Esc, Ctrl-C or a signal soon stops the search.

### Saving
- The map and its table are turned into JSON, reach the file and open again as they were. The table in the JSON is compared with a slow model, and maps are saved and opened again after long random runs of keys.
- A right table is accepted, in any order.
- A save notices that someone else has changed the file, and stops to ask.
- A save leaves the old map or the new one after a power cut or a disk error at any point.
- The copy of unsaved work gets written. That work survives Ctrl-C, any of the four signals, several of those, one that comes while the editor is busy, a failed save, a full disk and a second editor.
- A damaged file never causes a panic, and an invalid one is refused with its reason. That includes one that leaves out any field of the map. Opening gives the same reason as `l`, with none of the file's control characters.

### Loading
- `l` reads the right file, loads a valid one, and says under the map what came of it. After random keys, a load is compared with opening the same file.
- `l` also asks after a failed save, and doesn't ask when you have no work to lose.
- A later save warns about just the changes since the load.
- Undo keeps no times for a load. Random edits, saves, loads, undos and redos are compared with a plain list of maps.

## Speed and memory
These were measured with four characters.

Each edit times the whole map again. That takes about 10 ms at 64 by 64, 0.1 s at 256 by 256, and 1.5 s and 250 MB at 1000 by 1000. Undo has no limit, and keeps only what each edit changed, which is under a kilobyte for a painted cell. Painting 10,240 cells of a 256 by 256 map leaves the editor at about 30 MB.

A load, or undoing one, takes as long as opening, and holds both maps' times for a moment, which is about a second and 200 MB at 1024 by 1024. Undo then keeps about 4 MB for each load at that size.

A search for fixes times the map again for nearly every change that it tries. That takes under a second on the river example, about a minute at 64 by 64, and hours at 256 by 256, where one prize and two starts take the first six seconds. Esc stops it in 0.1 s there, even with 64 characters, and in 0.5 s at 1024 by 1024. It keeps the times of the best fixes, so it can take a few times the editor's usual memory.
