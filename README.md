# Fair Arena Painter

Paint a lopsided multiplayer map in the terminal, and see where the teams would first meet and which side reaches each prize sooner.

    stet build
    tmp/main examples/river.json                # opens a map
    tmp/main mine.json --width 40 --height 30   # starts a new one

A new map may have 1,048,576 cells at most, which is 1024 by 1024, and a side may be up to 65,535. A file that exists opens whatever its size.

The ground is shaded red or blue by which team arrives first, for the selected character. `●` is the line where they meet, and `✕` is the first meeting. The sidebar scores the map for every character, and lists the arrival times at each prize. To even out a prize, press Tab until you're on it, and then the digit of a suggested spot. Everyone who can reach the prize can reach those spots too.

The Fairness panel also shows the imbalance, which adds up how far each character's two tilts go over 3%. It's 0.0 just when the map is even for everyone. Press `f` to find the prize's move, the start's move and the painted cell that each lower it most, without cutting anyone off. Up and Down preview them, Enter takes one and Esc goes back. Esc also stops a long search, and offers the best so far.

| Keys | What they do |
|-|-|
| arrows | Move the cursor, five cells with Shift |
| `g` `w` `m` `a` | Paint ground, wall, mud or water |
| `j` | Paint a jump pad, or turn it |
| Space | Lower or lift the pen, which paints as you move |
| `r` `b` `p` `x` | Place a Red start, a Blue start or a prize, or remove one |
| Tab, `1` `2` `3` | Go to the next prize, and move it to a suggested spot |
| `f` | Find fixes that even the map for everyone |
| `c` `C` `e` | Select the next or previous character, or edit their speed |
| `u` `U` | Undo or redo |
| `l` | Load the file again |
| `s` `q` `?` | Save, quit or show help |

A map is saved as JSON, with a table of each character's arrival times at each prize. To add or rename characters, or to name prizes, edit that file and press `l`. Each character needs a `name`, and a pace for each of `ground`, `mud` and `water`. `"water":null` means that they can't swim. If an edit leaves the table out of date, the map loads or opens as unsaved, and `s` writes the new times. Its terrain is `.` ground, `#` wall, `%` mud, `~` water and `^ > v <` jump pads. [NOTES.md](NOTES.md) has the rules for moving and scoring.

`l` keeps your cursor, character and brush, and lifts the pen. A load that changes the map is one step of undo, so `u` brings back the map that you had, even if the size or the cast differs. If it would replace changes that you haven't saved, it asks first: `d` discards them, and Esc keeps them. If the file can't be loaded, the editor says why and keeps your map, which then counts as unsaved. Mend the file and press `l` again. A load, or undoing one, takes as long as opening, and holds both maps' times for a moment, which is about a second and 200 MB for four characters at 1024 by 1024. Undo then keeps about 4 MB for each load at that size.

Each edit times the whole map again. With four characters that takes about 10 ms at 64 by 64, 0.1 s at 256 by 256, and 1.5 s and 250 MB at 1000 by 1000. Undo has no limit, and keeps only what each edit changed, which is under a kilobyte for a painted cell. Painting 10,240 cells of a 256 by 256 map leaves the editor at about 30 MB.

A search for fixes times the map again for nearly every change that it tries. With four characters that takes under a second on the river example, about a minute at 64 by 64, and hours at 256 by 256, where one prize and two starts take the first six seconds. Esc stops it in 0.1 s there, even with 64 characters, and in 0.5 s at 1024 by 1024. It keeps the times of the best fixes, so it can take a few times the editor's usual memory.

## What's proved
The proofs assume that memory doesn't run out, which it does long before the largest map that a file can hold. A map "counts as saved" when the title has no "(unsaved)". That goes by what the editor last read or wrote, so something else may have changed the file since.

Moving and timing
- A move is allowed exactly when the rules in NOTES.md allow it, and takes the ticks that they give. [src/move_rules.stet](src/move_rules.stet) has those rules, written apart from the code.
- Each arrival time is that of a real path of legal moves, no such path is quicker, and a cell has no time only if no path leads there.
- No move enters a wall or squeezes diagonally between two that touch, and only a jump pad skips a cell. No start or prize is in a wall.
- A straight or diagonal line right across the map, of wall or of water that a character can't swim, keeps a team on its own side unless that side has a jump pad.
- Timing and scoring any map ends, and never panics or overflows.

Meeting and scoring
- Each cell goes to the team that arrives first.
- The first meeting is the earliest tick at which both teams can be on one cell, and has just the cells that tie for it. There's none only if they can never meet.
- The line takes just the closer side of each border, or both sides if they're equal. A border is between two cells that share an edge, so a diagonal step or a jump may cross without touching the line. It would be the same if the teams changed sides.
- A map that's perfectly mirrored, with the teams' starts swapped, scores as exactly level and even for any character. That covers left to right, top to bottom, either diagonal and a half turn.
- No cell or prize counts for the team that's second, and a map is called even exactly when both of its tilts are within 3%. A team is never called ahead while either tilt is over 3% against it. Averaging the tilts of a lopsided map is only tested.

Editing
- The times, scores and first meeting that the editor holds always belong to the map as it is now.
- Taking a suggestion moves that prize, changes nothing else on the map, and leaves it with a narrower gap for the selected character, as timed on the new map. Each character on each team who reached the prize still does. One is offered whenever a free cell within four columns and rows would narrow the gap and keep the prize in their reach. Neither finding nor taking one panics.
- Undo and redo each go one step through the same history of maps, and lose none. Each gives back just the terrain, starts, prizes and characters that the map had then. Whatever is done, undoing all of it gives the map that was opened, across any loads.
- The cursor is always on the map.
- No new map has over 1,048,576 cells. That those within the limit open is only tested.

Fixes
- The imbalance is zero just when the map is even for every character, and adding it up never overflows. Its size otherwise is only tested.
- A fix is always a prize's move, a start's move or a painted cell, within the limits in NOTES.md. That the search tries every one, and picks the best, is only tested.
- A prize's move narrows its gap for one character. That it's the selected one is only tested.
- Every change is checked before it's offered, and one that passes lowers the imbalance and cuts nobody off, by the exact times on the map that it leaves.
- Taking a fix makes just that change to the map as it is now, as one step of undo, and never panics. It leaves the imbalance that was found for it, the cursor on its cell and the brush as it was. That the list shows that number is only tested.
- Looking, stopping, choosing and going back leave the map, the cursor, the brush, undo and redo as they were. Of the fixes' keys, only Enter changes any of those. A save or a rescued copy is of that map, and never of a preview.

Saving
- The table that's written has one row for each character at each prize, with the exact times on the map that's saved beside it.
- The terrain, starts, prizes and characters that are written are the map's, and never read back as a different map.
- Both of those are about what the editor sets out to write. Turning that into JSON, getting it into the file and opening it again are only tested.
- A file that's opened counts as saved only if its table, as read from the JSON, has just the rows that a save would write. That a right table is accepted, in any order, is only tested.
- `q` only quits if the map counts as saved, or on `n` to discard it. After a save fails, on a disk error or because someone else has changed the file, no map counts as saved.
- If the editor ends by Ctrl-C, a signal (SIGINT, SIGTERM, SIGHUP or SIGQUIT) or a terminal error while the map counts as unsaved, it tries to save a copy of that map, unless it's killed first. That the copy gets written is only tested.
- Only `o` gives a save permission to overwrite someone else's change. That a save notices such a change, and stops to ask, is only tested.
- Opening and loading only read, the copy of unsaved work never replaces a file, and nothing but those and saving touches one.

Loading
- A load uses the same code as opening. One that goes through leaves the editor with the map that was read, and its exact times. That `l` reads the right file, and loads a valid one, is only tested.
- No save or load puts the map on the screen, or any before it, beyond undo. Loading a different map is one step and clears redo, and loading the same map leaves undo and redo alone.
- A load that fails, or stops to ask, leaves the map, undo, redo, the cursor and the brush as they were. After one fails, no map counts as saved, unless it's a new one that has never had a file.
- If you've changed the map since it was opened, loaded or saved, a load only replaces those changes on `d`. That `l` also asks after a failed save, and doesn't ask otherwise, is only tested.
- A load, and undoing or redoing one, leaves the cursor on its cell, or the nearest if the map has shrunk. It selects the character of the same name, or else the first, keeps the brush and lifts the pen.
- Nothing is loaded while fixes are being looked for or chosen from.

## What's checked at run time
- An edit never changes the size of the map or the number of characters. One that did would panic, and be taken back.

## What's only tested
- The score of a map that isn't mirrored, and which suggestions are shown, in what order. These are compared with slow, separate models on random maps, as are the times, the first meeting, the line and the table in the JSON.
- The screen, what each key does, and how much one undo takes back. That includes that the meeting and the line are always marked, that no number is cut short without a sign or put out of line, and that a prize's name never costs a digit of a time, a score or a suggested spot. Long random runs of keys are undone and redone, and saved and opened again.
- Which fixes are offered, and in what order, which is compared with a slow model on random maps. Also the order of the search, that it ends without a panic, the preview, that other keys do nothing meanwhile, and how soon Esc, Ctrl-C or a signal stops it.
- What the line under the map says after `l`, and that a later save warns about just the changes since the load. After random keys, a load is compared with opening the same file. Random edits, saves, loads, undos and redos are compared with a plain list of maps.
- That what undo keeps for an edit doesn't grow with the map's size, and that it keeps no times for a load.
- That a save leaves the old map or the new one after a power cut or a disk error at any point.
- That unsaved work survives Ctrl-C, any of those four signals, several of those, one that comes while the editor is busy, a failed save, a full disk and a second editor.
- That a damaged file never causes a panic, and that an invalid one is refused with its reason. That includes one that leaves out any field of the map. Opening gives the same reason as `l`, with none of the file's control characters.
