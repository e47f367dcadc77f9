# Fair Arena Painter

Paint a lopsided multiplayer map in the terminal, and see where the teams would first meet and which side reaches each prize sooner.

    stet build
    tmp/main examples/river.json                # opens a map
    tmp/main mine.json --width 40 --height 30   # starts a new one

The ground is shaded red or blue by which team arrives first, for the selected character. `●` is the line where they meet, and `✕` is the first meeting. The sidebar scores the map for every character, and lists the arrival times at each prize. To even out a prize, press Tab until you're on it, and then the digit of a suggested spot.

| Keys | What they do |
|-|-|
| arrows | Move the cursor, five cells with Shift |
| `g` `w` `m` `a` | Paint ground, wall, mud or water |
| `j` | Paint a jump pad, or turn it |
| Space | Lower or lift the pen, which paints as you move |
| `r` `b` `p` `x` | Place a Red start, a Blue start or a prize, or remove one |
| Tab, `1` `2` `3` | Go to the next prize, and move it to a suggested spot |
| `c` `C` `e` | Select the next or previous character, or edit their speed |
| `u` `U` | Undo or redo |
| `s` `q` `?` | Save, quit or show help |

A map is saved as JSON, with a table of each character's arrival times at each prize. To add or rename characters, or to name prizes, edit that file. Its terrain is `.` ground, `#` wall, `%` mud, `~` water and `^ > v <` jump pads. [NOTES.md](NOTES.md) has the rules for moving and scoring.

Each edit times the whole map again. With four characters that takes about 10 ms at 64 by 64, 0.1 s at 256 by 256, and 1.5 s and 250 MB at 1000 by 1000.

## What's proved
- Each arrival time is that of a real path of legal moves, no such path is quicker, and a cell has no time only if no path leads there.
- No move enters a wall or squeezes diagonally between two that touch, and only a jump pad skips a cell. No start or prize is in a wall.
- Taking a suggestion leaves that prize with a narrower gap for the selected character, as timed on the new map. The search for spots finds one whenever a free cell nearby would narrow it.
- A map that's perfectly mirrored, with the teams' starts swapped, scores as exactly level and even for any character. That covers left to right, top to bottom, either diagonal and a half turn.
- The times and scores that the editor holds always belong to the map as it is now.

## What's only tested
- What each move costs, and which other moves are legal. The times are compared with a slow, separate model on random maps.
- The score of a map that isn't mirrored, the meeting line, the first meeting and which suggestions are shown, in what order.
- The screen, the keys and undo.
- Saving and opening, including the saved table, and that unsaved work survives Ctrl-C, a signal, a failed save and a second editor.
