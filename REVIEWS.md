# Reviews

## 2027-01-09, at 5ed7963
**No bug found.** This one looked where the review below didn't.

### What I tried
All of it was in the built program, on a terminal.
- 150 random maps, each with about 200 random keys and some resizing, against a separate model of the screen. The keys painted, placed, took suggestions, changed paces, undid, redid and saved. The shading, the line, the meeting, the spots, the sidebar, the title, each saved file and the copy after a hangup all agreed.
- Taking fixes until the river example was even, which took seven, and undoing them all. Searches with 200 prizes, 200 starts and 64 characters each ended within 13 seconds at 24 by 19. With 5,000 prizes at 256 by 256, Esc took 0.1 s.
- Files and folders that I couldn't write or read, a limit on a file's size, a missing folder, a name of 255 bytes, and piped input and output. Links, a folder and a pipe in the way of the copy of unsaved work.
- Ctrl-Z, followed by `fg`, `bg`, `kill`, `exit` or closing the terminal. Unsaved work survived each.
- Two editors saving at once, 15 times. One always saved, and the other asked.
- 1,500 arrows queued behind slow edits, 14 hand edits to the file, and shrinking to 1 by 1 with each dialog open.

I didn't check what README.md calls proved, since the issue left that out.

### For the owner to decide
These could hurt a user, worst first, and are in addition to the eleven below. None breaks SPEC.md.
1. **A suggestion can put a prize out of another character's reach, and the map then scores better.** On the river example, press Tab twice and `1`. B goes into the river at 10,9, where neither team's Tank can reach it. The imbalance falls from 59.0 to 40.3, and there's no warning unless I select Tank. All three of Soldier's spots for B are in the water. Should a suggestion cut nobody off, as a fix doesn't?
2. **A map can be "even" while each prize is far from it,** since prizes offset each other, as NOTES.md says. Take the first fix on the river example seven times. It's then "even for everyone", but Blue's Soldier reaches A in 88 ticks and Red's in 186, where it was 122 and 170. A map with the teams walled apart, each with one prize, is even too.
3. **Nothing tells me about the copy of unsaved work after a hangup.** Paint, close the terminal, and open the map again. It shows the old map, with no word of unsaved-arena-1.json.
4. **I don't learn that a map can't be saved until I press `s`.** A read-only file, or a new one in a folder that doesn't exist, opens as usual. There's no saving under another name, and "Not saved" doesn't say that Ctrl-C would keep a copy.
5. **Undo can change something that isn't in view, and doesn't say what.** Raise Soldier's pace on ground from 10 to 12, select Tank and press `u`. Soldier's pace is now 11, with no notice.
6. **Some rare signals lose unsaved work.** SIGUSR1, SIGUSR2, SIGALRM, SIGXCPU and SIGPWR each ended the editor with no copy. NOTES.md promises one after "a signal", which is true of SIGINT, SIGTERM, SIGHUP and SIGQUIT.
7. **Ctrl-C waits for every key that's ahead of it.** After 20 arrows with the pen down at 1024 by 1024, it took 19 seconds.
8. **An arrow that's split by a slow connection can edit the map.** With the cursor on A, I sent Shift-Right with a pause of 0.2 s after its first byte or its second. The rest was read as `1`, `2` and `C`, which moved the prize and selected Diver.
9. **The copy of a private map isn't private.** The map's file had mode 600, and the copy after Ctrl-C had 644.

## 2027-01-09, at 41b471a
**No bug found.**

### What I tried
All of it was in the built program, on a terminal.
- 200 random small maps, loaded one after another with `l`, against a separate model written from NOTES.md. The listed fixes and their order, the imbalance after taking one, and the saved table all agreed.
- `l` on 26 odd or damaged files, such as a byte order mark, UTF-16, the map twice over, repeated fields, huge numbers and deep nesting. Names with control characters, emoji and wide letters.
- A file that was deleted or replaced while open, a link that was retargeted or replaced, a replaced folder, a pipe, and odd file names.
- `l` in the help, the paces and the questions, bursts of keys, a paste, and terminals down to 20 by 5. Ctrl-C at the question about loading, SIGTERM just after `l`, and a hangup each kept my unsaved map.
- 1024 by 1024, 65,535 by 16 and its transpose, 20,000 prizes, 30,000 starts and 2,000 characters. Loading, saving and stopping a search each took under a second. Twenty loads at 1024 by 1024 peaked at 205 MB.

I didn't try a file that I lack permission to write, since I ran as root.

### For the owner to decide
These could hurt a user, worst first. None breaks SPEC.md, and README.md or NOTES.md names all but the last three.
1. **`l` can drop saved work that only the screen still has.** Paint, press `s`, and then save an older copy of the file from the other window, with a prize renamed. `l` says "Loaded from the file.", the painting is gone, and `u` says "Nothing to undo." That's easy to do with the file open in a text editor. `q` doesn't ask there either. Should a load be undoable, or keep a copy of the map that it replaces?
2. **It does so even while the title says "(unsaved)".** Paint, save, delete the file and press `l`, which fails. Put the river example in its place, and `l` replaces the only copy of my map without asking, though `q` would have asked.
3. **`l` clears redo without asking.** Paint two walls, undo both to compare, and press `l`. `U` says "Nothing to redo."
4. **A hangup loses unsaved work if the working folder can't take the copy.** I removed that folder, painted and closed the terminal. No copy was made, though the map's own folder could have taken one.
5. **A prize that nobody reaches doesn't count against a map.** With one row of Red, ground, Blue, wall and a prize, `f` says "Already even for everyone."
6. **A diagonal line of mud that's one cell thick slows nobody.** Soldier crosses one in 14 ticks, as on plain ground.
7. **Finding fixes is slow on a map of middling size.** It took 50 seconds at 64 by 64.
8. **A long prize name hides the whole map on a narrow terminal,** as "Rocket launcher N" does at 44 columns.
9. **A character with no `water` field loads as unable to swim.** The only notice is that the times are out of date, and `s` then writes `"water":null`. That's easy to miss when adding a character by hand.
10. **Characters' names are cut at 12 columns, however wide the sidebar is.** "Heavy Gunner A" and "Heavy Gunner B" both show as "Heavy Gunne…".
11. **A save breaks a hard link.** The file's other name keeps the old map, with no warning. Symbolic links are followed.

### What's called proved
In a scratch copy I made five slips at once, and `stet prove` still passed. I didn't run the tests on it. The committed program has none of them, and README.md now says that these jobs are only tested.
- `l` forgets the cursor, the character and the brush.
- `l` reads a different file.
- `d` asks again, and never loads over unsaved changes.
- `f` uses the first character, and not the selected one.
- A save writes over someone else's change without asking.
