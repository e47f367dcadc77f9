# Reviews

## 2027-01-09, at 41b471a
**No bug found.**

### What I tried
All of it was in the built program, on a terminal.
- 200 random small maps, loaded one after another with `l`, against a separate model written from NOTES.md. The listed fixes and their order, the imbalance after taking one, and the saved table all agreed.
- `l` on 26 odd or damaged files, such as a byte order mark, UTF-16, the map twice over, repeated fields, huge numbers and deep nesting. Names with control characters, emoji and wide letters.
- A file that was deleted or replaced while open, a link that was retargeted or replaced, a replaced folder, a pipe, and odd file names.
- `l` in the help, the paces and the questions, bursts of keys, a paste, and terminals down to 20 by 5. Ctrl-C at the question about loading, SIGTERM just after `l`, and a hangup each kept my unsaved map.
- 1024 by 1024, 65,535 by 16 and its transpose, 20,000 prizes, 30,000 starts and 2,000 characters. Loading, saving and stopping a search each took under a second. Twenty loads at 1024 by 1024 peaked at 205 MB.

I didn't try a file that I lack permission to write, since I ran as root.

### For the owner to decide
These could hurt a user, worst first. None breaks SPEC.md, and README.md or NOTES.md names all but the last three.
1. **`l` can drop saved work that only the screen still has.** Paint, press `s`, and then save an older copy of the file from the other window, with a prize renamed. `l` says "Loaded from the file.", the painting is gone, and `u` says "Nothing to undo." That's easy to do with the file open in a text editor. `q` doesn't ask there either. Should a load be undoable, or keep a copy of the map that it replaces?
2. **It does so even while the title says "(unsaved)".** Paint, save, delete the file and press `l`, which fails. Put the river example in its place, and `l` replaces the only copy of my map without asking, though `q` would have asked.
3. **`l` clears redo without asking.** Paint two walls, undo both to compare, and press `l`. `U` says "Nothing to redo."
4. **A hangup loses unsaved work if the working folder can't take the copy.** I removed that folder, painted and closed the terminal. No copy was made, though the map's own folder could have taken one.
5. **A prize that nobody reaches doesn't count against a map.** With one row of Red, ground, Blue, wall and a prize, `f` says "Already even for everyone."
6. **A diagonal line of mud that's one cell thick slows nobody.** Soldier crosses one in 14 ticks, as on plain ground.
7. **Finding fixes is slow on a map of middling size.** It took 50 seconds at 64 by 64.
8. **A long prize name hides the whole map on a narrow terminal,** as "Rocket launcher N" does at 44 columns.
9. **A character with no `water` field loads as unable to swim.** The only notice is that the times are out of date, and `s` then writes `"water":null`. That's easy to miss when adding a character by hand.
10. **Characters' names are cut at 12 columns, however wide the sidebar is.** "Heavy Gunner A" and "Heavy Gunner B" both show as "Heavy Gunne…".
11. **A save breaks a hard link.** The file's other name keeps the old map, with no warning. Symbolic links are followed.

### What's called proved
In a scratch copy I made five slips at once, and `stet prove` still passed. I didn't run the tests on it. The committed program has none of them, and README.md now says that these jobs are only tested.
- `l` forgets the cursor, the character and the brush.
- `l` reads a different file.
- `d` asks again, and never loads over unsaved changes.
- `f` uses the first character, and not the selected one.
- A save writes over someone else's change without asking.
