# Notes

## Open questions about the spec
None.

## Rules that must always hold
1. An arrival time is the exact whole number of ticks along the quickest legal path, and a place has no time only if no path leads there.
2. Nobody squeezes diagonally between touching walls, or stands in one.
3. A suggested move always narrows the gap for the selected character, and never takes the prize out of the reach of any character on either team. One is offered whenever a free cell within four columns and rows would do.
4. A perfectly mirrored map always scores as even.
5. The times that I see and save belong to the map as it is now, and not as it was before my last edit.
6. A saved map opens just as I left it, and my work isn't thrown away or written over without asking. So `q` and `l` ask before they give up changes that I haven't saved, and `s` asks if something else has changed the file since it was opened, loaded or saved.
7. A file that I open counts as saved only if its table has exactly its map's times.
8. A prize's name never costs me a digit that I could see if it took only three columns. That means a digit of a time, a gap, a score, the cursor's place, a suggested spot or the list of fixes, and not one in a name.
9. Undo and redo reach every map since I opened the file, across loads, exactly as it was and with its own times.
10. Taking a fix always lowers the imbalance, to exactly the number that was listed.
11. A fix never cuts anyone off. Each character on each team still reaches every prize and cell that they did, apart from the cell that's painted or that a start leaves, and a prize that's moved is reached where it ends up.
12. A fix that I haven't taken is never in my map, my file or a rescued copy.
13. After a load, the map and its times are just those that opening the file would show.
14. A load that fails leaves my map, undo, redo, my place and the pen as they were. The map then counts as unsaved, unless it's a new one that has never been in a file.

## Other rules
Moving
- There are two teams. Each may have any number of starts, and arrives from the nearest. Starts and prizes are in nobody's way.
- A character steps in eight directions. A step takes their pace for the cell that it enters, which is 1 to 65,535 ticks. A pad is walked on like ground.
- A diagonal step takes 1.4 times that, rounded up. It doesn't pay for the cells beside it, and may cut past one wall's corner.
- A pad points one of four ways, and offers a jump of four cells over anything, which nobody has to take. A jump takes 12 ticks for everyone, and needs a landing that the character can stand on.
- Water is a wall to a character who can't swim, so they can't slip through a diagonal river. They can climb out of a start that's in it.

Scoring
- The ground's tilt is the difference between the teams' shares of the cells that anyone reaches.
- A prize's tilt is its gap divided by the sum of its two times, or 100% if only one team reaches it. The prizes' tilt is the average over those that anyone reaches, so one that favors Red offsets one that favors Blue. Tilts are cut to a tenth of a percent, toward zero.
- A map is "split" if the ground tilts over 3% to one team and the prizes over 3% to the other.

The screen
- On a start, a prize or a suggested spot, the mark for the meeting or the line takes the cell's right half. A prize's name that doesn't fit in the left half shows as `…`.
- In every row of the list of prizes, including the suggested spots', each time ends under the last letter of its heading, and each gap begins under "First". The rows of the list of fixes line up too.
- The sidebar widens to show each time and gap whole, and each prize's name up to 16 columns. A longer name ends in `…`, and so does a row that the terminal is too narrow for. A tab in a name shows as a space.
- The sidebar's names give way only for rule 8, and in a preview to keep the cursor's cell in view. So on a narrow terminal a long one can hide the map, or cut the title.
- With the cursor on a prize, the line under the map ends with its name. There and in the list of fixes, a name is cut only if the terminal is too narrow for its row.

Suggestions
- There are up to three, even across a wall. The smallest gap comes first, and then the nearest. If there are none, the list says "No better spot nearby."
- Both teams reach every suggested spot with the selected character, which counts as narrower than a prize that only one reaches. A prize that neither reaches with that character has no gap, so no suggestion or fix moves it.

Fixes
- A fix moves a prize or a start to empty plain ground within four columns and rows, or paints ground, wall, mud or water on any cell that has no start, prize or pad. A prize's move must narrow its gap for the selected character.
- Ties for the best fix of a kind go to the shorter move in a straight line, then the first new cell in reading order, then the first old cell, then ground, wall, mud and water in order.
- The search tries prizes, then starts, then paint, each outward from the cursor in a straight line, and shows its progress under the map. If Esc stops it, the list says "Stopped early".
- With nothing to offer, the line under the map gives the first that applies of "Place a start for each team first.", "Already even for everyone.", "Stopped before a fix was found." and "No single change helps."
- The fixes are listed under the map, by least imbalance, and on a tie as prize, start, paint. Up and Down choose one, from the first, and stop at the ends.
- The screen shows the map as the chosen fix would leave it, with the cursor on the new or painted cell, "(preview)" in the title and no suggested spots. "(unsaved)" is still about my own map.
- Other keys do nothing while I'm looking or choosing, and aren't kept for later, apart from Ctrl-C, Ctrl-Z and Ctrl-L. Esc, Ctrl-C and signals wait only a moment, which is under a second at 256 by 256, or on a large map until one character has been timed once.

Editing
- A cell holds one start or prize at most, and a wall can't be painted over one.
- Tab lifts the pen when it goes to a prize, and does nothing on a map that has none. `f` lifts it even with nothing to offer, and it stays up afterward.
- Undo goes back one cell, marker, tick of pace or load at a time. An edit clears redo.
- The limit on a new map's cells counts the default for a side that isn't given. A larger map is refused as a bad option, with the limit.

The file
- (0, 0) is the top left cell, and a null time means never. A time that's left out of a row is read as null, and no table is the same as an empty one.
- Any other field that's left out is refused, and the reason names its place, as in `characters[4].water`. An unknown field, or a blank or repeated name, is refused too.
- The table is out of date if it has a wrong time, or a missing, extra or repeated row. The line under the map then says so until the first key. The order of the rows and the file's layout don't matter.

Saving and loading
- An out-of-date table, a load that fails, and a save that fails or finds that something else has changed the file each leave the map unsaved until a save or a load succeeds, whatever is undone.
- After `l`, the line under the map says "Loaded from the file.", or has the notice about an out-of-date table. If the file is missing, can't be read or isn't a valid map, `l` asks nothing, and the line says "Not loaded: " and the reason.
- `l` asks only if the file has a different map from mine, and mine differs from the one that was last opened, loaded or saved, or my last save didn't go through. So an out-of-date table or a failed load never makes it ask. `d` loads the file as it is by then, and Esc leaves everything as it was.
- A load is a step of undo even after `d`. The map that `u` brings back is unsaved, and `U` returns to the loaded one without reading the file.

Ctrl-C and signals
- A signal here means SIGINT, SIGTERM, SIGHUP or SIGQUIT. Any other, such as SIGKILL, leaves no copy of unsaved work.
- After a signal, the edit, save or load in hand is finished however long it takes, and any keys still waiting are skipped. The editor also waits for a terminal that has stopped reading. A further SIGINT during that wait ends it sooner, and loses unsaved work.
- Ctrl-C and signals are ignored while the copy of unsaved work is being made.
