# Notes

## Open questions about the spec
None.

## Rules that must always hold
1. An arrival time is the exact whole number of ticks along the quickest legal path, and a place has no time only if no path leads there.
2. Nobody squeezes diagonally between touching walls, or stands in one.
3. A suggested move always narrows the gap for the selected character.
4. A perfectly mirrored map always scores as even.
5. The times that I see and save belong to the map as it is now, and not as it was before my last edit.
6. A saved map opens just as I left it, and my work isn't thrown away or written over without asking.
7. A file that I open counts as saved only if its table has exactly its map's times.
8. A prize's name never costs me a digit that I could see if it took only three columns.
9. Undo and redo reach every map since I opened the file, across loads, exactly as it was and with its own times.
10. Taking a fix always lowers the imbalance, to exactly the number that was listed.
11. A fix never cuts anyone off.
12. A fix that I haven't taken is never in my map, my file or a rescued copy.
13. After a load, the map and its times are just those that opening the file would show.
14. A load that fails leaves my map, undo and redo as they were.
15. A suggestion never takes a prize out of anyone's reach, and one is offered whenever a free cell within four columns and rows would narrow the gap without doing so.
16. `l` asks before it replaces changes that I haven't saved.
17. My map counts as unsaved after a failed load, unless it's a new one that has never been in a file.

## Other rules
Moving
- There are two teams. Each may have any number of starts, and arrives from the nearest.
- A character steps in eight directions. A step takes their pace for the cell that it enters, and a diagonal takes 1.4 times that, rounded up. A pad is walked on like ground.
- A diagonal step may cut past one wall's corner.
- A pad points one of four ways, and offers a jump of four cells over anything, which nobody has to take. A jump takes 12 ticks for everyone, and needs a landing that the character can stand on.
- Water is a wall to a character who can't swim, so they can't slip through a diagonal river. They can climb out of a start that's in it.
- A diagonal step doesn't pay for the cells beside it, so a diagonal line of mud that's one cell thick slows nobody.
- Starts and prizes are in nobody's way.

Meeting and scoring
- The first meeting is the earliest tick at which both teams can be on one cell. Every cell that ties for it is marked.
- On a start, a prize or a suggested spot, the mark for the meeting or the line takes the cell's right half. A prize's name that doesn't fit in the left half shows as `…`.
- The line is drawn on whichever side of a border has the smaller gap, or on both if they're equal.
- The ground's tilt is the difference between the teams' shares of the cells that anyone reaches.
- A prize's tilt is its gap divided by the sum of its two times, or 100% if only one team reaches it. The prizes' tilt is the average over those that anyone reaches. Tilts are cut to a tenth of a percent, toward zero.
- A map is "even" if neither the ground nor the prizes tilt by over 3%. A prize that favors Red can be offset by one that favors Blue.
- A map is "split" if the ground tilts over 3% to one team and the prizes over 3% to the other.
- The imbalance is the points by which the ground's tilt and the prizes' tilt each go over 3%, either way, added up over every character. The Fairness panel always shows it, to a tenth.
- In every row of the list of prizes, including the suggested spots', each time ends under the last letter of its heading, and each gap begins under "First". The rows of the list of fixes line up too.
- The sidebar grows to show each time and gap whole. If the terminal is too narrow for that, the row ends in `…`.
- The list shows a prize's name whole up to 16 columns, and ends a longer one in `…`. A tab in it shows as a space. The sidebar widens as far as the longest name needs, with the numbers under their headings.
- On a narrow terminal the names give way, down to three columns, before they cost a number in the list or a suggested spot's digit on the map.
- While I edit, names give way to nothing else. So one of 16 columns can leave none of the map in view at 44 columns or fewer, and cuts the title's "(unsaved)" below 55.
- Rule 8 covers the times, gaps, scores, the cursor's place, the suggested spots and the list of fixes. It doesn't cover the digits in a name, so a wider sidebar can cut the 2 from "river2.json", or scroll a badge such as "P1" out of view.
- With the cursor on a prize, the line under the map ends with its name, which is cut with `…` only if the terminal is too narrow.

Suggestions
- A suggestion moves only the prize, and never a start or a wall.
- A spot is suggested only if each character on each team who reaches the prize also reaches the spot.
- There are up to three, on free cells within four columns and rows of the prize, even across a wall. The smallest gap comes first, and then the nearest. If there are none, the list says "No better spot nearby."
- Both teams reach every suggested spot with the selected character, which counts as narrower than a prize that only one reaches. A prize that nobody reaches has no gap, and gets no suggestions.

Fixes
- A fix is one change that lowers the imbalance. It moves a prize or a start to empty plain ground within four columns and rows, or paints ground, wall, mud or water on any cell that has no start, prize or pad.
- A prize's move must narrow its gap for the selected character, as a suggestion does. No fix moves a prize that neither team reaches with the selected character.
- Each character on each team must still reach every prize and cell that they reach now, apart from the cell that's painted or that a start leaves. A prize that's moved must be reached where it ends up.
- The best fix of a kind leaves the least imbalance. Ties go to the shorter move in a straight line, then the first new cell in reading order, then the first old cell, then ground, wall, mud and water in order.
- `f` lifts the pen, even if it has nothing to offer, and the pen stays up afterward.
- The search tries prizes, then starts, then paint, each outward from the cursor in a straight line, and shows its progress under the map. Esc stops it, within a second at 256 by 256, and offers the best so far with "Stopped early".
- With nothing to offer, the line under the map gives the first that applies of "Place a start for each team first.", "Already even for everyone.", "Stopped before a fix was found." and "No single change helps."
- The best fix of each kind is listed under the map, by least imbalance, and on a tie as prize, start, paint. Up and Down choose one, from the first, and stop at the ends.
- The screen shows the map as the chosen fix would leave it, with the cursor on the new or painted cell, "(preview)" in the title and no suggested spots. "(unsaved)" is still about my own map.
- A prize's name in the list of fixes is cut only if the terminal is too narrow for its row. In a preview, the sidebar's names also give way to the cursor's cell.
- Enter takes the fix as one step of undo, and leaves the cursor there and the brush as it was. Esc leaves the map, the cursor, undo and redo as they were.
- Other keys do nothing while I'm looking or choosing, and aren't kept for later. Ctrl-Z still suspends, and Ctrl-L redraws. Esc, Ctrl-C and signals wait only a moment, or on a large map until one character has been timed once.

Editing and saving
- A cell holds one start or prize at most, and a wall can't be painted over one.
- Undo goes back one cell, marker, tick of pace or load at a time, as far as when the file was opened. What it keeps for an edit depends on the edit, and not on the map's size. Tab lifts the pen when it goes to a prize, and does nothing on a map that has none.
- A side is 1 to 65,535 cells and a pace is 1 to 65,535 ticks, which keeps the times from overflowing. A map's size is set when it's made.
- A new map has 1,048,576 cells at most, counting the default for a side that isn't given. A larger one is refused as a bad option, with the limit. A file that exists opens whatever its size, if there's memory for it.
- In the file, (0, 0) is the top left cell, and a null time means never. A time that's left out of a row is read as null. An unknown field, or a blank or repeated name, is refused. So is any other field that's left out, apart from the table, such as a character's `water`. The reason names its place, as in `characters[4].water`.
- The table is worked out again on opening. If the file's has a wrong time, or a missing, extra or repeated row, the map is unsaved until a save or another load succeeds, whatever is undone. The line under the map says so until the first key. No table is the same as an empty one, and the order of the rows and the file's layout don't matter.
- Quitting asks about unsaved changes, and doesn't read the file again. Saving asks if something else has changed the file since it was opened, loaded or saved.
- After a save fails, or finds that something else has changed the file, the map counts as unsaved until a save or a load succeeds, even if the edits are undone. The file may no longer have it.
- After Ctrl-C or a signal, unsaved changes go to a new file, unsaved-arena-N.json, in the working folder. In these notes, a signal means SIGINT, SIGTERM, SIGHUP or SIGQUIT, and no other leaves a copy. If they can't be written there, they're printed, and no other folder is tried. Ctrl-C and signals are ignored while that's being done.
- After a signal, the edit, save or load in hand is finished however long it takes, and any keys still waiting are skipped. It also waits for a terminal that has stopped reading. Only a further SIGINT sent during that wait, or a signal outside those four, such as SIGKILL, ends it sooner and loses unsaved work.

Loading
- `l` reads the file again, and counts as opening it, even if the size or the cast has changed. The line under the map says "Loaded from the file.", or has the notice about an out-of-date table.
- A load that changes the map is one step of undo, even after `d`, and clears redo like any edit. The step keeps both maps, but not their times. A load that finds the same map leaves undo and redo alone.
- `u` brings back the map that I had, with its earlier steps. It's unsaved, and `s` writes it as usual. `U` returns to the loaded map without reading the file.
- In a load, and in undoing or redoing one, the cursor stays on its cell, or goes to the nearest if the map has shrunk past it. The character with the same name stays selected, or else the first is. The brush stays as it was, and the pen lifts.
- `l` asks first if the file has a different map from mine, and I've changed mine since it was opened, loaded or saved, or my last save didn't go through. `d` loads the file as it is by then, in place of my changes. Esc keeps them, and leaves everything as it was.
- An out-of-date table or a failed load never makes `l` ask, though the title says "(unsaved)". Nor do edits that I've undone.
- If the file is missing, can't be read or isn't a valid map, `l` asks nothing, and the line under the map says "Not loaded: " and the reason. My place and the pen stay as they were.
- After a load fails, the map counts as unsaved until a save or a load succeeds, unless it's a new map that has never been in a file.
