# Notes

## Open questions about the spec
- **May a character cut past a single wall's corner?** The spec only forbids squeezing between two touching walls, so one corner may be cut.
- **What does a jump pad do?** Here it points one of four ways, and offers a flight of four cells over anything. It isn't compulsory, so a character may also walk across it.
- **What does "even" mean for a map that isn't mirrored?** Here it means that both the ground and the prizes tilt by no more than 3% toward either team. A prize that favors Red can be offset by one that favors Blue, as it has to be on a mirrored map.
- **What does a suggestion move?** Here it moves the prize, and never a start or a wall.

## Rules that must always hold
1. An arrival time is the exact whole number of ticks along the quickest legal path, and a place has no time only if no path leads there.
2. Nobody squeezes diagonally between touching walls, or stands in one.
3. A suggested move always narrows the gap for the selected character.
4. A perfectly mirrored map always scores as even.
5. The times that I see and save belong to the map as it is now, and not as it was before my last edit.
6. A saved map opens just as I left it, and my work isn't thrown away or written over without asking.
