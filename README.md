# Fair Arena Painter

Paint a lopsided multiplayer map in the terminal, and see how fair it is.
