# Sugar Mill Islanding

Simulates frequency and steam pressure in the seconds after a mill loses the grid, and finds which
loads its relays must shed to keep the generators running.
