# strainlog

Shrinks a freight wagon's strain history to its significant reversals, in a fixed amount of memory.
