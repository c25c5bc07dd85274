# Find Me an Offcut

A UDP server that picks the best leftover panel for a needed rectangle.
