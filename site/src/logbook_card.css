/* A table pulls its badges left, to line them up, but this one follows the cave's name. */
.leg { margin-inline-start: 0.25rem }
