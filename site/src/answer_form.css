.author { overflow-wrap: anywhere }

/* A name has a box of its own, so that no character in it can reorder or cover the address. */
.author bdi { display: inline-block; max-width: 100%; overflow: clip; vertical-align: bottom }
