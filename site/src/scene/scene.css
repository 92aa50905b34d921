/* A hint can point into a wall, and so out of the picture. */
.scene { position: relative; display: block; width: 100%; overflow: visible; }
