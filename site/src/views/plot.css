.plot { user-select: none }

/* This leaves out the scale's numbers, so a swipe from one scrolls. */
.plot > svg { touch-action: none }

.can-drag { cursor: ns-resize }

.curve.active { stroke-width: 3.5 }
