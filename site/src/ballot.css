.tally .status { white-space: normal }

/* This color keeps a take-down from being mistaken for a new word. */
.card.ballot.taking-down { --primary: var(--weak-joint); border-color: var(--weak-joint); background: color-mix(in srgb, var(--weak-joint) 6%, var(--card)) }
