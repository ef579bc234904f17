.uncopied { width: min(640px, 100vw - 24px); max-width: none }

/* A long link scrolls in its box, so that the button stays on the screen. */
.uncopied textarea { width: 100%; max-height: 40dvh; margin-top: 8px; resize: none; word-break: break-all }
