/* A touch belongs to the element that it lands on, and is lost if that's an icon that's redrawn. */
.tap > :global(*) { pointer-events: none; }
