/* The rows scroll by themselves, which keeps the title, the headers and the button in sight. */
.times { max-height: calc(100dvh - 12rem); }
footer { align-items: center; }
