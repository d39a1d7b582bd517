@import "stet/look";

@palette { color: #ff5c8a }

html { background: #100d26; }
body { margin: 0; }
main { position: fixed; inset: 0; overflow: hidden; }
canvas { position: absolute; inset: 0; width: 100%; height: 100%; }
main > :not(canvas) { position: relative; }
