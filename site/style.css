@import "stet/look";

@palette { color: #3f6b2f; gray: warm }

.game { height: 100dvh }
canvas { display: block; width: 100%; height: 100% }
