@import "stet/look";

@palette { color: #e8487f; gray: warm }

body { background: #33202f }
.board { height: 100dvh; width: 100% }
