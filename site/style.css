@import "stet/look";

@palette { color: #008a8c }

canvas { position: fixed; inset: 0; width: 100%; height: 100%; max-width: none }
