@import "stet/look";

@palette { color: #24508f; gray: warm }

:root { --font-size: 14px }
