@import "stet/look";

@palette { color: #b8322a; gray: warm }

svg { stroke-linecap: round; stroke-linejoin: round }
