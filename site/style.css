@import "stet/look";

@palette { color: #c2415d; gray: warm }

:root {
  --font-heading: Georgia, "Liberation Serif", serif;
  --radius: 10px;
}

body { background: light-dark(#f6efe3, #14191f) }

.game {
  display: grid;
  gap: 0.75rem;
  max-width: 58rem;
  margin: 0 auto;
  padding: 0.75rem 1.25rem;
}

h1 { margin: 0; font-size: 1.5rem }
