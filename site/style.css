@import "stet/look";
@import "./board.css";

@palette { color: #0e7fc0; gray: cool }

:root { --font-size: 14px; --radius: 8px }

.app { max-width: 120rem; margin-inline: auto; padding: 0 1.25rem 3rem }

.masthead { display: flex; flex-wrap: wrap; align-items: center; gap: 0.5rem 1rem; padding-block: 0.9rem }
.masthead hgroup { margin-inline-end: auto }
.masthead h1 { margin: 0; font-size: 1.35rem }
.masthead p { margin: 0; color: var(--muted-foreground) }
