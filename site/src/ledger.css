.takings { margin: 0; color: var(--muted-foreground) }
.takings strong { color: var(--foreground); font-size: 1.9rem; line-height: 1 }
.takings, .totals { font-variant-numeric: tabular-nums }

.sorted { --share: #3f9a58 }
.misplaced { --share: #e2a23b }
.spilled { --share: #d1343f }

.shares { display: flex; height: 0.6rem; overflow: hidden; border-radius: 1rem; background: #8883 }
.shares span { background: var(--share); transition: flex-grow 0.25s }

.totals { display: flex; justify-content: space-between; margin: 0 }
.totals div { padding-left: 0.5rem; border-left: 3px solid var(--share, #8885); line-height: 1.25 }
.totals dt { color: var(--muted-foreground); font-size: 0.8rem; font-weight: 400 }
.totals dd { margin: 0; font-weight: 600 }
