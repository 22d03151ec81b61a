.toolbar { display: flex; flex-wrap: wrap; gap: 0.25rem }

.tool { --ring: var(--gilt); color: var(--gilt) }
.tool:hover:enabled, .tool[aria-expanded=true] { background: #ffffff1c }
.tool:disabled { background: none; opacity: 0.35 }

.invitation { --ring: white; margin-left: 0.5rem; background: var(--gilt); color: var(--text) }
