.job-book { width: 50rem; max-width: calc(100vw - 1.5rem) }
header { display: flex; align-items: center; justify-content: space-between }
h2 { font: 700 1.5rem var(--font-heading) }
small { display: block; color: var(--muted-foreground) }
.actions { display: flex; justify-content: end; gap: 0.25rem }
