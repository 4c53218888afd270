.row-link { font: 500 1.15rem var(--font-heading) }
