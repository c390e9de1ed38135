.facts .triumph { background: var(--lion); color: var(--ink) }

.growth { display: grid; grid-template-columns: 1fr 1fr; gap: 0.6rem }
.growth > :global(:nth-child(-n + 2)) { grid-column: 1 / -1 }
.growth > :first-child { color: var(--faint) }
.growth p { display: grid }
.growth p.lion { text-align: right }
.growth strong { font: 700 1.6rem var(--font-heading) }
.growth span { color: var(--cream) }

@media (max-height: 460px) { section > :global(svg) { display: none } }
