.wordings { display: grid; grid-template-columns: minmax(0, 1fr); gap: 6px; }
.wordings > button { justify-self: start; }

input { font: 1.05rem var(--font-heading); }

.worth { font-size: 0.75rem; white-space: nowrap; }
