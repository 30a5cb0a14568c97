.files { display: grid; gap: 8px; }
.files :global(button) { width: 100%; }
