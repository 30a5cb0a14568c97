.program { margin: 0; padding: 0; }

.desk {
  display: grid;
  grid-template-columns: minmax(0, 1fr) 23rem;
  gap: 20px;
  max-width: 1766px;
  margin: 0 auto;
  padding: 0 var(--gutter) 40px;
}

@media (max-width: 900px) {
  .desk { grid-template-columns: minmax(0, 1fr); }
}
