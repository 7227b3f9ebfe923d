.weekdays {
  display: grid;
  grid-template-columns: repeat(7, 1fr);
  gap: 4px;
  min-width: 0;
  margin: 0;
  padding: 0;
  border: 0;
}
.weekdays legend { margin-bottom: 0.4rem; padding: 0; font-size: inherit; font-weight: 500; }
.weekdays button {
  min-width: 0;
  height: 2.5rem;
  padding: 0;
  font-size: 0.8rem;
  color: var(--muted-foreground);
}
.weekdays button[aria-pressed="true"] {
  color: var(--primary-foreground);
  background: var(--primary);
  border-color: transparent;
  font-weight: 600;
}
