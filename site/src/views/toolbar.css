.toolbar { display: flex; flex-wrap: wrap; gap: 0.1rem; background: none }
.toolbar :global(button.ghost) { color: #fff }
.toolbar :global(button.ghost:hover:enabled) { background: #fff2 }

.welcome, .unreadable {
  display: flex;
  flex-wrap: wrap;
  justify-content: space-between;
  align-items: center;
  gap: 0.4rem 1rem;
  margin: 0;
}

.welcome {
  padding: 0.45rem 0.5rem 0.45rem 1.25rem;
  border: 1px dashed var(--primary-text);
  border-radius: var(--radius);
}

@media (max-width: 40rem) {
  .toolbar { flex: 1; justify-content: space-between }
  .toolbar :global(button.ghost) { gap: 0.25rem; padding-inline: 0.25rem; font-size: 0.85rem }
}
