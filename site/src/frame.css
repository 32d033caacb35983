.bar {
  display: flex;
  align-items: center;
  padding: .4rem max(1rem, (100% - 70rem) / 2);
  border-bottom: 1px solid var(--border);
  background: var(--card);
}

.home {
  display: flex;
  align-items: center;
  gap: .5rem;
  margin-inline-end: auto;
  color: inherit;
  font: 700 1.05rem var(--font-heading);
  text-decoration: none;
}

main.flow { padding-top: 1rem; gap: 1rem }
.how-to-play { width: 44rem }
