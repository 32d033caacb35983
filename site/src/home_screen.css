.games { margin: 0 -.75rem; padding: 0; list-style: none }
.games li + li { border-top: 1px solid var(--border) }

.games a {
  display: flex;
  align-items: start;
  justify-content: space-between;
  gap: 1rem;
  padding: .75rem;
  border-radius: var(--radius);
  color: inherit;
  text-decoration: none;
}

.games p { margin: .15rem 0 0 }
.games a:hover { background: var(--muted) }
.games .badge { flex: none }
.words { color: var(--primary-text); font-size: .85rem; font-weight: 600; letter-spacing: .04em }

.record { display: flex; justify-content: space-between; margin: 0 }
.record div { display: block }
.record dd { margin: 0; font-size: 1.75rem; font-weight: 700 }

.best { margin: 0 0 1rem }
.best figcaption { margin-top: .25rem; text-align: center }
