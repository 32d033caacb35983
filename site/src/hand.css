.hand {
  display: flex;
  flex-wrap: wrap;
  justify-content: center;
  padding: .5rem .25rem;
  border-radius: var(--radius);
  background: light-dark(#eef5e1, #202a1c);
}

.hand button { width: min(2.75rem, 12.5%); min-width: 0; padding: 0; transition: translate .15s, opacity .15s }
.hand button:enabled:hover { translate: 0 -4px }
.hand button:disabled { opacity: .2 }
.hand svg { display: block; width: 100%; height: auto }
