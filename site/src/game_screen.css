header { flex-wrap: nowrap; justify-content: space-between }

.picture { padding: 0; overflow: hidden }
.picture :global(.scene), .picture :global(.scene-frame) { border-radius: 0 }

/* On a phone, the bridge needs all the width that there is. */
@media (max-width: 36rem) {
  .picture { margin-inline: calc(-1 * var(--page-margin)); border-inline: 0; border-radius: 0 }
}
