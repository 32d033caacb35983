.picture { padding: 0; overflow: hidden }
.picture :global(.scene) { border-radius: 0 }
