.sorting-box { position: relative; display: grid; }
.sorting-box > :global(svg) { position: relative; }

.sorted { position: absolute; inset: -8% 20% auto; animation: drop 0.35s ease-out; }
.sorted :global(svg) { width: 100%; height: auto; }

@keyframes drop { from { translate: 0 -60%; opacity: 0; } }
