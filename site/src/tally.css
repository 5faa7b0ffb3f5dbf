.ribbon { padding-bottom: 1rem }
.tally { display: grid; grid-template-columns: 100%; gap: 0.6rem }

/* A friend's long name gives way to the DJ's tab. */
.tally :global([role="tab"]:first-child) { flex: 0 1 auto; min-width: 0 }
span { overflow: hidden; text-overflow: ellipsis }
