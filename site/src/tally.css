.ribbon { padding-bottom: 1rem }
.tally { display: grid; grid-template-columns: 100%; gap: 0.6rem }
