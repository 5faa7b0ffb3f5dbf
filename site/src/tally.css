.ribbon { padding-bottom: 1rem }
