span { display: inline-flex; gap: 0.25rem; vertical-align: middle; }
button { margin-inline: 0; }
