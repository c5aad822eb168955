.leftovers { margin-top: 2rem; }
.swedish { overflow-wrap: anywhere; }
