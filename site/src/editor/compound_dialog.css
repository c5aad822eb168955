select { width: auto; }
.preview { font-size: 1.4rem; text-align: center; }
