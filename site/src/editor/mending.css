.buttons { display: flex; flex-wrap: wrap; gap: 0.4rem; }
