h2 { outline: none; }
ul, ol { display: grid; gap: 0.4rem; padding-left: 1.2rem; }
.example { font-weight: 700; white-space: nowrap; }
