.readout { display: flex; flex-wrap: wrap; align-items: center; gap: 0 0.8rem }
.caption { flex-basis: 100% }
strong { font-size: 2.1rem; line-height: 1.2; letter-spacing: -0.02em; white-space: nowrap }
.still-searching { margin-top: 0.15rem; font-size: 0.8rem }
