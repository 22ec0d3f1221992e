.toolbar, .paper { max-width: 72rem; margin-inline: auto }
.toolbar { display: flex; flex-wrap: wrap; gap: 0.5rem; margin-bottom: 1rem }
.toolbar input { flex: 0 1 22rem; margin-inline-end: auto }

.paper {
  --background: white;
  display: grid;
  grid-template-columns: minmax(0, 3fr) minmax(0, 2fr);
  gap: 1em 2.5em;
  color: #16222d;
  background: white;
  font-size: 12.5px;
}

header, footer { grid-column: 1 / -1 }
header { display: flex; flex-wrap: wrap; justify-content: space-between; gap: 1em; padding-bottom: 0.8em; border-bottom: 2px solid }
header :global(.readout) { display: grid; grid-template-columns: auto auto }
header :global(.readout .caption) { grid-column: 1 / -1 }
h2.title { font-size: 1.9rem; line-height: 1.2; overflow-wrap: anywhere }
h3 { margin: 0 0 0.3em }

.column { display: grid; grid-template-columns: minmax(0, 1fr); align-content: start; gap: 1.2em }
.figures { display: flex; flex-wrap: wrap; justify-content: space-between; gap: 0.5em 1.5em; margin: 0 }
dd { margin: 0; font-size: 1.2em; font-weight: 700 }

footer { padding-top: 0.8em; border-top: 1px solid var(--border) }
footer p { max-width: none; margin: 0; font-size: 0.9em }
footer :global(.jet-warnings) { margin-bottom: 0.7em }
.kept { columns: 21em; margin: 0 0 0.7em; padding: 0; list-style: none }
.kept li { margin: 0 }

@media screen {
  .paper { padding: clamp(1rem, 3vw, 2rem); box-shadow: 0 2px 16px #0b141c26 }
}

@media screen and (width < 52rem) {
  .paper { grid-template-columns: minmax(0, 1fr) }
  header :global(.readout) { display: flex }
}

@media print {
  .toolbar { display: none }
  .paper { padding-inline: 1em; font-size: 10.5px }
}
