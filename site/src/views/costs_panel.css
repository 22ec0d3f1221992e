.skeleton { height: 15rem }
.stale { opacity: 0.4; transition: opacity 0.2s }

.waterfall { margin: 0; padding: 0; list-style: none; font-size: 0.93em }
li { display: grid; grid-template-columns: 9.6em 1fr 4em; align-items: center; gap: 0.4rem; margin: 0; padding-block: 0.27em }
li:last-child { margin-top: 0.3em; border-top: 1px solid var(--border); font-weight: 700 }

.name { overflow-wrap: anywhere }
.figure { font-weight: 600; text-align: end; white-space: nowrap }
.track { position: relative; height: 1em; border-radius: 3px; background: var(--muted); print-color-adjust: exact }
.bar { position: absolute; min-width: 2px; height: 100%; border-radius: 3px }
