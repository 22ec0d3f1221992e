main { outline: none }
.cards { display: grid; grid-template-columns: repeat(auto-fill, minmax(17rem, 1fr)); gap: 1rem; margin-top: 0.8rem }
article { --gap: 0.4rem; display: flex; flex-direction: column }
svg { width: 100% }
strong { font-size: 1.5rem }
h3 { margin: 0; font-size: 1rem; overflow-wrap: anywhere }
.hint { flex: 1; overflow-wrap: anywhere }
