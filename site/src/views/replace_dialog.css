h2#replace-title { margin-bottom: 1rem; overflow-wrap: anywhere }
