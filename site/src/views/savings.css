ul { margin-top: 0.3rem; font-size: 0.93em; outline: none }
li { min-height: 0; padding-block: 0.1rem }
