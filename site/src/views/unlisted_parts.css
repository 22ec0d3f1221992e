ul { font-size: 0.93em }
li { min-height: 0; padding-block: 0.3rem; line-height: 1.3; overflow-wrap: anywhere }
