.flips { --gap: 0.4rem; justify-content: center }
