button[aria-pressed="true"] { color: white; background: #d6324b }
