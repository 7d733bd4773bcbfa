# Screenplay

A screenwriting editor for the terminal. SPEC.md says what it's to become.
