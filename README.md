# Switchback Railway

A programming game on a zigzag mountain line, played over TCP. SPEC.md has the brief.
