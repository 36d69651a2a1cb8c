# Voices Through the House

A relay for a haunted house game, with a line protocol over TCP.
