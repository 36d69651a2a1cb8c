# Notes

## Open questions
- The brief doesn't say how a night is won or what the creature does to a player that it has lured. Here the players wake apart and have to gather at a lamp, and the creature takes a player who is alone with it. Does the studio's game have an ending of its own that should replace this?
- The brief has no accounts. Anyone who knows a house's name may join it between nights, and a player whose connection drops can't come back until the night is over. Is that enough?

## Rules that must always hold
1. I never receive a word that was spoken out of my earshot.
2. Closing a door never makes speech clearer for anyone.
3. I hear a voice by its clearest path, and I'm told only which doorway it came through.
4. The creature repeats only words that it actually heard.
5. While the night lasts, I can't tell the creature's messages from my friends'.
6. The final replay shows every message that was the creature's, and blames it for no other.
