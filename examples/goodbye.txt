# Goodbye, Everyone
We *pack up our *bags and we *but-ton our *coats, [A]
We *put a-way *pup-pets and *puz-zles and *boats. [A]
We *wave to the *gold-fish, we *wave to the *door, [B]
To-*mor-row we'll *come back and *play a bit *more. [B]

*Wig-gle your *fin-gers and *wig-gle your *nose, [C]
*Reach for the *ceil-ing and *then for your *toes. [C]
*One for the *teach-er, a *smile and a *hug, [D]
*Then we all *tip-toe a-*way from the *rug. [D]
