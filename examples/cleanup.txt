# Cleanup Time
*Time to *put the *toys a-*way, [A]
We'll *play with *them an-*oth-er *day. [A]
*Blocks go *back up-*on the *shelf, [B]
*I can *do it *by my-*self! [B]
