# Tidy Up
*Pick up the *blocks and *put them a-*way, [A]
*We'll build a *tow-er an-*oth-er *day. [A]

Chorus:
*Ti-dy *up, *ti-dy *up, [R]
*Ev-ery-one *ti-dy *up! [R]

The *cray-ons go *back in the *box on the *shelf, [B]
And *I can *do it *all by my-*self. [B]
Chorus:

*Books in the *bas-ket, *dolls in *bed, [C]
*Trucks in the *cor-ner, the *blue and the *red, [C]
*Paints by the *sink and *caps on the *glue, [D]
*I can *help and *so can *you. [D]

Chorus:
