# Hickory Dickory Dock
*Hick-o-ry *dick-o-ry *dock, [A]
The *mouse ran *up the *clock. [A]
The *clock struck *one, [B]
The *mouse ran *down, [B]
*Hick-o-ry *dick-o-ry *dock. [A]
