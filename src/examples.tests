// The owner's verses, each with the sheet that has to be printed when it's run with its options.
pub data Example { options: Text = "", verse: Text, sheet: Text }

// [A] ends with one syllable, and then with two.
pub const reused_label = Example {
  verse: """
    *Time to *put the *toys a-*way, [A]
    We'll *play with *them an-*oth-er *day. [A]

    *Put the *ted-dy *in the *bas-ket, [A]
    *Where's the *pup-py? *Go and *ask it! [A]
    """,
  sheet: """
    A Tune for Your Rhyme
    D major, 4/4 time, 112 beats a minute

    Line 1: question, rhyme A
    chord  D                                            A7
    sing         |  *Time  to  *put  the  |  *toys  a-  *way,
    note   rest  |  F♯     F♯  A     B    |  A      F♯  E      rest
                 |  mi     mi  sol   la   |  sol    mi  re
    beats  4     |  1      1   1     1    |  1      1   1      ½

    Line 2: answer, rhyme A
    chord  A7        D                           A7         D
    sing   We'll  |  *play  with  *them  an-  |  *oth-  er  *day.        |
    note   E      |  F♯     F♯    A      A    |  G      E   D      rest  |
           re     |  mi     mi    sol    sol  |  fa     re  do           |
    beats  ½      |  1      1     1      1    |  1      1   1      1     |

    Line 4: question, rhyme A
    chord  D                                  A7
    sing   *Put  the  *ted-  dy  |  *in  the  *bas-  ket,        |
    note   F♯    F♯   A      B   |  A    F♯   G      E     rest  |
           mi    mi   sol    la  |  sol  mi   fa     re          |
    beats  1     1    1      1   |  1    1    ½      1     ½     |

    Line 5: answer, rhyme A
    chord  D                             A7        D
    sing   *Where's  the  *pup-  py?  |  *Go  and  *ask  it!        |
    note   F♯        F♯   A      A    |  G    E    F♯    D    rest  |
           mi        mi   sol    sol  |  fa   re   mi    do         |
    beats  1         1    1      1    |  1    1    ½     1    ½     |

    """,
}

// [A] ends with one syllable in both stanzas.
pub const same_size = Example {
  verse: """
    *Time to *put the *toys a-*way, [A]
    We'll *play with *them an-*oth-er *day. [A]

    *Now it's *time to *say [A]
    *Hip, hip, *hip hoo-*ray! [A]
    """,
  sheet: """
    A Tune for Your Rhyme
    D major, 4/4 time, 112 beats a minute

    Line 1: question, rhyme A
    chord  D                                            A7
    sing         |  *Time  to  *put  the  |  *toys  a-  *way,
    note   rest  |  F♯     F♯  A     B    |  A      F♯  E      rest
                 |  mi     mi  sol   la   |  sol    mi  re
    beats  4     |  1      1   1     1    |  1      1   1      ½

    Line 2: answer, rhyme A
    chord  A7        D                           A7         D
    sing   We'll  |  *play  with  *them  an-  |  *oth-  er  *day.        |
    note   E      |  F♯     F♯    A      A    |  G      E   D      rest  |  rest
           re     |  mi     mi    sol    sol  |  fa     re  do           |
    beats  ½      |  1      1     1      1    |  1      1   1      1     |  2

    Line 4: question, rhyme A
    chord  D                         A7
    sing   *Now  it's  |  *time  to  *say        |
    note   F♯    F♯    |  A      F♯  E     rest  |  rest
           mi    mi    |  sol    mi  re          |
    beats  1     1     |  1      1   1     1     |  2

    Line 5: answer, rhyme A
    chord  D               A7          D
    sing   *Hip,  hip,  |  *hip  hoo-  *ray!        |
    note   F♯     G     |  A     E     D      rest  |
           mi     fa    |  sol   re    do           |
    beats  1½     ½     |  1     1     1      1     |

    """,
}

// [A] ends with one syllable, then two, and then one again.
pub const size_returns = Example {
  options: "--tune 3",
  verse: """
    # Three Stanzas
    *Time to *put the *toys a-*way, [A]
    We'll *play with *them an-*oth-er *day. [A]

    *Put the *ted-dy *in the *bas-ket, [a]
    *Where's the *pup-py? *Go and *ask it! [A]

    *Now it's *time to *say [A]
    *Hip, hip, *hip hoo-*ray! [A]
    """,
  sheet: """
    Three Stanzas
    D major, 4/4 time, 112 beats a minute

    Line 2: question, rhyme A
    chord  D                                 G          A7
    sing         |  *Time  to  *put  the  |  *toys  a-  *way,
    note   rest  |  F♯     G   A     F♯   |  G      B   A      rest
                 |  mi     fa  sol   mi   |  fa     la  sol
    beats  4     |  1      1   1     1    |  1      1   1      ½

    Line 3: answer, rhyme A
    chord  A7                     D              A7         D
    sing   We'll  |  *play  with  *them  an-  |  *oth-  er  *day.        |
    note   E      |  E      G     F♯     F♯   |  G      E   D      rest  |
           re     |  re     fa    mi     mi   |  fa     re  do           |
    beats  ½      |  1      1     1      1    |  1      1   1      1     |

    Line 5: question, rhyme A
    chord  D                        G         A7
    sing   *Put  the  *ted-  dy  |  *in  the  *bas-  ket,        |
    note   F♯    G    A      F♯  |  G    B    A      A     rest  |
           mi    fa   sol    mi  |  fa   la   sol    sol         |
    beats  1     1    1      1   |  1    1    ½      1     ½     |

    Line 6: answer, rhyme A
    chord  A7             D              A7        D
    sing   *Where's  the  *pup-  py?  |  *Go  and  *ask  it!        |
    note   E         E    F♯     G    |  A    E    D     D    rest  |  rest
           re        re   mi     fa   |  sol  re   do    do         |
    beats  1         1    1      1    |  1    1    ½     1    ½     |  2

    Line 8: question, rhyme A
    chord  D              G          A7
    sing   *Now  it's  |  *time  to  *say        |
    note   F♯    F♯    |  G      B   A     rest  |  rest
           mi    mi    |  fa     la  sol         |
    beats  1     1     |  1      1   1     1     |  2

    Line 9: answer, rhyme A
    chord  A7                          D
    sing   *Hip,  hip,  |  *hip  hoo-  *ray!        |
    note   E      G     |  A     E     D      rest  |
           re     fa    |  sol   re    do           |
    beats  1½     ½     |  1     1     1      1     |

    """,
}

// The first stanza has endings of one and three syllables, so [A] has the same size in both.
pub const mixed_endings = Example {
  verse: """
    *Come and *sweep the *floor with *me, [A]
    *We can *do it *hap-pi-ly. [A]

    *One and *two and *three, [A]
    *Neat as *we can *be! [A]
    """,
  sheet: """
    A Tune for Your Rhyme
    D major, 4/4 time, 112 beats a minute

    Line 1: question, rhyme A
    chord  D                                                  A7
    sing         |  *Come  and  *sweep  the  |  *floor  with  *me,        |
    note   rest  |  F♯     F♯   A       B    |  A       F♯    E     rest  |
                 |  mi     mi   sol     la   |  sol     mi    re          |
    beats  4     |  1      1    1       1    |  1       1     1½    ½     |

    Line 2: answer, rhyme A
    chord  D                      A7          D
    sing   *We  can  *do  it   |  *hap-  pi-  ly.        |
    note   F♯   F♯   A    A    |  G      E    D    rest  |  rest
           mi   mi   sol  sol  |  fa     re   do         |
    beats  1    1    1    1    |  1      1    1½   ½     |  2

    Line 4: question, rhyme A
    chord  D                        A7
    sing   *One  and  |  *two  and  *three,        |
    note   F♯    F♯   |  A     F♯   E        rest  |  rest
           mi    mi   |  sol   mi   re             |
    beats  1     1    |  1     1    1½       ½     |  2

    Line 5: answer, rhyme A
    chord  D             A7        D
    sing   *Neat  as  |  *we  can  *be!        |
    note   F♯     F♯  |  G    E    D     rest  |
           mi     mi  |  fa   re   do          |
    beats  1      1   |  1    1    1½    ½     |

    """,
}

// [A] ends with one syllable, and then with two in two stanzas.
pub const new_size_twice = Example {
  options: "--meter 4/4",
  verse: """
    *Time to *put the *toys a-*way, [A]
    We'll *play with *them an-*oth-er *day. [A]

    *Put the *ted-dy *in the *bas-ket, [A]
    *Where's the *pup-py? *Go and *ask it! [A]

    *Tis-ket, *tis-ket, *tas-ket, [A]
    *Lid up-*on the *bas-ket! [A]
    """,
  sheet: """
    A Tune for Your Rhyme
    D major, 4/4 time, 112 beats a minute

    Line 1: question, rhyme A
    chord  D                                            A7
    sing         |  *Time  to  *put  the  |  *toys  a-  *way,
    note   rest  |  F♯     F♯  A     B    |  A      F♯  E      rest
                 |  mi     mi  sol   la   |  sol    mi  re
    beats  4     |  1      1   1     1    |  1      1   1      ½

    Line 2: answer, rhyme A
    chord  A7        D                           A7         D
    sing   We'll  |  *play  with  *them  an-  |  *oth-  er  *day.        |
    note   E      |  F♯     F♯    A      A    |  G      E   D      rest  |
           re     |  mi     mi    sol    sol  |  fa     re  do           |
    beats  ½      |  1      1     1      1    |  1      1   1      1     |

    Line 4: question, rhyme A
    chord  D                                  A7
    sing   *Put  the  *ted-  dy  |  *in  the  *bas-  ket,        |
    note   F♯    F♯   A      B   |  A    F♯   G      E     rest  |
           mi    mi   sol    la  |  sol  mi   fa     re          |
    beats  1     1    1      1   |  1    1    ½      1     ½     |

    Line 5: answer, rhyme A
    chord  D                             A7        D
    sing   *Where's  the  *pup-  py?  |  *Go  and  *ask  it!        |
    note   F♯        F♯   A      A    |  G    E    F♯    D    rest  |  rest
           mi        mi   sol    sol  |  fa   re   mi    do         |
    beats  1         1    1      1    |  1    1    ½     1    ½     |  2

    Line 7: question, rhyme A
    chord  D                            A7
    sing   *Tis-  ket,  |  *tis-  ket,  *tas-  ket,        |
    note   F♯     F♯    |  A      F♯    G      E     rest  |  rest
           mi     mi    |  sol    mi    fa     re          |
    beats  1      1     |  1      1     ½      1     ½     |  2

    Line 8: answer, rhyme A
    chord  D             A7        D
    sing   *Lid  up-  |  *on  the  *bas-  ket!        |
    note   F♯    F♯   |  G    E    F♯     D     rest  |
           mi    mi   |  fa   re   mi     do          |
    beats  1     1    |  1    1    ½      1     ½     |

    """,
}

// Its stanzas have 4, 4 and 6 staves, and a refrain that keeps its label.
pub const three_stanzas = Example {
  verse: """
    # Tidy Up
    *Pick up the *blocks and *put them a-*way, [A]
    *We'll build a *tow-er an-*oth-er *day. [A]
    *Ti-dy *up, *ti-dy *up, [R]
    *Ev-ery-one *ti-dy *up! [R]

    The *cray-ons go *back in the *box on the *shelf, [B]
    And *I can *do it *all by my-*self. [B]
    *Ti-dy *up, *ti-dy *up, [R]
    *Ev-ery-one *ti-dy *up! [R]

    *Books in the *bas-ket, *dolls in *bed, [C]
    *Trucks in the *cor-ner, the *blue and the *red, [C]
    *Paints by the *sink and *caps on the *glue, [D]
    *I can *help and *so can *you. [D]
    *Ti-dy *up, *ti-dy *up, [R]
    *Ev-ery-one *ti-dy *up! [R]
    """,
  sheet: """
    Tidy Up
    D major, 6/8 time, 76 beats a minute

    Line 2: question, rhyme A
    chord  D                                                         A7
    sing         |  *Pick  up  the  *blocks  and  |  *put  them  a-  *way,        |
    note   rest  |  F♯     E   F♯   A        B    |  A     G     F♯  E      rest  |
                 |  mi     re  mi   sol      la   |  sol   fa    mi  re           |
    beats  2     |  ⅓      ⅓   ⅓    ⅔        ⅓    |  ⅓     ⅓     ⅓   ⅔      ⅓     |

    Line 3: answer, rhyme A
    chord  D                                     A7         D
    sing   *We'll  build  a   *tow-  er  an-  |  *oth-  er  *day.        |
    note   F♯      E      F♯  A      F♯  A    |  G      E   D      rest  |
           mi      re     mi  sol    mi  sol  |  fa     re  do           |
    beats  ⅓       ⅓      ⅓   ⅓      ⅓   ⅓    |  ⅔      ⅓   ⅔      ⅓     |

    Line 4: question, rhyme R
    chord  G         D        G         A7
    sing   *Ti-  dy  *up,  |  *ti-  dy  *up,        |
    note   G     G   F♯    |  G     G   E     rest  |  rest
           fa    fa  mi    |  fa    fa  re          |
    beats  ⅔     ⅓   1     |  ⅔     ⅓   ⅔     ⅓     |  1

    Line 5: answer, rhyme R
    chord  A7                            D
    sing   *Ev-  ery-  one  |  *ti-  dy  *up!        |
    note   E     E     F♯   |  G     F♯  D     rest  |  rest  rest  rest
           re    re    mi   |  fa    mi  do          |
    beats  ⅓     ⅓     ⅓    |  ⅔     ⅓   ⅔     ⅓     |  1     ⅓     ⅓

    Line 7: question, rhyme B
    chord  D                                                          A7
    sing   The  |  *cray-  ons  go  *back  in  the  |  *box  on  the  *shelf,
    note   A    |  F♯      E    F♯  A      G   A    |  A     G   F♯   E        rest
           sol  |  mi      re   mi  sol    fa  sol  |  sol   fa  mi   re
    beats  ⅓    |  ⅓       ⅓    ⅓   ⅓      ⅓   ⅓    |  ⅓     ⅓   ⅓    ⅓        ⅓

    Line 8: answer, rhyme B
    chord  A7      D                     A7             D
    sing   And  |  *I  can  *do  it   |  *all  by  my-  *self.              |
    note   E    |  F♯  F♯   A    A    |  G     E   E    D       rest  rest  |
           re   |  mi  mi   sol  sol  |  fa    re  re   do                  |
    beats  ⅓    |  ⅔   ⅓    ⅔    ⅓    |  ⅓     ⅓   ⅓    ⅓       ⅓     ⅓     |

    Line 9: question, rhyme R
    chord  G         D        G         A7
    sing   *Ti-  dy  *up,  |  *ti-  dy  *up,        |
    note   G     G   F♯    |  G     G   E     rest  |  rest
           fa    fa  mi    |  fa    fa  re          |
    beats  ⅔     ⅓   1     |  ⅔     ⅓   ⅔     ⅓     |  1

    Line 10: answer, rhyme R
    chord  A7                            D
    sing   *Ev-  ery-  one  |  *ti-  dy  *up!        |
    note   E     E     F♯   |  G     F♯  D     rest  |
           re    re    mi   |  fa    mi  do          |
    beats  ⅓     ⅓     ⅓    |  ⅔     ⅓   ⅔     ⅓     |

    Line 12: question, rhyme C
    chord  D                                            A7
    sing   *Books  in  the  *bas-  ket,  |  *dolls  in  *bed,        |
    note   F♯      E   F♯   A      B     |  A       F♯  E      rest  |
           mi      re  mi   sol    la    |  sol     mi  re           |
    beats  ⅓       ⅓   ⅓    ⅔      ⅓     |  ⅔       ⅓   ⅔      ⅓     |

    Line 13: answer, rhyme C
    chord  D                                      A7               D
    sing   *Trucks  in  the  *cor-  ner,  the  |  *blue  and  the  *red,        |
    note   F♯       E   F♯   A      G     A    |  A      G    E    D      rest  |
           mi       re  mi   sol    fa    sol  |  sol    fa   re   do           |
    beats  ⅓        ⅓   ⅓    ⅓      ⅓     ⅓    |  ⅓      ⅓    ⅓    ⅔      ⅓     |

    Line 14: question, rhyme D
    chord  G                 D              G               A7
    sing   *Paints  by  the  *sink  and  |  *caps  on  the  *glue,        |
    note   G        F♯  G    F♯     A    |  G      F♯  G    E       rest  |
           fa       mi  fa   mi     sol  |  fa     mi  fa   re            |
    beats  ⅓        ⅓   ⅓    ⅔      ⅓    |  ⅓      ⅓   ⅓    ⅔       ⅓     |

    Line 15: answer, rhyme D
    chord  A7       D              A7        D
    sing   *I  can  *help  and  |  *so  can  *you.        |
    note   E   G    F♯     A    |  G    F♯   D      rest  |
           re  fa   mi     sol  |  fa   mi   do           |
    beats  ⅔   ⅓    ⅔      ⅓    |  ⅔    ⅓    ⅔      ⅓     |

    Line 16: question, rhyme R
    chord  D                  G         A7
    sing   *Ti-  dy  *up,  |  *ti-  dy  *up,        |
    note   F♯    F♯  A     |  G     G   E     rest  |  rest
           mi    mi  sol   |  fa    fa  re          |
    beats  ⅔     ⅓   1     |  ⅔     ⅓   ⅔     ⅓     |  1

    Line 17: answer, rhyme R
    chord  D                   A7        D
    sing   *Ev-  ery-  one  |  *ti-  dy  *up!        |
    note   F♯    E     F♯   |  G     F♯  D     rest  |
           mi    re    mi   |  fa    mi  do          |
    beats  ⅓     ⅓     ⅓    |  ⅔     ⅓   ⅔     ⅓     |

    """,
}

// The chorus is sung three times, after stanzas that end in different ways.
pub const tidy_up = Example {
  verse: """
    # Tidy Up
    *Pick up the *blocks and *put them a-*way, [A]
    *We'll build a *tow-er an-*oth-er *day. [A]

    Chorus:
    *Ti-dy *up, *ti-dy *up, [R]
    *Ev-ery-one *ti-dy *up! [R]

    The *cray-ons go *back in the *box on the *shelf, [B]
    And *I can *do it *all by my-*self. [B]
    Chorus:

    *Books in the *bas-ket, *dolls in *bed, [C]
    *Trucks in the *cor-ner, the *blue and the *red, [C]
    *Paints by the *sink and *caps on the *glue, [D]
    *I can *help and *so can *you. [D]

    Chorus:
    """,
  sheet: """
    Tidy Up
    D major, 6/8 time, 76 beats a minute

    Line 2: question, rhyme A
    chord  D                                                         A7
    sing         |  *Pick  up  the  *blocks  and  |  *put  them  a-  *way,        |
    note   rest  |  F♯     E   F♯   A        B    |  A     G     F♯  E      rest  |
                 |  mi     re  mi   sol      la   |  sol   fa    mi  re           |
    beats  2     |  ⅓      ⅓   ⅓    ⅔        ⅓    |  ⅓     ⅓     ⅓   ⅔      ⅓     |

    Line 3: answer, rhyme A
    chord  D                                     A7         D
    sing   *We'll  build  a   *tow-  er  an-  |  *oth-  er  *day.        |
    note   F♯      E      F♯  A      F♯  A    |  G      E   D      rest  |
           mi      re     mi  sol    mi  sol  |  fa     re  do           |
    beats  ⅓       ⅓      ⅓   ⅓      ⅓   ⅓    |  ⅔      ⅓   ⅔      ⅓     |

    Line 6: chorus, question, rhyme R
    chord  D                  G         A7
    sing   *Ti-  dy  *up,  |  *ti-  dy  *up,        |
    note   D     D   F♯    |  G     B   A     rest  |  rest
           do    do  mi    |  fa    la  sol         |
    beats  ⅔     ⅓   1     |  ⅔     ⅓   ⅔     ⅓     |  1

    Line 7: chorus, answer, rhyme R
    chord  G                   A7        D
    sing   *Ev-  ery-  one  |  *ti-  dy  *up!        |
    note   B     G     F♯   |  E     E   D     rest  |  rest  rest  rest
           la    fa    mi   |  re    re  do          |
    beats  ⅓     ⅓     ⅓    |  ⅔     ⅓   ⅔     ⅓     |  1     ⅓     ⅓

    Line 9: question, rhyme B
    chord  D                                                          A7
    sing   The  |  *cray-  ons  go  *back  in  the  |  *box  on  the  *shelf,
    note   A    |  F♯      E    F♯  A      G   A    |  A     G   F♯   E        rest
           sol  |  mi      re   mi  sol    fa  sol  |  sol   fa  mi   re
    beats  ⅓    |  ⅓       ⅓    ⅓   ⅓      ⅓   ⅓    |  ⅓     ⅓   ⅓    ⅓        ⅓

    Line 10: answer, rhyme B
    chord  A7      D                     A7             D
    sing   And  |  *I  can  *do  it   |  *all  by  my-  *self.              |
    note   E    |  F♯  F♯   A    A    |  G     E   E    D       rest  rest  |
           re   |  mi  mi   sol  sol  |  fa    re  re   do                  |
    beats  ⅓    |  ⅔   ⅓    ⅔    ⅓    |  ⅓     ⅓   ⅓    ⅓       ⅓     ⅓     |

    Line 6: chorus, question, rhyme R
    chord  D                  G         A7
    sing   *Ti-  dy  *up,  |  *ti-  dy  *up,        |
    note   D     D   F♯    |  G     B   A     rest  |  rest
           do    do  mi    |  fa    la  sol         |
    beats  ⅔     ⅓   1     |  ⅔     ⅓   ⅔     ⅓     |  1

    Line 7: chorus, answer, rhyme R
    chord  G                   A7        D
    sing   *Ev-  ery-  one  |  *ti-  dy  *up!        |
    note   B     G     F♯   |  E     E   D     rest  |
           la    fa    mi   |  re    re  do          |
    beats  ⅓     ⅓     ⅓    |  ⅔     ⅓   ⅔     ⅓     |

    Line 13: question, rhyme C
    chord  D                                            A7
    sing   *Books  in  the  *bas-  ket,  |  *dolls  in  *bed,        |
    note   F♯      E   F♯   A      B     |  A       F♯  E      rest  |
           mi      re  mi   sol    la    |  sol     mi  re           |
    beats  ⅓       ⅓   ⅓    ⅔      ⅓     |  ⅔       ⅓   ⅔      ⅓     |

    Line 14: answer, rhyme C
    chord  D                                      A7               D
    sing   *Trucks  in  the  *cor-  ner,  the  |  *blue  and  the  *red,        |
    note   F♯       E   F♯   A      G     A    |  A      G    E    D      rest  |
           mi       re  mi   sol    fa    sol  |  sol    fa   re   do           |
    beats  ⅓        ⅓   ⅓    ⅓      ⅓     ⅓    |  ⅓      ⅓    ⅓    ⅔      ⅓     |

    Line 15: question, rhyme D
    chord  G                 D              G               A7
    sing   *Paints  by  the  *sink  and  |  *caps  on  the  *glue,        |
    note   G        F♯  G    F♯     A    |  G      F♯  G    E       rest  |
           fa       mi  fa   mi     sol  |  fa     mi  fa   re            |
    beats  ⅓        ⅓   ⅓    ⅔      ⅓    |  ⅓      ⅓   ⅓    ⅔       ⅓     |

    Line 16: answer, rhyme D
    chord  A7       D              A7        D
    sing   *I  can  *help  and  |  *so  can  *you.        |
    note   E   G    F♯     A    |  G    F♯   D      rest  |
           re  fa   mi     sol  |  fa   mi   do           |
    beats  ⅔   ⅓    ⅔      ⅓    |  ⅔    ⅓    ⅔      ⅓     |

    Line 6: chorus, question, rhyme R
    chord  D                  G         A7
    sing   *Ti-  dy  *up,  |  *ti-  dy  *up,        |
    note   D     D   F♯    |  G     B   A     rest  |  rest
           do    do  mi    |  fa    la  sol         |
    beats  ⅔     ⅓   1     |  ⅔     ⅓   ⅔     ⅓     |  1

    Line 7: chorus, answer, rhyme R
    chord  G                   A7        D
    sing   *Ev-  ery-  one  |  *ti-  dy  *up!        |
    note   B     G     F♯   |  E     E   D     rest  |
           la    fa    mi   |  re    re  do          |
    beats  ⅓     ⅓     ⅓    |  ⅔     ⅓   ⅔     ⅓     |

    """,
}

// [A] is both in the chorus and outside it.
pub const shared_rhyme = Example {
  options: "--key F --tune 3 --chorus-tune 6",
  verse: """
    *Time to *put the *toys a-*way, [A]
    We'll *play with *them an-*oth-er *day. [A]
    CHORUS
    *Hip, hip, *hip hoo-*ray! [A]
    *All to-*geth-er *now!
    chorus:
    """,
  sheet: """
    A Tune for Your Rhyme
    F major, 4/4 time, 112 beats a minute

    Line 1: question, rhyme A
    chord  F                                 B♭         C7
    sing         |  *Time  to  *put  the  |  *toys  a-  *way,
    note   rest  |  A      B♭  C     A    |  B♭     D   C      rest
                 |  mi     fa  sol   mi   |  fa     la  sol
    beats  4     |  1      1   1     1    |  1      1   1      ½

    Line 2: answer, rhyme A
    chord  C7                     F              C7         F
    sing   We'll  |  *play  with  *them  an-  |  *oth-  er  *day.        |
    note   G      |  G      B♭    A      A    |  B♭     G   F      rest  |  rest
           re     |  re     fa    mi     mi   |  fa     re  do           |
    beats  ½      |  1      1     1      1    |  1      1   1      1     |  2

    Line 4: chorus, question, rhyme A
    chord  F                           C7
    sing   *Hip,  hip,  |  *hip  hoo-  *ray!        |
    note   C      B♭    |  A     A     G      rest  |
           sol    fa    |  mi    mi    re           |
    beats  1½     ½     |  1     1     1      1     |

    Line 5: chorus, answer
    chord  F          C7             F
    sing   *All  to-  *geth-  er  |  *now!        |
    note   C     C    B♭      G   |  F      rest  |  rest
           sol   sol  fa      re  |  do           |
    beats  1     1    1       1   |  3      1     |  2

    Line 4: chorus, question, rhyme A
    chord  F                           C7
    sing   *Hip,  hip,  |  *hip  hoo-  *ray!        |
    note   C      B♭    |  A     A     G      rest  |
           sol    fa    |  mi    mi    re           |
    beats  1½     ½     |  1     1     1      1     |

    Line 5: chorus, answer
    chord  F          C7             F
    sing   *All  to-  *geth-  er  |  *now!        |
    note   C     C    B♭      G   |  F      rest  |
           sol   sol  fa      re  |  do           |
    beats  1     1    1       1   |  3      1     |

    """,
}

// The chorus's lines have no labels.
pub const unlabeled_chorus = Example {
  verse: """
    Chorus:
    *Clap your *hands and *stamp your *feet,
    *Keep the *room all *nice and *neat.

    The *blocks go *on the *low-est *shelf, [A]
    And *I can *do it *by my-*self. [A]

    Chorus:
    """,
  sheet: """
    A Tune for Your Rhyme
    D major, 4/4 time, 112 beats a minute

    Line 2: chorus, question
    chord  D                                     G             A7
    sing         |  *Clap  your  *hands  and  |  *stamp  your  *feet,        |
    note   rest  |  D      D     F♯      A    |  G       B     A       rest  |
                 |  do     do    mi      sol  |  fa      la    sol           |
    beats  4     |  1      1     1       1    |  1       1     1½      ½     |

    Line 3: chorus, answer
    chord  G           D              A7          D
    sing   *Keep  the  *room  all  |  *nice  and  *neat.
    note   B      G    A      F♯   |  G      E    D       rest
           la     fa   sol    mi   |  fa     re   do
    beats  1      1    1      1    |  1      1    1       ½

    Line 5: question, rhyme A
    chord  D                                             A7
    sing   The  |  *blocks  go  *on  the  |  *low-  est  *shelf,
    note   D    |  F♯       F♯  A    B    |  A      F♯   E        rest
           do   |  mi       mi  sol  la   |  sol    mi   re
    beats  ½    |  1        1   1    1    |  1      1    1        ½

    Line 6: answer, rhyme A
    chord  A7      D                     A7        D
    sing   And  |  *I  can  *do  it   |  *by  my-  *self.        |
    note   E    |  F♯  F♯   A    A    |  G    E    D       rest  |
           re   |  mi  mi   sol  sol  |  fa   re   do            |
    beats  ½    |  1   1    1    1    |  1    1    1       1     |

    Line 2: chorus, question
    chord  D                            G             A7
    sing   *Clap  your  *hands  and  |  *stamp  your  *feet,        |
    note   D      D     F♯      A    |  G       B     A       rest  |
           do     do    mi      sol  |  fa      la    sol           |
    beats  1      1     1       1    |  1       1     1½      ½     |

    Line 3: chorus, answer
    chord  G           D              A7          D
    sing   *Keep  the  *room  all  |  *nice  and  *neat.        |
    note   B      G    A      F♯   |  G      E    D       rest  |
           la     fa   sol    mi   |  fa     re   do            |
    beats  1      1    1      1    |  1      1    1       1     |

    """,
}

// The chorus's pickup has room for a quarter note only the first time.
pub const hurried_pickup = Example {
  options: "--meter 4/4",
  verse: """
    Chorus:
    We *sing, we *sing, we *sing a-*long, [A]
    We *sing our *ti-dy *song. [A]

    *Put the *ted-dy *in the *bas-ket, [B]
    *Where's the *pup-py? *Go and *ask it! [B]

    Chorus:
    """,
  sheet: """
    A Tune for Your Rhyme
    D major, 4/4 time, 112 beats a minute

    Line 2: chorus, question, rhyme A
    chord  D                                                    G          A7
    sing                     We  |  *sing,  we  *sing,  we   |  *sing  a-  *long,        |
    note   rest  rest  rest  E   |  D       D   F♯      A    |  G      B   A       rest  |  rest
                             re  |  do      do  mi      sol  |  fa     la  sol           |
    beats  2     1     ½     ½   |  1½      ½   1½      ½    |  1      1   1½      ½     |  1

    Line 3: chorus, answer, rhyme A
    chord  A7   G              A7        D
    sing   We   *sing  our  |  *ti-  dy  *song.        |
    note   A    B      G    |  E     E   D       rest  |
           sol  la     fa   |  re    re  do            |
    beats  1    1      1    |  1     1   1½      ½     |

    Line 5: question, rhyme B
    chord  D                                  A7
    sing   *Put  the  *ted-  dy  |  *in  the  *bas-  ket,        |
    note   F♯    F♯   A      B   |  A    F♯   G      E     rest  |
           mi    mi   sol    la  |  sol  mi   fa     re          |
    beats  1     1    1      1   |  1    1    ½      ½     1     |

    Line 6: answer, rhyme B
    chord  D                             A7        D
    sing   *Where's  the  *pup-  py?  |  *Go  and  *ask  it!
    note   F♯        F♯   A      A    |  G    E    F♯    D    rest
           mi        mi   sol    sol  |  fa   re   mi    do
    beats  1         1    1      1    |  1    1    ½     ½    ½

    Line 2: chorus, question, rhyme A
    chord  D                                  G          A7
    sing   We  |  *sing,  we  *sing,  we   |  *sing  a-  *long,        |
    note   E   |  D       D   F♯      A    |  G      B   A       rest  |  rest
           re  |  do      do  mi      sol  |  fa     la  sol           |
    beats  ½   |  1½      ½   1½      ½    |  1      1   1½      ½     |  1

    Line 3: chorus, answer, rhyme A
    chord  A7   G              A7        D
    sing   We   *sing  our  |  *ti-  dy  *song.        |
    note   A    B      G    |  E     E   D       rest  |
           sol  la     fa   |  re    re  do            |
    beats  1    1      1    |  1     1   1½      ½     |

    """,
}

pub const hickory_in_g = Example {
  options: "--key G",
  verse: """
    # Hickory Dickory Dock
    *Hick-o-ry *dick-o-ry *dock, [A]
    The *mouse ran *up the *clock. [A]
    The *clock struck *one, [B]
    The *mouse ran *down, [B]
    *Hick-o-ry *dick-o-ry *dock. [A]
    """,
  sheet: """
    Hickory Dickory Dock
    G major, 6/8 time, 76 beats a minute

    Line 2: question, rhyme A
    chord  G                                           D7
    sing         |  *Hick-  o-  ry  *dick-  o-  ry  |  *dock,
    note   rest  |  B       A   B   D       C   B   |  A       rest  rest
                 |  mi      re  mi  sol     fa  mi  |  re
    beats  2     |  ⅓       ⅓   ⅓   ⅓       ⅓   ⅓   |  1       ⅓     ⅓

    Line 3: answer, rhyme A
    chord  D7      G            D7           G
    sing   The  |  *mouse  ran  *up  the  |  *clock.
    note   A    |  B       B    C    A    |  G        rest  rest
           re   |  mi      mi   fa   re   |  do
    beats  ⅓    |  ⅔       ⅓    ⅔    ⅓    |  1        ⅓     ⅓

    Line 4: question, rhyme B
    chord  G       C               D7
    sing   The  |  *clock  struck  *one,
    note   B    |  C       C       A      rest
           mi   |  fa      fa      re
    beats  ⅓    |  ⅔       ⅓       ⅓      ⅓

    Line 5: question, rhyme B
    chord  D7      C            D7
    sing   The  |  *mouse  ran  *down,              |
    note   A    |  C       C    A       rest  rest  |
           re   |  fa      fa   re                  |
    beats  ⅓    |  ⅔       ⅓    ⅓       ⅓     ⅓     |

    Line 6: answer, rhyme A
    chord  D7                                 G
    sing   *Hick-  o-  ry  *dick-  o-  ry  |  *dock.        |
    note   A       A   C   D       C   A   |  G       rest  |
           re      re  fa  sol     fa  re  |  do            |
    beats  ⅓       ⅓   ⅓   ⅓       ⅓   ⅓   |  1       1     |

    """,
}

pub const cleanup_in_g = Example {
  options: "--key G --tune 17",
  verse: """
    # Cleanup Time
    *Time to *put the *toys a-*way, [A]
    We'll *play with *them an-*oth-er *day. [A]
    *Blocks go *back up-*on the *shelf, [B]
    *I can *do it *by my-*self! [B]
    """,
  sheet: """
    Cleanup Time
    G major, 4/4 time, 112 beats a minute

    Line 2: question, rhyme A
    chord  G                                            D7
    sing         |  *Time  to  *put  the  |  *toys  a-  *way,
    note   rest  |  B      B   D     D    |  B      B   A      rest
                 |  mi     mi  sol   sol  |  mi     mi  re
    beats  4     |  1      1   1     1    |  1      1   1      ½

    Line 3: answer, rhyme A
    chord  D7                     G              D7         G
    sing   We'll  |  *play  with  *them  an-  |  *oth-  er  *day.        |
    note   B      |  A      C     B      D    |  C      A   G      rest  |
           mi     |  re     fa    mi     sol  |  fa     re  do           |
    beats  ½      |  1      1     1      1    |  1      1   1      1     |

    Line 4: question, rhyme B
    chord  G                           C         D7
    sing   *Blocks  go  *back  up-  |  *on  the  *shelf,        |
    note   B        B   D      D    |  C    C    A        rest  |
           mi       mi  sol    sol  |  fa   fa   re             |
    beats  1        1   1      1    |  1    1    1½       ½     |

    Line 5: answer, rhyme B
    chord  G         C           D7        G
    sing   *I   can  *do  it  |  *by  my-  *self!        |
    note   D    D    C    B   |  A    B    G       rest  |
           sol  sol  fa   mi  |  re   mi   do            |
    beats  1    1    1    1   |  1    1    1½      ½     |

    """,
}

pub const waltz_in_g = Example {
  options: "--key g --meter 3/4 --tempo 120 --tune 2",
  verse: """
    # Wash Your Hands
    *Rub-bing and *scrub-bing with *bub-bles and *soap, [A]
    *Clean as a *whis-tle by *snack time, I *hope! [A]
    """,
  sheet: """
    Wash Your Hands
    G major, 3/4 time, 120 beats a minute

    Line 2: question, rhyme A
    chord  G                                                                                   D7
    sing         |        |  *Rub-  bing  and  |  *scrub-  bing  with  |  *bub-  bles  and  |  *soap,        |
    note   rest  |  rest  |  G      G     B    |  B        C     D     |  D      B     B    |  A       rest  |
                 |        |  do     do    mi   |  mi       fa    sol   |  sol    mi    mi   |  re            |
    beats  3     |  3     |  1      1     1    |  1        1     1     |  1      1     1    |  2       1     |

    Line 3: answer, rhyme A
    chord  D7                 G                    D7                    G
    sing   *Clean  as  a   |  *whis-  tle  by   |  *snack  time,  I   |  *hope!        |
    note   A       A   C   |  B       B    D    |  D       C      A   |  G       rest  |
           re      re  fa  |  mi      mi   sol  |  sol     fa     re  |  do            |
    beats  1½      ½   1   |  1       1    1    |  1       1      1   |  2       1     |

    """,
}

pub const chorus_in_g = Example {
  options: "--key G --tune 2 --chorus-tune 5",
  verse: """
    # Line Up
    Chorus:
    *Line *up, *line *up, *at the *door! [R]
    *Qui-et *feet up-*on the *floor. [R]

    *Coats are *zipped and *hats are *on, [A]
    *One, *two, *three, we're *gone! [A]

    Chorus:
    """,
  sheet: """
    Line Up
    G major, 4/4 time, 112 beats a minute

    Line 3: chorus, question, rhyme R
    chord  G                        C      G                  D7
    sing         |  *Line  *up,  |  *line  *up,  |  *at  the  *door!        |
    note   rest  |  G      B     |  C      D     |  D    B    A       rest  |
                 |  do     mi    |  fa     sol   |  sol  mi   re            |
    beats  4     |  2      2     |  2      2     |  1    1    1½      ½     |

    Line 4: chorus, answer, rhyme R
    chord  D7         G              D7        G
    sing   *Qui-  et  *feet  up-  |  *on  the  *floor.        |
    note   A      C   B      C    |  D    A    G        rest  |
           re     fa  mi     fa   |  sol  re   do             |
    beats  1      1   1      1    |  1    1    1½       ½     |

    Line 6: question, rhyme A
    chord  G                                         D7
    sing   *Coats  are  *zipped  and  |  *hats  are  *on,        |
    note   G       G    B        C    |  D      B    A     rest  |
           do      do   mi       fa   |  sol    mi   re          |
    beats  1       1    1        1    |  1      1    1½    ½     |

    Line 7: answer, rhyme A
    chord  D7     G         D7              G
    sing   *One,  *two,  |  *three,  we're  *gone!        |
    note   A      B      |  C        A      G       rest  |
           re     mi     |  fa       re     do            |
    beats  2      2      |  1        1      1½      ½     |

    Line 3: chorus, question, rhyme R
    chord  G               C      G                  D7
    sing   *Line  *up,  |  *line  *up,  |  *at  the  *door!        |
    note   G      B     |  C      D     |  D    B    A       rest  |
           do     mi    |  fa     sol   |  sol  mi   re            |
    beats  2      2     |  2      2     |  1    1    1½      ½     |

    Line 4: chorus, answer, rhyme R
    chord  D7         G              D7        G
    sing   *Qui-  et  *feet  up-  |  *on  the  *floor.        |
    note   A      C   B      C    |  D    A    G        rest  |
           re     fa  mi     fa   |  sol  re   do             |
    beats  1      1   1      1    |  1    1    1½       ½     |

    """,
}

// A Chinese comma has no space after it.
pub const little_star = Example {
  verse: """
    *小-星-*星，亮-*晶-晶
    """,
  sheet: """
    A Tune for Your Rhyme
    D major, 4/4 time, 112 beats a minute

    Line 1: answer
    chord  D                   A7             D
    sing         |  *小-  星-  *星，  亮-  |  *晶-  晶        |
    note   rest  |  F♯    F♯   G      E    |  F♯    D   rest  |
                 |  mi    mi   fa     re   |  mi    do        |
    beats  4     |  1     1    1      1    |  2     1   1     |

    """,
}

// Each of these marks gives the rhythm that a comma does.
pub const wide_pauses = Example {
  options: "--key C",
  verse: """
    *Clap，and *stamp、and *turn！*round
    *小-星-星，*亮-晶-晶
    """,
  sheet: """
    A Tune for Your Rhyme
    C major, 4/4 time, 112 beats a minute

    Line 1: question
    chord  C                                                 G7
    sing         |  *Clap，  and  *stamp、  and  |  *turn！  *round        |
    note   rest  |  E        F    G         E    |  E        D       rest  |
                 |  mi       fa   sol       mi   |  mi       re            |
    beats  4     |  1½       ½    1½        ½    |  2        1½      ½     |

    Line 2: answer
    chord  G7               C
    sing   *小-  星-  星，  *亮-  晶-  晶  |
    note   G     F    D     E     D    C   |
           sol   fa   re    mi    re   do  |
    beats  ½     ½    1     ½     ½    1   |

    """,
}

// Symbols end words, but the marks that are typed for an apostrophe don't.
pub const symbols = Example {
  verse: """
    *Clap👏clap *la~la *ti‧dy a•*way
    *Up→down we´ll *go, it`s *time to *play
    """,
  sheet: """
    A Tune for Your Rhyme
    D major, 4/4 time, 112 beats a minute

    Line 1: question
    chord  D                                                  A7
    sing         |  *Clap👏  clap  *la~  la  |  *ti‧  dy  a•  *way        |
    note   rest  |  F♯       F♯    A     B   |  A     G   F♯  E     rest  |
                 |  mi       mi    sol   la  |  sol   fa  mi  re          |
    beats  4     |  1        1     1     1   |  ½     ½   1   1½    ½     |

    Line 2: answer
    chord  D                                 A7         D
    sing   *Up→  down  we´ll  *go,  it`s  |  *time  to  *play  |
    note   F♯    F♯    G      A     F♯    |  G      E   D      |
           mi    mi    fa     sol   mi    |  fa     re  do     |
    beats  1     ½     ½      1½    ½     |  1      1   2      |

    """,
}

// It fits on one sheet, so it has no pages.
pub const couplet_in_g = Example {
  options: "--key G",
  verse: """
    *Time to *put the *toys a-*way, [A]
    We'll *play with *them an-*oth-er *day. [A]
    """,
  sheet: """
    A Tune for Your Rhyme
    G major, 4/4 time, 112 beats a minute

    Line 1: question, rhyme A
    chord  G                                            D7
    sing         |  *Time  to  *put  the  |  *toys  a-  *way,
    note   rest  |  B      B   D     C    |  D      B   A      rest
                 |  mi     mi  sol   fa   |  sol    mi  re
    beats  4     |  1      1   1     1    |  1      1   1      ½

    Line 2: answer, rhyme A
    chord  D7        G                           D7         G
    sing   We'll  |  *play  with  *them  an-  |  *oth-  er  *day.        |
    note   A      |  B      B     D      D    |  C      A   G      rest  |
           re     |  mi     mi    sol    sol  |  fa     re  do           |
    beats  ½      |  1      1     1      1    |  1      1   1      1     |

    """,
}

// It has two pages.
pub const five_couplets = Example {
  verse: """
    *Time to *put the *toys a-*way, [A]
    We'll *play with *them an-*oth-er *day. [A]

    *Time to *put the *toys a-*way, [A]
    We'll *play with *them an-*oth-er *day. [A]

    *Time to *put the *toys a-*way, [A]
    We'll *play with *them an-*oth-er *day. [A]

    *Time to *put the *toys a-*way, [A]
    We'll *play with *them an-*oth-er *day. [A]

    *Time to *put the *toys a-*way, [A]
    We'll *play with *them an-*oth-er *day. [A]
    """,
  sheet: """
    A Tune for Your Rhyme
    D major, 4/4 time, 112 beats a minute

    Line 1: question, rhyme A
    chord  D                                            A7
    sing         |  *Time  to  *put  the  |  *toys  a-  *way,
    note   rest  |  F♯     F♯  A     B    |  A      F♯  E      rest
                 |  mi     mi  sol   la   |  sol    mi  re
    beats  4     |  1      1   1     1    |  1      1   1      ½

    Line 2: answer, rhyme A
    chord  A7        D                           A7         D
    sing   We'll  |  *play  with  *them  an-  |  *oth-  er  *day.        |
    note   E      |  F♯     F♯    A      A    |  G      E   D      rest  |
           re     |  mi     mi    sol    sol  |  fa     re  do           |
    beats  ½      |  1      1     1      1    |  1      1   1      1     |

    Line 4: question, rhyme A
    chord  D                                   A7
    sing   *Time  to  *put  the  |  *toys  a-  *way,
    note   F♯     F♯  A     B    |  A      F♯  E      rest
           mi     mi  sol   la   |  sol    mi  re
    beats  1      1   1     1    |  1      1   1      ½

    Line 5: answer, rhyme A
    chord  A7        D                           A7         D
    sing   We'll  |  *play  with  *them  an-  |  *oth-  er  *day.        |
    note   E      |  F♯     F♯    A      A    |  G      E   D      rest  |
           re     |  mi     mi    sol    sol  |  fa     re  do           |
    beats  ½      |  1      1     1      1    |  1      1   1      1     |

    Line 7: question, rhyme A
    chord  D                                   A7
    sing   *Time  to  *put  the  |  *toys  a-  *way,
    note   F♯     F♯  A     B    |  A      F♯  E      rest
           mi     mi  sol   la   |  sol    mi  re
    beats  1      1   1     1    |  1      1   1      ½

    Line 8: answer, rhyme A
    chord  A7        D                           A7         D
    sing   We'll  |  *play  with  *them  an-  |  *oth-  er  *day.        |
    note   E      |  F♯     F♯    A      A    |  G      E   D      rest  |
           re     |  mi     mi    sol    sol  |  fa     re  do           |
    beats  ½      |  1      1     1      1    |  1      1   1      1     |

    Line 10: question, rhyme A
    chord  D                                   A7
    sing   *Time  to  *put  the  |  *toys  a-  *way,
    note   F♯     F♯  A     B    |  A      F♯  E      rest
           mi     mi  sol   la   |  sol    mi  re
    beats  1      1   1     1    |  1      1   1      ½

    Line 11: answer, rhyme A
    chord  A7        D                           A7         D
    sing   We'll  |  *play  with  *them  an-  |  *oth-  er  *day.        |
    note   E      |  F♯     F♯    A      A    |  G      E   D      rest  |
           re     |  mi     mi    sol    sol  |  fa     re  do           |
    beats  ½      |  1      1     1      1    |  1      1   1      1     |

    Line 13: question, rhyme A
    chord  D                                   A7
    sing   *Time  to  *put  the  |  *toys  a-  *way,
    note   F♯     F♯  A     B    |  A      F♯  E      rest
           mi     mi  sol   la   |  sol    mi  re
    beats  1      1   1     1    |  1      1   1      ½

    Line 14: answer, rhyme A
    chord  A7        D                           A7         D
    sing   We'll  |  *play  with  *them  an-  |  *oth-  er  *day.        |
    note   E      |  F♯     F♯    A      A    |  G      E   D      rest  |
           re     |  mi     mi    sol    sol  |  fa     re  do           |
    beats  ½      |  1      1     1      1    |  1      1   1      1     |

    """,
}

// With its marks, "Chorus:" is a word like any other.
pub const sung_chorus_word = Example {
  verse: """
    *Cho-rus: *sing it *loud and *clear
    """,
  sheet: """
    A Tune for Your Rhyme
    D major, 4/4 time, 112 beats a minute

    Line 1: answer
    chord  D                                    A7          D
    sing         |  *Cho-  rus:  *sing  it   |  *loud  and  *clear  |
    note   rest  |  F♯     F♯    A      A    |  G      E    D       |
                 |  mi     mi    sol    sol  |  fa     re   do      |
    beats  4     |  1      1     1      1    |  1      1    2       |

    """,
}

// It has CR LF, a comment and a label in both cases.
pub const snack_time = Example {
  options: "--key Eb --meter 6/8 --tempo 60",
  verse: "# Snack Time\r\n"
    + "*Wash your *hands and *find your *seat, [a]\r\n"
    + "# slower here\r\n"
    + "*Nap-kins *on your *knees,\r\n"
    + "It's *time for *some-thing *good to *eat. [A]\r\n",
  sheet: """
    Snack Time
    E♭ major, 6/8 time, 60 beats a minute

    Line 2: question, rhyme A
    chord  E♭                                                 B♭7
    sing         |  *Wash  your  *hands  and  |  *find  your  *seat,        |
    note   rest  |  G      G     B♭      C    |  B♭     G     F       rest  |
                 |  mi     mi    sol     la   |  sol    mi    re            |
    beats  2     |  ⅔      ⅓     ⅔       ⅓    |  ⅔      ⅓     ⅔       ⅓     |

    Line 4: question
    chord  E♭                         B♭7
    sing   *Nap-  kins  *on  your  |  *knees,
    note   G      G     B♭   G     |  F        rest  rest
           mi     mi    sol  mi    |  re
    beats  ⅔      ⅓     ⅔    ⅓     |  1        ⅓     ⅓

    Line 5: answer, rhyme A
    chord  B♭7      E♭                            B♭7        E♭
    sing   It's  |  *time  for  *some-  thing  |  *good  to  *eat.        |
    note   F     |  G      G    B♭      B♭     |  A♭     F   E♭     rest  |
           re    |  mi     mi   sol     sol    |  fa     re  do           |
    beats  ⅓     |  ⅔      ⅓    ⅔       ⅓      |  ⅔      ⅓   ⅔      ⅓     |

    """,
}

// A direction mark follows each syllable.
pub const hebrew = Example {
  verse: """
    *יש לי *דג *טוב
    """,
  sheet: """
    A Tune for Your Rhyme
    D major, 4/4 time, 112 beats a minute

    Line 1: answer
    chord  D                 A7      D
    sing         |  *יש\u{200e}  לי\u{200e}  *דג\u{200e}  |  *טוב\u{200e}        |
    note   rest  |  F♯   D   E    |  D     rest  |
                 |  mi   do  re   |  do          |
    beats  4     |  1    1   2    |  3     1     |

    """,
}

// It has marks that lead a word, stand alone or are inside a syllable.
pub const odd_marks = Example {
  options: "--key E",
  verse: """
    « *Ven,¡*ya! *Cups & *toy(s) *please* »
    *ի՞նչ *la
    """,
  sheet: """
    A Tune for Your Rhyme
    E major, 4/4 time, 112 beats a minute

    Line 1: question
    chord  E                           A        E           B7
    sing         |  *« Ven,  *¡ya!  |  *Cups &  *toy(s)  |  *please »        |
    note   rest  |  G♯       B      |  C♯       G♯       |  F♯         rest  |
                 |  mi       sol    |  la       mi       |  re               |
    beats  4     |  2        2      |  2        2        |  3          1     |

    Line 2: answer
    chord  B7       E
    sing   *ի՞  նչ  *la  |
    note   B    F♯  E    |
           sol  re  do   |
    beats  1    1   2    |

    """,
}

pub const all_done = Example {
  options: "--key C",
  verse: """
    *All *done!
    """,
  sheet: """
    A Tune for Your Rhyme
    C major, 4/4 time, 112 beats a minute

    Line 1: answer
    chord  C        G7    C
    sing         |  *All  *done!  |
    note   rest  |  D     C       |
                 |  re    do      |
    beats  4     |  2     2       |

    """,
}
