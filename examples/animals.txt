# A question that rises on the animal's name.
say: Is that a cat?
|           caaat?
|
|
| Is that a
like: Is that a gi-*raffe?
like: Is that a hip-po-*pot-a-mus?

# A pause for suspense, and then a fall.
say: It's an elephant!
|             el
| It's an ...
|               e
|                phant!
like: It's a *bee!
like: It's a *ba-by kan-ga-*roo!

# A doubtful answer, which slides down and up again.
say: Well, maybe.
|              may
| Well              ~
|     ~           be
like: Hmm, *poss-i-bly.
like: *No.

# The emphasis is in the middle, and the line goes on.
say: Is the cat in the box?
|                   box?
|        CAT in the
| Is the
like: Is the *al-li-ga-tor in the *bath-tub?
like: Is the *dog *there?
