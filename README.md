# coast
Tells each feedback loop how long it may coast before its next measurement and command, and shares scarce communication slots among the loops.
