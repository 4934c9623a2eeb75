# exactrandom

Draws exponential and normal random numbers exactly, a binary digit at a time.
