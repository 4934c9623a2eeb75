// Draws exponential and normal random numbers exactly, from the caller's random bits.

pub module

part bits

import random
import ./core/tape as tapes { Tape }
