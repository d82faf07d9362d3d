# The most that the officer accepts for the chance of missing an opening.
limit 1e-3

sensor reed   cost=25  stuck=0.01  trip=0.002
sensor hall   cost=40  stuck=0.005 trip=0.004
sensor latch  cost=120 stuck=0.002 trip=1%

# A stray magnet holds both magnetic switches shut, and a loose frame shakes two of them open.
shared magnet sensors=reed,hall  stuck=5e-4 trip=0
shared frame  sensors=reed,latch stuck=0    trip=1e-3
