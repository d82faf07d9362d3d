# A laser room with the most sensors that can be compared.
limit 2e-5

sensor reed1   cost=25     stuck=0.01  trip=0.002
sensor reed2   cost=25     stuck=0.01  trip=0.002
sensor hall    cost=40     stuck=0.005 trip=0.004
sensor latch   cost=120    stuck=0.002 trip=0.01
sensor plunger cost=18.50  stuck=0.02  trip=0.005
sensor beam    cost=310    stuck=0.001 trip=0.02

shared magnet  sensors=reed1,reed2,hall stuck=5e-4 trip=0
shared frame   sensors=latch,plunger    stuck=2e-4 trip=1e-3
shared supply  sensors=hall,beam        stuck=1e-5 trip=3e-4
