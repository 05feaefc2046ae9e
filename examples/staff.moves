# A staff fighter, and some replies to try against them. Lengths are in centimeters.
# A rectangle is X Y WIDTH HEIGHT, where X runs forward from the feet and Y runs up from the floor.
distance 150

stance ready
  vulnerable -20 0 40 145
  vulnerable -10 145 24 30

# A guard blocks everything, so a reply can wait in it for a gap.
stance guard

move thrust
  frames 6
    vulnerable -30 0 45 140
    vulnerable -20 140 24 30
  frames 4 step 15
    vulnerable -30 0 60 130
    vulnerable 5 130 24 30
    strike 30 100 140 16
  frames 3
    vulnerable -25 0 55 135
    vulnerable 0 135 24 30

move sweep
  frames 2 step 15
    vulnerable -25 0 55 110
    vulnerable 0 110 24 30
  frames 5
    vulnerable -30 0 65 85
    vulnerable 10 85 24 30
    strike 35 5 125 30
  frames 4
    vulnerable -25 0 55 115
    vulnerable 0 115 24 30

move overhead
  frames 3 step 10
    vulnerable -25 0 50 145
    vulnerable -15 145 24 30
  frames 2
    vulnerable -20 0 50 145
    vulnerable 0 145 24 30
    strike 25 180 75 30
  frames 4
    vulnerable -20 0 55 130
    vulnerable 10 130 24 30
    strike 35 90 120 60

move twirl
  frames 1
    vulnerable -20 0 45 140
    vulnerable -5 140 24 30
  frames 4
    vulnerable -20 0 45 140
    vulnerable -5 140 24 30
    strike 30 30 95 140

move withdraw
  frames 2 step -20
    vulnerable -25 0 50 140
    vulnerable -10 140 24 30
  frames 5 step -25
    vulnerable -25 0 45 145
    vulnerable -15 145 24 30

move jab
  frames 5
    vulnerable -20 0 45 140
    vulnerable -5 140 24 30
  frames 2 step 10
    vulnerable -20 0 50 140
    vulnerable 5 140 24 30
    strike 30 100 65 20
  frames 5
    vulnerable -20 0 45 140
    vulnerable -5 140 24 30

move front-kick
  frames 8
    vulnerable -25 0 45 140
    vulnerable -20 140 24 30
  frames 3 step 25
    vulnerable -25 0 45 135
    vulnerable -30 135 24 30
    vulnerable 20 70 50 25
    strike 50 65 65 30
  frames 9
    vulnerable -20 0 50 140
    vulnerable -10 140 24 30

move rising-palm
  # Nothing can hit the first frames of this one.
  frames 6
  frames 3 step 20
    vulnerable -20 0 45 150
    vulnerable -5 150 24 30
    strike 25 95 55 100
  frames 15
    vulnerable -20 0 45 140
    vulnerable -5 140 24 30

sequence flowing-staff from ready
  play thrust sweep overhead withdraw

sequence jab from guard
  play jab

# The twirl fills the gap between the sweep and the overhead, so a jab can only trade.
sequence sealed-staff from ready
  play thrust sweep twirl overhead withdraw

sequence front-kick from guard
  play front-kick

sequence rising-palm from guard
  play rising-palm

sequence unguarded-jab from ready
  play jab
