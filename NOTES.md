# Notes

## Open questions about the spec
- **How smooth, how fast and for how long?** SPEC.md gives no numbers. A jam is cleared once every
  car has kept to 25 km/h or more, within 8 km/h of every other, for 10 seconds on end.
- **What do accelerate and brake mean, when a terminal can't tell that a key is held?** Your car
  holds a pace, which you raise and lower. The brake key is a separate tap of two seconds, after
  which the car returns to its pace.

## Rules that must always hold
1. Cars never overlap or pass through each other, even where the loop joins, whatever I press.
2. The other drivers react only to their own speed and the car ahead. Nothing scripts a jam.
3. A jam is declared cleared only when all the traffic has kept moving smoothly for a while, and a
   crawl doesn't count.
4. The road flows until I disturb it. One tap of the brakes starts a jam within seconds, and it
   doesn't go away by itself.
5. Patient driving really dissolves the jam.
6. My car is always on the road, and adding or removing traffic moves no other car.
7. Nothing moves while the game is paused.
