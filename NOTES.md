# Notes

## Open questions about the spec
- **How smooth, how fast and for how long?** SPEC.md gives no numbers. A jam is cleared once every
  car has kept to 25 km/h or more, within 8 km/h of every other, for 10 seconds on end.
- **Should your gap be judged?** It isn't, although SPEC.md suggests a generous one. So tailgating
  can earn "cleared", and in heavy traffic the jam can then come back by itself within a minute.
  Asking for a gap would stop that, and would make 34 cars impossible.
- **Should "jam cleared" stay up for a minimum time?** It goes as soon as the traffic stops being
  smooth, which on rare occasions is too soon to read. Keeping it would show it over uneven traffic.
- **Should thinning the traffic count as a win?** It does. Remove just one of the opening 22 cars,
  and the jam can clear with no driving at all. The credit could be withheld after a removal.
- **May queued cars look as if they touch on a small terminal?** At 80 by 24 they sometimes do, at
  the 1.5 m gaps of a hard stop. Keeping them apart would take smaller cars or a smaller trace.
- **What do accelerate and brake mean, when a terminal can't tell that a key is held?** Your car
  holds a pace, which you raise and lower. The brake key is a separate tap of two seconds, after
  which the car returns to its pace.

## Rules that must always hold
1. Cars never overlap or pass through each other, even where the loop joins, whatever I press.
2. The other drivers react only to their own speed and the car ahead. Nothing scripts a jam.
3. A jam is declared cleared only when all the traffic has kept moving smoothly for a while, and a
   crawl doesn't count.
4. The road flows until I disturb it. One tap of the brakes starts a jam within seconds, and it
   doesn't go away by itself.
5. Patient driving really dissolves the jam, and so does doing just what the status line says.
6. My car is always on the road, and adding or removing traffic moves no other car.
7. Nothing moves while the game is paused.

## Other rules that a player would notice
- The loop is 396 m long, and starts with 22 cars at 50 km/h. Nothing is random.
- Your pace goes from 0 to 80 km/h in steps of 2. Your car brakes by itself rather than hit the one
  ahead, so a high pace only makes you tailgate. The others never speed up past 71 km/h.
- A jam begins when any other driver is below 15 km/h, even if you led them there gently.
- "Jam cleared" stays up, with the time that it took, until the traffic stops being smooth or you
  add or remove a car.
- A new car takes the middle of the longest gap, which may be yours, at its neighbors' average
  speed. If no gap leaves it a meter at each end, nothing is added, and the count says "full".
- Removing takes the most hemmed in car, down to yours alone. With 21 cars or fewer, a jam can fade
  by itself.
- With 35 cars or more, the traffic can only crawl, so no jam can be cleared. With 34, one can be,
  but only by creeping up to tailgate, which leaves the others just enough room. The status line
  says which it is, and suggests removing cars.
- With 30 to 33 cars, the status line has you settle at 16 km/h, wait for the last ripple to go, and
  then ease up to 26. After a win, it suggests going faster only with 24 cars or fewer.
- Keys work during a pause. A tap of the brakes takes effect when the game goes on.
- Where the ring has no room for the dashboard, one line above it has your speed, pace and gap, and
  the count of cars.
- If the terminal can't keep up, the game slows down, and doesn't skip ahead.
