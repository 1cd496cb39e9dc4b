# Notes

## Open questions about the spec
- Is a win an "unsaved best" if it's slower than a best that was saved in a file that has since been
  spoiled or moved? For now it isn't. Its result says that it wasn't saved, but neither the list nor
  `q` writes anything for it. The next win saves the faster time again.
- Does rule 15 cover a car that shares a terminal cell with yours? A cell has one color, so such a
  cell is still all drawn in yours, rather than hide the other car. That happens along your line in
  the trace, and in queues, though seldom on a screen of 80 by 24 or more.

## Rules that must always hold
1. Cars never overlap or pass through each other, even where the loop joins, whatever I press.
2. The other drivers react only to their own speed and the car ahead. Nothing scripts a jam.
3. A jam is declared cleared only when all the traffic has kept moving smoothly for a while, and a
   crawl doesn't count.
4. With the opening 22 cars, the road flows until I disturb it, as adding cars can. With 22 cars or
   more, one tap of the brakes starts a jam within seconds, unless I'm still closing a long gap. At
   the opening pace, it doesn't go away by itself.
5. With up to 33 cars, patient driving really dissolves the jam, and so does doing just what the
   status line says.
6. My car is always on the road, and adding or removing traffic moves no other car.
7. Nothing moves while the game is paused, though `u` can put an earlier moment in its place.
8. A best time is always one that was really driven, in that challenge, from its standard start,
   with its own cars, to a win. Every run starts the same, and the same keys at the same moments
   give the same time. A win counts, medal and all, whether or not `u` was used, and the file
   doesn't mark it.
9. A best time is never lost or replaced by a slower one, even with two games open at once, or one
   killed while saving.
10. Doing just what the top line says wins every challenge, if I start within five seconds, and
    press at least once every four while an arrow is named. A late start or a blunder can lose.
11. After going back with `u`, the traffic does exactly what it would have done from that moment,
    given the same keys.
12. A game in which I never press `u` plays just as it would without that key, and as smoothly.
13. What the screen says about a win, and whether it was saved, is true.
14. The top line never says that it's too late while I could still win by driving on.
15. With 16 colors or more, no other car has my car's color.

## Other rules that a player would notice
- The loop is 396 m long, and starts with 22 cars at 50 km/h. Nothing is random.
- Your pace goes from 0 to 80 km/h in steps of 2. Your car brakes by itself rather than hit the one
  ahead, so a high pace only makes you tailgate. The others never speed up past 71 km/h.
- A terminal can't tell that a key is held, so your car holds its pace. The brake key is a separate
  tap of two seconds, after which the car returns to that pace.
- Your gap isn't judged. Tailgating can earn "cleared", and the jam may then come back by itself.
- A jam begins when any other driver is below 15 km/h, even if you led them there gently.
- "Jam cleared" stays up, with the time that it took, until the traffic stops being smooth or you
  add or remove a car. It has no minimum time.
- A new car takes the middle of the longest gap, which may be yours, at its neighbors' average
  speed. If no gap leaves it a meter at each end, nothing is added, and the count says "full".
- Removing takes the most hemmed in car, down to yours alone. With 21 cars or fewer, a jam can fade
  by itself, so removing cars may clear a jam in free play.
- With 35 cars or more, the traffic can only crawl, so no jam can be cleared. With 34, one can be,
  but only by creeping up to tailgate, which leaves the others just enough room. The status line
  says which it is, and suggests removing cars.
- In free play with 30 to 33 cars, the status line has you settle at 16 km/h, wait for the last
  ripple to go, and then ease up to 26. After a jam is cleared, it suggests going faster only with
  24 cars or fewer.
- Keys work during a pause. A tap of the brakes takes effect when the game goes on.
- Where the ring has no room for the dashboard, one line above it has your speed, pace and gap, and
  the count of cars.
- If the terminal can't keep up, the game slows down, and doesn't skip ahead.
- Queued cars may look joined on a small screen.
- The trace's scale counts seconds from now, out to 90 either way.
- `u` keeps the keys that were pressed at the very moment that it goes back to, and takes back all
  later ones. If it can't go back, it keeps the keys of this moment, and only pauses.
- `u` then says that there's nothing to take back, in place of the line of keys, for three seconds
  or until the game goes on.
- The line of keys fits on one line from 72 columns.

### In a challenge
- The start is what free play would have if you added the cars at its first instant, tapped the
  brakes and waited 60 seconds. It's paused, with a pace of 50 and the clock at zero.
- The clock counts game time in tenths of a second, rounded up. Medals and best times go by the time
  that's shown, so two drives that show the same time tie, and a tie isn't a new best.
- A win at exactly 3:00.0 counts. Jams begin and clear as in free play, and neither ends a
  challenge.
- The top line names a pace of 20 km/h until the traffic is even, and then the first pace above the
  goal. That's a safe way to win, and not the way to gold.
- As soon as less time is left than is still to be held, it says "Too late to win. Press u or r."
  instead of naming a pace. In a pause, that follows "PAUSED." The challenge still runs to 3:00.0.
- `+` and `-` say that the traffic is fixed, in place of the line of keys, for three seconds.
- Once it has ended, only `u`, `r`, `c` and `q` do anything. `c` and `c` come back to the result.
- `u` goes back no further than 0:00.0, and never into the minute before the start.
- `u` takes away a win's result, but not its best time. Winning again is a new win, which is
  compared with that one.
- If the saved times can't be read and this game knows no earlier one, a win's previous best is
  "unknown", and it isn't called a new best. If it knows one, the win is compared with that.
- A result keeps what it first said, whatever happens to the file. Only its warnings go, once the
  game finds that time, or a faster one, saved. If the file has one at the win, there are none.
- A win waits up to two seconds for another game to finish saving, and then counts as one that
  couldn't be written.
- The best times are read again whenever the list opens, and at each win, so other games' wins
  count.
- A best that couldn't be saved still counts in this game. It's tried again, just as at a win, when
  the list opens, at `q` and at the next win. If that fails at `q`, the game quits without a word.
  Ctrl-C and signals don't try.
- A best stops being unsaved once the game finds it, or a faster time, in the file. With no unsaved
  best, the list and `q` write nothing, even if the file has gone. Any save writes all the bests
  that the game knows.
- The list says that times can't be written only while a best is unsaved because writing it failed.
- A file of times that has anything unexpected in it, such as a time under 0:10.0 or over 3:00.0, is
  one that can't be read. A believable time that was put there by hand can't be told from a real
  one.
