# Notes

## Rules that must always hold
1. Cars never overlap or pass through each other, even where the loop joins, whatever you press.
2. The other drivers react only to their own speed and the car ahead. Nothing scripts a jam.
3. A jam is declared cleared only when all the traffic has kept moving smoothly for a while, and a
   crawl doesn't count.
4. With the opening 22 cars, the road flows until you disturb it, as adding cars can. With 22 cars
   or more, one tap of the brakes starts a jam within seconds, unless you're still closing a long
   gap. At the opening pace, it doesn't go away by itself.
5. With up to 33 cars, patient driving really dissolves the jam, and so does doing just what the top
   line says.
6. Your car is always on the road, and adding or removing traffic moves no other car.
7. Nothing moves while the game is paused, though `u` can put an earlier moment in its place. Given
   the same keys, the traffic then does exactly what it would have done from that moment.
8. A best time is always one that was really driven, in that challenge, from its standard start,
   with its own cars, to a win. Every run starts the same, and the same keys at the same moments
   give the same time. A win counts, medal and all, whether or not `u` was used, and the file
   doesn't mark it.
9. A best time is never lost or replaced by a slower one, even with two games open at once, or one
   killed while saving.
10. What the screen says about a win, and whether it was saved, is true.
11. Doing just what the top line says wins every challenge, if you start within five seconds, and
    press at least once every four while an arrow is named. A late start or a blunder can lose, but
    the top line never says that it's too late while you could still win by driving on.
12. With 16 colors or more, no other car has your car's color, except in a terminal cell that it
    shares with yours. A cell has one color, and such a cell has yours.

## Other rules that a player would notice
These add to the ones in SPEC.md and README.md.

### Driving
- The loop is 396 m long, and starts with 22 cars at 50 km/h. Nothing is random.
- Your pace goes from 0 to 80 km/h in steps of 2, and your car returns to it after a tap of the
  brakes. The car brakes by itself rather than hit the one ahead, so a high pace only makes you
  tailgate.
- Keys work during a pause. A tap of the brakes takes effect when the game goes on.
- A new car may take your gap, and starts at its neighbors' average speed. When there's no room for
  one, nothing is added, and the count says "full".
- Cars can be removed down to yours alone. With 21 or fewer, a jam can fade by itself, so removing
  cars may clear a jam in free play.
- If the terminal can't keep up, the game slows down, and doesn't skip ahead.
- `u` keeps the keys that were pressed at the very moment that it goes back to, or at this moment if
  it can't go back. It takes away a win's result, and winning again is a new win, which is compared
  with that one.

### Jams
- A driver who's below 15 km/h starts a jam even if you led them there gently.
- Your gap isn't judged. Tailgating can earn "cleared", and the jam may then come back by itself.
- "Jam cleared" stays up, with the time that it took, until the traffic stops being smooth or you
  add or remove a car. It has no minimum time.
- In free play with 30 to 33 cars, the top line has you settle at 16 km/h, wait for the last ripple
  to go, and then ease up to 26. It says that 34 cars can barely beat a crawl and that more can only
  crawl, and suggests removing some. After a jam is cleared, it suggests going faster only with 24
  cars or fewer.

### The screen
- Where the ring has no room for the dashboard, one line above it has your speed, pace and gap, and
  the count of cars.
- The trace's scale goes out to 90 seconds either way.
- The line of keys fits on one line from 72 columns.
- A refused key says why for three seconds, in place of the line of keys. In a challenge, `+` and
  `-` say that the traffic is fixed. If `u` can't go back, it says that there's nothing to take
  back, but only until the game goes on. Going back, the list and a new game end either notice.

### Challenges
- The start is what free play would have if you added the cars at its first instant, tapped the
  brakes and waited 60 seconds, so your pace is 50.
- Medals and best times go by the time that the clock shows, so two drives that show the same time
  tie, and a tie isn't a new best.
- A win at exactly 3:00.0 counts. Jams begin and clear as in free play, and neither ends a
  challenge.
- The top line names a pace of 20 km/h until the traffic is even, and then the first pace above the
  goal. Once it's too late, it says "Too late to win. Press u or r." instead, after "PAUSED." in a
  pause. The challenge still runs to 3:00.0.
- Once it has ended, only `u`, `r`, `c` and `q` do anything. `c` and `c` come back to the result.

### Best times
- The file is read again whenever the list opens, and at each win, so other games' wins count.
- A file that has anything unexpected in it, such as a time under 0:10.0 or over 3:00.0, is one that
  can't be read. A believable time that was put there by hand can't be told from a real one.
- A save writes all the bests that the game knows. It waits up to two seconds for another game to
  finish saving, and then counts as one that couldn't be written.
- A best that couldn't be saved still counts in this game, and is unsaved until the game writes it,
  or finds it or a faster time in the file. A win that's slower than a best that was saved isn't an
  unsaved best, even if that file has since been spoiled or moved. Every win tries to save, but the
  list and `q` try only while a best is unsaved, and Ctrl-C and signals never do. If writing an
  unsaved best fails, the list says that times can't be written, which it says at no other time, and
  `q` quits without a word.
- If the file can't be read and this game knows no earlier time, a win's previous best is "unknown",
  and it isn't called a new best. If the game knows one, the win is compared with that.
- A result keeps what it first said, whatever happens to the file. Only its warnings go, once the
  game finds that time, or a faster one, saved. If the file has one at the win, there are none.
