# Reviews

## 2027-01-06, at 66ba23e
I found two small bugs, both in what the screen says about best times when their file changes during
a game. Neither loses a saved time. I found none in `u`, the traffic or the advice.

### What I tried
- 24 random games of keys, `u`, `r` and the list, at random screen sizes. Each matched a model that
  keeps every moment.
- 5,071 jams of up to 33 cars, made by random driving and changes of traffic. Doing what the status
  line says cleared them all. In random drives with 35 cars or more, the traffic was never smooth
  for over half a second.
- The built program on a terminal: a held key, 2,000 presses of `u` at once, 300 of `r`, `u` from a
  win, and resizing from 2 by 2 to 400 by 120.
- Real wins with the file of times missing, empty, cut short, linked, moved or replaced, with odd
  values of `HOME` and `XDG_STATE_HOME`, and with three games winning together.

### Bugs
"Win" below means: press `c` and `1`, set pace 26, press `p`, and set pace 48 at 0:20. That wins in
about 1:07.

**1. A result can change after `c` and `c`, and call a slower time a new best.**
- Input: start with best-times.json cut short, as `{"tenths":[420,5`, and win. The result rightly
  says "Previous best: unknown". Leave it up, mend the file to `{"tenths":[420,513,null,null,null]}`,
  and press `c`. The list shows a best of 0:42.0. Press `c` again.
- Right: the same result, or else "Previous best: 0:42.0" and "You didn't beat it." NOTES.md says
  that `c` and `c` come back to the result, and that such a win isn't called a new best.
- Seen: for a win in 1:06.9, "Previous best: none" and "A new best!"
- It happens the other way too. Win with no file, so that the win is saved, then add a stray letter
  to the file and press `c` and `c`. The result now says "Previous best: unknown" and "This win
  wasn't saved.", though it was.

**2. After README.md's cure for a bad file, the game says that times can't be written, when they
can.**
- Input: put `junk` in best-times.json, and win. Move the file away, as README.md says, and press
  `c`. Moving away a good file after a saved win does the same.
- Right: no such warning, or one that says that a time isn't saved yet. README.md gives this warning
  for a file that can't be written. This one can, and no write has been tried since the move.
- Seen: "Your best times can't be written.", in the list and on the result, so the cure seems to have
  failed. The next win is saved as usual.

### For the owner to decide
These look deliberate, and I saw each of them.
- **An unsaved win is lost at `q`, even once it could be saved.** After bug 2's steps, the list shows
  1:07.0 and silver, but quitting writes nothing. Only another win saves it.
- **A win that used `u` is saved like any other.** This is the open question in NOTES.md. The file
  doesn't mark such times, so they can't be picked out later.
- **At a low pace, a jam clears with no key pressed.** Clear the first jam at pace 30, and "brake for
  another". It says JAM CLEARED 0:47 by itself. With 22 cars, that happens at each pace that I tried
  from 26 to 44. Rule 4 in NOTES.md says that a jam doesn't go away by itself, and names no pace.
- **Removing every other car earns JAM CLEARED.** Tap, wait five seconds, and press `-` 21 times.
- **A best-times.json that links to a file in another folder can't be read or saved.** The game says
  so, but README.md doesn't mention it. A link in place of the whole folder works.

I didn't count a named pipe in place of the file, which freezes the game at `c`, since no player
would have one.

## 2027-01-06, a second review, at 24fd9b5
I looked where the review above didn't, and found three small bugs. None loses a time or stops the
game. The code hasn't changed since that review, so its two bugs are still open.

### What I tried
- The top line's coaching in all five challenges, with players who act up to five seconds late,
  start late, or brake once on the way. It won all of 60,000 games that began with up to half a
  minute of random driving. No steady pace wins any challenge.
- A tap of the brakes with 22 to 36 cars at each pace from 26 to 80, with 1 to 21 cars at pace 50,
  and while speeding up after a cleared jam.
- The road, the list and the result on screens from 36 by 10 up, and six settings of the terminal's
  colors and language. The game also ran at 0 by 0, 1 by 1 and 1000 by 300.
- Other forms of the arrow keys, function keys, pasted text, Ctrl-Z and `fg`, Ctrl-C, closing the
  terminal, and having none.
- The clock against real time, which it matched over 40 seconds at 240 by 65 with a key held. Memory
  stayed at 4 MB for nearly five minutes.
- Twelve odd files of times, such as one with its key twice or with two documents. A win while the
  save was locked, and one after a save was left half done. All did as README.md and NOTES.md say.

### Bugs
I saw each of these in the built program.

**1. On a 16-color terminal, the fastest cars have your car's color.**
- Input: run `TERM=xterm tmp/main` at 80 by 24, with `COLORTERM` unset. Tap Space, and pause 20
  seconds later. `TERM=screen` and `TERM=linux` do the same.
- Right: one blue car, and the fast ones green. README.md says "Your car is the blue one", and that
  the others run from red to green.
- Seen: four bright cyan cars, which are yours and the three that are doing 60 km/h or more. The
  legend's last swatch is that cyan too. Only the YOU tag tells which is yours. With
  `TERM=xterm-256color`, the same scene is right.

**2. A slow player who does just what the top line says loses challenges 3, 4 and 5.**
- Input: press `c`, `5` and `p`. At 0:05, 0:10, 0:15 and so on, read the top line, and press once
  the arrow that it names, if any.
- Right: a win. That's rule 10 in NOTES.md, and README.md says that it's so "at every speed of
  reaction from one tick to five seconds".
- Seen: TIME IS UP, with 0.1 of the 10 seconds held. Challenges 3 and 4 end the same way, and so
  does challenge 5 with presses at 0:02, 0:07 and so on. With one more press, at 0:00.0, the same
  player wins it in 2:46.8. In simulated games, it took 4.7 seconds or more between presses to lose.

**3. At a high speed, a tap of the brakes starts no jam.**
- Input: in free play, tap Space, set pace 30 five seconds later, and wait for JAM CLEARED. Raise
  the pace to 70 at once, and tap Space seven seconds later, at 70 km/h with a gap of 68 m.
- Right: a jam within seconds. Rule 4 in NOTES.md says so for 22 cars or more, and names no speed.
  The owner may prefer to narrow the rule, since a long gap that soaks up a tap is fair driving.
- Seen: UNEVEN, then FLOWING 51 seconds after the tap, and no jam in 100 seconds. Pace 80 gives no
  jam either. At pace 50, the same steps give one in two seconds.

### For the owner to decide
- **The top line goes on coaching when its way can no longer win.** Leave challenge 5 alone for a
  minute, and then do just what it says. At 2:59.9 it reads "Hold pace 32 for ten seconds. That's
  the goal.", and then time is up. In simulated games, one tap of the brakes from 1:26 on also lost
  it. README.md says that the top line "coaches you to a win", and only its list of tests mentions
  the first half minute.
