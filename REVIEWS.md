# Reviews

## 2027-01-06, at 66ba23e
I found two small bugs, both in what the screen says about best times when their file changes during
a game. Neither loses a saved time. I found none in `u`, the traffic or the advice.

### What I tried
- 24 random games of keys, `u`, `r` and the list, at random screen sizes. Each matched a model that
  keeps every moment.
- 5,071 jams of up to 33 cars, made by random driving and changes of traffic. Doing what the status
  line says cleared them all. In random drives with 35 cars or more, the traffic was never smooth
  for over half a second.
- The built program on a terminal: a held key, 2,000 presses of `u` at once, 300 of `r`, `u` from a
  win, and resizing from 2 by 2 to 400 by 120.
- Real wins with the file of times missing, empty, cut short, linked, moved or replaced, with odd
  values of `HOME` and `XDG_STATE_HOME`, and with three games winning together.

### Bugs
"Win" below means: press `c` and `1`, set pace 26, press `p`, and set pace 48 at 0:20. That wins in
about 1:07.

**1. A result can change after `c` and `c`, and call a slower time a new best.**
- Input: start with best-times.json cut short, as `{"tenths":[420,5`, and win. The result rightly
  says "Previous best: unknown". Leave it up, mend the file to `{"tenths":[420,513,null,null,null]}`,
  and press `c`. The list shows a best of 0:42.0. Press `c` again.
- Right: the same result, or else "Previous best: 0:42.0" and "You didn't beat it." NOTES.md says
  that `c` and `c` come back to the result, and that such a win isn't called a new best.
- Seen: for a win in 1:06.9, "Previous best: none" and "A new best!"
- It happens the other way too. Win with no file, so that the win is saved, then add a stray letter
  to the file and press `c` and `c`. The result now says "Previous best: unknown" and "This win
  wasn't saved.", though it was.

**2. After README.md's cure for a bad file, the game says that times can't be written, when they
can.**
- Input: put `junk` in best-times.json, and win. Move the file away, as README.md says, and press
  `c`. Moving away a good file after a saved win does the same.
- Right: no such warning, or one that says that a time isn't saved yet. README.md gives this warning
  for a file that can't be written. This one can, and no write has been tried since the move.
- Seen: "Your best times can't be written.", in the list and on the result, so the cure seems to have
  failed. The next win is saved as usual.

### For the owner to decide
These look deliberate, and I saw each of them.
- **An unsaved win is lost at `q`, even once it could be saved.** After bug 2's steps, the list shows
  1:07.0 and silver, but quitting writes nothing. Only another win saves it.
- **A win that used `u` is saved like any other.** This is the open question in NOTES.md. The file
  doesn't mark such times, so they can't be picked out later.
- **At a low pace, a jam clears with no key pressed.** Clear the first jam at pace 30, and "brake for
  another". It says JAM CLEARED 0:47 by itself. With 22 cars, that happens at each pace that I tried
  from 26 to 44. Rule 4 in NOTES.md says that a jam doesn't go away by itself, and names no pace.
- **Removing every other car earns JAM CLEARED.** Tap, wait five seconds, and press `-` 21 times.
- **A best-times.json that links to a file in another folder can't be read or saved.** The game says
  so, but README.md doesn't mention it. A link in place of the whole folder works.

I didn't count a named pipe in place of the file, which freezes the game at `c`, since no player
would have one.
