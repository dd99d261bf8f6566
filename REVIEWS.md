# Reviews

## 2027-01-08, at 7c1cfc8

### Bugs

One, which is small.

1. **The photograph of a finished tower cuts off the top of the arc.**
   - **Input.** In tower I, press no key for 1900 ticks, hold right for 110, and then hold left to the
     top, which comes at tick 2127. Press "Save picture".
   - **Right answer.** The last loop shows whole, as it does in the game. SPEC.md and README.md both say
     that the whole climb develops into the picture.
   - **What it did.** The top edge of the last panel slices through the loop, in the saved file too, and
     the plate does the same. The loop rose 189 above the top gap, and the picture stops at 130. Of 1,500
     randomly blown climbs of the five towers, 206 finished with some of the arc above that, by as much
     as 112. They were in towers I, II, IV and V. The five flawless routes fit.

### For the owner to decide

- **"Clean +20" and the arc hide each other.** README.md names half of this. In tower I, hold left from
  tick 460: at tick 510, at 844 by 390, the glimmer blots out the middle of the label. With no glimmer,
  the label covers most of the short arc just above each gap.
- **Spikes come too late beside two fans.** README.md calls them "the time to let go", which is tested
  only in tower I, and held there in thousands of my tries. In tower III, hold left from tick 700. The
  spikes come at tick 722 and the snap at 732, or at 741 if you let go at once. That floor's hint does say
  to blow against the fans.
- **Some keys depend on the keyboard's layout.** With a Russian layout's key events, D blows, but P and M
  do nothing. With a French one's, the key marked A doesn't blow. The arrows and buttons are unaffected.
- **Starting over forgets a key that's still held.** Hold right and tap R: the new climb isn't blown until
  right is pressed again.

### What I tried, and found sound

- **The rules,** from a caller that isn't committed: those 1,500 climbs, 300 in storms, and 6,000 on single
  floors, which took in every kind with glass and all six of the storms' own, both ways round. No arc
  crossed glass or leapt, and none jumped to a glimmer that had been below the window. In storms 1 to 400,
  the narrow gaps are just the start and the floors' tops. After 905 snaps, the exposure keeps 900.
- **The built page,** in Chromium, with key, mouse and touch events: tower I with no key, a snap in the tick
  that reaches the top, a storm won and several lost, climbing again, and saving both kinds of photograph.
  Also 24 ways into and out of the pause menu, a mouse let go off the canvas, two fingers, 14 odd addresses,
  seven time zones, and windows from 320 by 454 to 1280 by 800.
- **Bests:** the same storm in two tabs, a best from before the bonus, a saved entry that's cut short, and
  storage that's full or blocked, which gets a notice.

I didn't check the sound or reduced motion, or use any other browser.

## 2027-01-08, at 44cd923

A second look, at what the review above left out. The code hasn't changed since, so its bug still stands.

### Bugs

One more, on touch screens.

1. **A finger that's down as the last screen comes presses a button on it, and the photograph is lost.**
   - **Input.** On a touch screen of 390 by 800, start storm 7 and don't blow. About a second after "The
     jar is empty", put a finger on the → at the bottom right. Lift it as the last screen appears.
   - **Right answer.** The last screen stays, and the photograph develops, as README.md says. The press
     began on the tower, before there was any button. A mouse does nothing there, and neither does a
     finger that's down as the pause menu opens.
   - **What it did.** The lift pressed "Choose a tower". The title came up before the photograph had
     developed, and there's no way back to save it. At the top of tower I the → does the same, and the ←
     presses "Climb again". A little higher, a finger pressed "Next tower" or "Random storm". Presses of
     0.2 to 3 seconds all did it, in Chromium's emulation of touch. I had no real phone.

### For the owner to decide

- **Mute resumes a paused game, and doesn't mute it.** Tap Pause, and then Mute, which still shows, dimmed,
  behind the menu. The menu closes and the climb goes on with its sound. Only the M key mutes during a pause.
- **With forced colors (high contrast), the Length gauge is blank, and a full jar looks empty.** That's in
  a dark theme. In a light one, the gauge shows only the part that's left. The jar's seconds and the
  canvas are unaffected.

### What I tried, and found sound

- **Sound,** measured from a live audio context: starting by a tap, a click and Enter, Mute and Pause,
  muting before a reload and with full storage, going to another page and back, and both kinds of ending.
  The title and the last screen are silent, and the fanfare doesn't clip.
- **Reduced motion:** the title is still, the photograph appears at once, and switching it on or off during
  a climb leaves the score as it was.
- **Saving a picture and leaving at once,** for a tower and a storm of 15 floors. The file always came.
  Also zooming right in and then turning the phone, and the last screen down to 320 by 454 and 568 by 320.
- **Keys** after Tab, a click on the canvas and dismissing a notice, and M with Shift or Caps Lock. The
  first floor takes the same 7.8 seconds at five frame rates from 30 to 240 a second.
- **The rules,** from a caller that isn't committed. In 1,500 randomly blown climbs of the five towers, no
  arc or glimmer rose out of view, no foot stayed at a dead end for two seconds, and no one shortcut
  glimmered for over a second. The tests' pilot won all 168 daily storms that I gave it, from January to
  June 2027, with no snap.

I used only Chromium, and no screen reader.
