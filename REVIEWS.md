# Reviews

## 2027-01-09, of cfceafb

Played the built page in headless Chromium, by keys, mouse and emulated touch, but on no real phone.
Tried the jar and its hints in six of the ticket's cases, pauses and restarts, two tabs, eleven
edits of the saved text, full and refused storage, a killed browser, 1665 saved bests, a run of ten
minutes and odd street numbers. Outside the page, the lamplighter found a way and then another on
each of 1665 streets. On 600 streets, a random run with the jar was never shut in, was never inside
anything solid, met no change without a warning, and read back as the same run. Two of those, played
on the page, were saved key for key.

### Bugs, worst first

1. **Once a failed save's notice is dismissed, later bests are lost with no warning.**
   - Input: fill the site's storage, or have the browser refuse it. Get home on street 1. The page
     says "Your changes couldn't be saved on this device." Choose Next street, dismiss the notice,
     and get home on street 2.
   - Right: the page says so again. README.md says that a new best is lost if the storage is full or
     refused, and "The page says so."
   - Seen: no notice, there or on a third street. The page shows "Your best: 43.60 s", and Best
     times lists the runs beside one that really is saved. After a reload, street 2 has "No best
     time yet".

2. **On a touch screen, she can't go on from a pause with a thumb down.**
   - Input: start a run by touch, lift every finger, and tap Pause. Put a thumb where the Right pad
     was, and tap "Go on" with the other.
   - Right: the run goes on, and she runs right. README.md says "On going on from a pause, every key
     or thumb that's down counts, whenever it went down."
   - Seen: the tap does nothing, and the run stays paused. If it's resumed by P or the mouse instead,
     the thumb doesn't count: she stands still with it on the Right pad, even if it slides.

3. **Pause and Start again ignore a tap while a thumb is on a pad.**
   - Input: on a touch screen, hold the Right pad, and tap Pause or Start again with another finger.
   - Right: the run pauses or starts again, as it does by P or R with Right held. The game is played
     with two thumbs, and one is nearly always on that pad.
   - Seen: nothing happens, and she and the clock run on. The same tap works once the thumb is up.

4. **A jump key that's only held makes her jump after a fall.**
   - Input: on street 1, press Space at the start and never let go. Hold Right from 2.00 to 2.50 s,
     and press ↓ at 3.00 s. She falls, and is back at the start by 4.33 s.
   - Right: she stands at her corner. README.md called it proved that "a key that's only held starts
     no jump", and holding the key doesn't jump again when she lands.
   - Seen: she makes a full jump with no press, and is about 3.5 m up at 4.73 s. Saved bests may
     rely on this jump.

### For the owner to decide

- **Should a best outlast a crash?** With the browser killed just after a result, the new best was
  gone on reopening, with no message. README.md lists this.
- **Should a player be able to remove bests?** The storage holds about 1900 runs. After that no new
  street's best can be kept, unless she clears the site's data and loses them all.
- **Should an old tab be told to reload?** README.md says that a tab from before a fall kept the
  light can drop a best that needs that rule. I couldn't make it do so. That tab said "Your saved
  runs couldn't be read", though they were sound, and then refused to save its own new best.
- **Should a bad link say so?** `/?street=412.`, as at the end of a sentence, opens street 1 with no
  message. So do `/?street=0` and `/?street=1000000`.

## 2027-01-09, second review, of e3186dd

The code is as it was, so bugs 1 to 4 stand, and the numbers here go on from them. Played the release
build in headless Chromium, with emulated touch and on no real phone. Looked at what covers the
street at nine phone sizes. Tried damage in a large store, room freed after a failed save, storage
cleared from another tab, damaged preferences, and bests of up to eight hours. Also tried typed street
numbers, sorting Best times, Back and Forward in a run, 300 quick changes of street, a dropped
connection, a thumb held through the door, Caps Lock, forced colors, and Tonight's street in four
time zones. Outside the page, the lamplighter got home before dawn on each of 150 streets, against a
best with random waits and floors.

### Bugs, worst first

5. **On a phone, the hints hide her, her floor and its warning.**
   - Input: with nothing saved, play street 1 by touch in a window of 375 by 553. Hold the Right pad
     for 0.50 s, and tap the jar's pad at 3.00 s, as the hint says to. Look at 3.50 s.
   - Right: she and her paving are in sight, with the thick stitches that say it's about to go.
     SPEC.md says "The picture and the collisions always agree", and README.md that the light never
     changes a surface "without the full warning".
   - Seen: the hint's dark plate covers the pavement from about 5 m behind her to 8 m ahead, and all
     of her but her head. No warning can be made out, nor which paving is black. A hint stays for up
     to 5 s with the clock running, and hints come in every run until she first gets home.
   - The hint about borrowing does the same at 320 by 568 and 568 by 320. Larger phones lose the
     subway: follow the lamplighter on street 1, and at 6.00 s "The lamps are going out" hides her
     and her floor at 800 by 360, 667 by 375 and 360 by 640, and the floor alone at 844 by 390. At
     1280 by 720 it hides neither.

6. **One damaged entry can cost half the room for bests.**
   - Input: put 997 entries of 2616 letters in `best-runs`, for streets 1000 to 1996, and change one
     letter of one to `?`. Get home on streets 1, 2, 3 and 412 in about 42 s each, with a reload
     before each.
   - Right: all four are kept. README.md says that a damaged entry "costs only itself", and that the
     storage "holds about 1900 runs". With 1200 entries and no damage, a new best is kept.
   - Seen: the fourth gets "Your changes couldn't be saved on this device", with 999 runs stored.
     After a reload, street 412 has "No best time yet". Since the first save, the storage has also
     held a whole copy of the old text, as `best-runs.replaced`, which no reload or save removed.

7. **A mistyped street number's notice follows her into the run, and blocks the pads.**
   - Input: by touch at 360 by 640, open street 7, type 1234567 as the number, and tap Run home. Hold
     the middle of the Left or Right pad.
   - Right: either the menu stays until the number is put right, or the run starts and the pads work.
   - Seen: street 7 starts, with "Street number: This isn't valid." over most of the Left, Right and
     jump pads. It's still there after 30 s, and she doesn't move until it's dismissed. It doesn't say
     which numbers are allowed.

### For the owner to decide

- **Should the page say when the lamplighter is missing?** With the connection down, two quick
  changes of street left no gold ghost, and "Watch the lamplighter" disabled, with no message. She was
  still missing 15 s after the connection came back, and returned with the next change of street.
- **Should a run that's left idle pause itself?** A first run is saved however long it took, and slows
  its street until it's beaten. With a stored best of two minutes, the page opened in 1 s and drew 51
  frames a second at the start. With one of an hour, that was 4 s and 22, and with one of eight hours,
  20 s and 7.
- **Should the help keep its colors in a high-contrast theme?** With forced colors, the awnings under
  "Try the lamps" have none, and the solid ones can't be seen at all.
