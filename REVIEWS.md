# Reviews

## 2027-01-09, of cfceafb

Played the built page in headless Chromium, by keys, mouse and emulated touch, but on no real phone.
Tried the jar and its hints in six of the ticket's cases, pauses and restarts, two tabs, eleven
edits of the saved text, full and refused storage, a killed browser, 1665 saved bests, a run of ten
minutes and odd street numbers. Outside the page, the lamplighter found a way and then another on
each of 1665 streets. On 600 streets, a random run with the jar was never shut in, was never inside
anything solid, met no change without a warning, and read back as the same run. Two of those, played
on the page, were saved key for key.

### Bugs, worst first

1. **Once a failed save's notice is dismissed, later bests are lost with no warning.**
   - Input: fill the site's storage, or have the browser refuse it. Get home on street 1. The page
     says "Your changes couldn't be saved on this device." Choose Next street, dismiss the notice,
     and get home on street 2.
   - Right: the page says so again. README.md says that a new best is lost if the storage is full or
     refused, and "The page says so."
   - Seen: no notice, there or on a third street. The page shows "Your best: 43.60 s", and Best
     times lists the runs beside one that really is saved. After a reload, street 2 has "No best
     time yet".

2. **On a touch screen, she can't go on from a pause with a thumb down.**
   - Input: start a run by touch, lift every finger, and tap Pause. Put a thumb where the Right pad
     was, and tap "Go on" with the other.
   - Right: the run goes on, and she runs right. README.md says "On going on from a pause, every key
     or thumb that's down counts, whenever it went down."
   - Seen: the tap does nothing, and the run stays paused. If it's resumed by P or the mouse instead,
     the thumb doesn't count: she stands still with it on the Right pad, even if it slides.

3. **Pause and Start again ignore a tap while a thumb is on a pad.**
   - Input: on a touch screen, hold the Right pad, and tap Pause or Start again with another finger.
   - Right: the run pauses or starts again, as it does by P or R with Right held. The game is played
     with two thumbs, and one is nearly always on that pad.
   - Seen: nothing happens, and she and the clock run on. The same tap works once the thumb is up.

4. **A jump key that's only held makes her jump after a fall.**
   - Input: on street 1, press Space at the start and never let go. Hold Right from 2.00 to 2.50 s,
     and press ↓ at 3.00 s. She falls, and is back at the start by 4.33 s.
   - Right: she stands at her corner. README.md called it proved that "a key that's only held starts
     no jump", and holding the key doesn't jump again when she lands.
   - Seen: she makes a full jump with no press, and is about 3.5 m up at 4.73 s. Saved bests may
     rely on this jump.

### For the owner to decide

- **Should a best outlast a crash?** With the browser killed just after a result, the new best was
  gone on reopening, with no message. README.md lists this.
- **Should a player be able to remove bests?** The storage holds about 1900 runs. After that no new
  street's best can be kept, unless she clears the site's data and loses them all.
- **Should an old tab be told to reload?** README.md says that a tab from before a fall kept the
  light can drop a best that needs that rule. I couldn't make it do so. That tab said "Your saved
  runs couldn't be read", though they were sound, and then refused to save its own new best.
- **Should a bad link say so?** `/?street=412.`, as at the end of a sentence, opens street 1 with no
  message. So do `/?street=0` and `/?street=1000000`.
