# Reviews

## 2027-01-09, at a62a59c (issue 20)

**No bug was found** that SPEC.md or README.md rules out.

### What was tried

All of it was on the built site, in Chromium.

- About 1,000 generated nights, on the twelve floors and in the workshop, were compared with a new
  model that was written for this review. They agreed on the forecast's lines, sentences, marked
  squares, thin wings and dotted lines, on the guests' lines at beats visited in random order, and
  on the night's end, the blame, the beats of each story and every lap.
- Playing, pausing, stepping and winding, clicking a lap's entry before and after the end was seen,
  and the keys with the focus on the slider, the switch, a disabled button or the handbook.
- Drags that were refused, given up, dropped off the floor or interrupted by Undo. Touch, and three
  sizes of phone screen.
- Two tabs in the workshop, with one frozen or brought back by Back. Storage that was full or
  damaged. Odd addresses, and a link of 40,000 letters. Rebooking a lobby and sending it.
- A night of 1,000 beats, whose forecast kept up with the pointer, at about 50 ms a post.

### For the owner to decide

These were all seen, and each could fairly be what's wanted.

1. **In an undecided night, a stuck guest is never "Going in circles"** (rule 18). At
   `?puzzle=k4e0e8b8b1b6c2c4e1e3e6f4g4h1j2j6-e`, with no doors, Ada goes round the same two squares
   every 6 beats from beat 38, and at beat 1,000 her line still says "Walking east". The whole lobby
   repeats only at beat 1,178. That's the complaint in the ticket. In the review's model, 47 of about
   43,000 workshop nights were undecided, and none of about 64,000 on the floors.
2. **A link that's cut short can open a puzzle that can't be solved, with no warning.**
   `?puzzle=k4h8d8e2e5i2i5-tt` came from the workshop, and needs both tees. Without its last letter,
   it opens in the annex with one tee, and no place or facing of that tee wins.
3. **The news of a lap that ends in the night's last beat shows only while that beat plays** (rule
   17), which is about a third of a second. On floor 2, with an elbow on 5, 6 pointing north and
   west, stop at beat 20. The verdict is showing, and Ben's entry is only in his story. The ticket
   asks for it in the news too. About a quarter of the loops on the floors have such a lap.
4. **A lap can go on after the guest is back at its start, facing the same way** (rule 16). On floor
   2, with an elbow on 3, 6 pointing north and west, Ada's lap begins at beat 10 and she's back at
   beat 26. She's told of at beat 56, with a lap of 46. That's true of her walk, but the ticket's
   words could also mean beat 26.
5. **A refused click can change the chosen kind of door.** On floor 10, stand the tee on 8, 6 and ask
   for a hint, which chooses the tee and says to try it on 5, 3. Click post 1, 3, which is refused.
   The gate is now chosen, so a click on 5, 3 installs a gate under a hint that asks for the tee.
6. **On a phone, a door's × covers the post above and to the right of it.** On floor 1, 390 pixels
   wide, tap post 4, 4 and then Hint. A tap on the hinted post, 5, 3, removes the elbow and doesn't
   bring it over.

## 2027-01-09, at 35135fc (issue 23)

**Three bugs were found,** all in the controls or the layout. None loses work or gives a wrong
verdict.

### Bugs, worst first

1. **With a mouse, the middle and the lower right quarter of a door's × don't remove the door.**
   - Input: on floor 1, in a window of 1280 by 800, click post 5, 3. Then click the exact middle of
     its ×, or 3 pixels below and to the right of that.
   - Right answer: the elbow is removed. README.md says to "press its × to remove it".
   - What it did: nothing, and it said nothing. Three pixels up and to the left, the click works.
     About 28% of the × missed, in all five cases that were measured, from 500 to 1,920 pixels wide.
     If the door wasn't the last one clicked, its × vanishes as the pointer reaches the middle.
   - In a small window, the click can move the door. On floor 6, at 500 by 800, click posts 5, 4 and
     8, 2, and then the tee's ×, 7 pixels below and to the right of its middle. The tee goes to 9, 2.
2. **After a click in the lobby, Alt+Left no longer goes Back.**
   - Input: open floor 3, click 4 in the lift, click post 4, 4, and press Alt+Left.
   - Right answer: floor 3, as when no post was clicked. It's the browser's key for Back, and the
     handbook gives it no other job.
   - What it did: it stayed on floor 4, and moved the focus to post 3, 4. Six presses didn't go Back,
     and one did after Tab had left the posts. The workshop's squares swallow it too.
3. **On a short upright phone, the lobby scrolls out of view.**
   - Input: open floor 12 by touch in a window of 375 by 553, or 360 by 512, and scroll down until the
     whole forecast list shows. These were emulated, as small phones with the browser's bars showing.
   - Right answer: README.md says "On an upright phone, the lobby stays in view as you scroll down to
     the list."
   - What it did: none of the lobby was in view, so choosing a guest changes a picture that can't be
     seen. At 375 by 563, it stays.

### What was tried

All of it was in Chromium, on the site from `stet build` or `stet release`. Nothing else was wrong.

- The replay's picture, at about 9,000 beats of 680 generated nights, against a new model: the guests,
  wings, hubs, threads, jam marks, rooms' badges, and the blame's ring, label and bright threads.
- About 9,000 random clicks, drags, hints and changes to the workshop, with Undo, Redo and Reload
  checked against a list of the earlier plans. That's what found bug 1.
- 25 generated puzzles, sent from the workshop and then solved by clicks in the annex.
- Whether each control can be hit, at 14 sizes of window. Forced colors, storage that's forbidden,
  the handbook's lessons, and a night of 1,000 beats played right through, which kept its pace.
- The gaps that rules 4 and 7 name. A search found a night that settles at beat 1,272 and is called
  undecided, but no win after beat 1,000.

### For the owner to decide

These were all seen, and each could fairly be what's wanted.

1. **The blame can say that no door changed a guest's way, just above a sentence that says one did**
   (rule 7). On floor 6, stand the tee on 9, 6, pointing north, east and west, and skip to the end.
   Nothing is ringed, and Ben has "No door changed Ben's way." and then "Ben follows Ada, but goes on
   where the tee had turned Ada aside." It came up in about 1 in 1,300 generated nights on the floors.
2. **A door that has been turned twice can escape the blame** (rule 7 looks no further than the last
   turn). At `?puzzle=e8e0e6b6e4g2g3-g`, stand the gate on 5, 6, pointing south. Ada turns it at beat
   20 and Ben at beat 42. At beat 64 Ben walks on, in his endless lap, where the gate as installed
   would have turned him aside. The end says "No door changed Ben's way."
3. **Asking for a hint can get a click on the hinted post refused.** On floor 3, click posts 2, 2 and
   5, 2. A click on 6, 3 now brings the second elbow over. If you press Hint first, it points at 6, 3,
   and that click gets "That's too close to another door."
4. **A door that fits only one way ignores a click, and doesn't say why.** On floor 9, click post 5, 1
   twice. The tee stays as it is, above the words "Click a door's post to turn it".
5. **With forced colors, as in a high contrast theme, the brass studs don't show.** Every post gets a
   ring, whether or not a door would fit there.
