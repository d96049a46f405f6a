# Reviews

## 2027-01-09, at a62a59c (issue 20)

**No bug was found** that SPEC.md or README.md rules out.

### What was tried

All of it was on the built site, in Chromium.

- About 1,000 generated nights, on the twelve floors and in the workshop, were compared with a new
  model that was written for this review. They agreed on the forecast's lines, sentences, marked
  squares, thin wings and dotted lines, on the guests' lines at beats visited in random order, and
  on the night's end, the blame, the beats of each story and every lap.
- Playing, pausing, stepping and winding, clicking a lap's entry before and after the end was seen,
  and the keys with the focus on the slider, the switch, a disabled button or the handbook.
- Drags that were refused, given up, dropped off the floor or interrupted by Undo. Touch, and three
  sizes of phone screen.
- Two tabs in the workshop, with one frozen or brought back by Back. Storage that was full or
  damaged. Odd addresses, and a link of 40,000 letters. Rebooking a lobby and sending it.
- A night of 1,000 beats, whose forecast kept up with the pointer, at about 50 ms a post.

### For the owner to decide

These were all seen, and each could fairly be what's wanted.

1. **In an undecided night, a stuck guest is never "Going in circles"** (rule 18). At
   `?puzzle=k4e0e8b8b1b6c2c4e1e3e6f4g4h1j2j6-e`, with no doors, Ada goes round the same two squares
   every 6 beats from beat 38, and at beat 1,000 her line still says "Walking east". The whole lobby
   repeats only at beat 1,178. That's the complaint in the ticket. In the review's model, 47 of about
   43,000 workshop nights were undecided, and none of about 64,000 on the floors.
2. **A link that's cut short can open a puzzle that can't be solved, with no warning.**
   `?puzzle=k4h8d8e2e5i2i5-tt` came from the workshop, and needs both tees. Without its last letter,
   it opens in the annex with one tee, and no place or facing of that tee wins.
3. **The news of a lap that ends in the night's last beat shows only while that beat plays** (rule
   17), which is about a third of a second. On floor 2, with an elbow on 5, 6 pointing north and
   west, stop at beat 20. The verdict is showing, and Ben's entry is only in his story. The ticket
   asks for it in the news too. About a quarter of the loops on the floors have such a lap.
4. **A lap can go on after the guest is back at its start, facing the same way** (rule 16). On floor
   2, with an elbow on 3, 6 pointing north and west, Ada's lap begins at beat 10 and she's back at
   beat 26. She's told of at beat 56, with a lap of 46. That's true of her walk, but the ticket's
   words could also mean beat 26.
5. **A refused click can change the chosen kind of door.** On floor 10, stand the tee on 8, 6 and ask
   for a hint, which chooses the tee and says to try it on 5, 3. Click post 1, 3, which is refused.
   The gate is now chosen, so a click on 5, 3 installs a gate under a hint that asks for the tee.
6. **On a phone, a door's × covers the post above and to the right of it.** On floor 1, 390 pixels
   wide, tap post 4, 4 and then Hint. A tap on the hinted post, 5, 3, removes the elbow and doesn't
   bring it over.
