# The Revolving Door Hotel

This is a puzzle in a web page. A coachload of guests walks into a lobby in single file. They all
walk straight ahead and turn right when they're blocked, so they'd all end up in the same room. You
install revolving doors, which each guest leaves turned for those behind, until everyone finds their
own. There are twelve floors, and a workshop where you can lay out a lobby and send it as a link.

To start it, run this in the project's folder, and open http://127.0.0.1:8080.

    stet run --watch

It's written in Stet, whose pages are experimental. It has been tried only in Chromium.

## How to play

The aim is to get every guest into the room with their name on it. Doors stand on **posts**, which
are the corners of the floor's squares, and a brass stud marks each post where a door would fit.
Posts are counted across and then down, from 1, 1 at the floor's top left corner.

### Floor 1, step by step

A first visit opens on floor 1, where Ada's room is straight ahead and Ben's is in the bottom wall.

1. Press **Let them in**, with no doors installed, and watch the night play out. Both guests walk
   straight into Ada's room. The page says "There's been a mix-up", and "1 of 2 found the right
   room."
2. Read the blame, which is under Ben's name. It says "No door changed Ben's way." and "Ben follows
   Ada all the way." So he needs a door that lets Ada through and then turns him aside.
3. Press **Back to the doors**, and click post 5, 3, at the palm's top left corner. The elbow now
   stands there, pointing north and west, and the forecast says "2 of 2 would find the right room."
4. Press **Let them in** again. At beat 5, Ada pushes the elbow a quarter turn and walks on. At beat
   8, the palm jams it, so Ben turns right, toward his own room.
5. The night ends with "Sweet dreams", and "Everyone is in the right room, after 12 beats." Floor 1
   lights up in the lift, which is the row of numbers at the top. Press **On to floor 2**.

### On the other floors

- **Install doors.** Choose a kind of door in the toolbox, and click a stud. Click a door's post to
  turn it, or drag it to move it. To remove it, press its × or drag it off the floor. Undo takes
  back a change to the doors, and **Hint** shows where one door goes.
- **Read the forecast.** It lists where each guest would end up. Click a guest's line to see their
  walk as a dotted line, the doors as they'd find them, and where they part from the guest whom they
  follow. Point at an empty post, and a faint door shows there, with the forecast for that change.
- **Watch the replay.** You can pause it, step through it and wind it back. Each guest leaves a
  colored thread, and a door's hub takes the color of the last guest to turn it. Click any guest in
  the list for their story. If somebody goes astray, the end rings the door that misled them, and
  **Show me** replays how it happened.
- **Open the handbook,** by the book at the top right. It shows each kind of door at work, explains
  the forecast and lists the keys.
- **Build your own** in the workshop, by the hammer in the lift. Place palms, rooms and doors, and
  once everyone finds the right room, you can copy a link to it. The link opens in the annex, with
  your lobby and your doors, but not your answer.

## The rules

The first four come from the brief, which is SPEC.md. Their details, and the rest, were decided
here.

### The night

1. **Guests walk straight ahead, and turn right when blocked** by a wall, a palm, another guest or a
   door that won't turn. One comes in every three beats, or later if the mat is taken. The mat is
   the square just inside the entrance. In each beat the guests move in the order of their arrival,
   and a right turn takes the whole beat.
2. **A door turns exactly one quarter, and only if its sweep is clear** of walls, palms and other
   guests. Its sweep is the squares that its wings would pass over. A guest who arrived earlier and
   has just stepped out of the sweep isn't in it.
3. **Competing pushes go to the earlier arrival,** who has hold of the door even if it then jams for
   them. A later guest who meets one of its wings in that beat turns right.
4. **An endless loop is declared only when every guest and door repeats an earlier complete state,**
   which includes the countdown to the next arrival. A bar that has gone half way round is as it
   was. After 1,000 beats with no repeat, the night is called undecided, and a win that would come
   later doesn't count. Only a repeat shows that anything is for ever, so an undecided night isn't a
   loop, and nobody in it is said to be going in circles, however often they've come round.
5. **A floor is won when every guest is in their own room.** Any room takes anybody who walks into
   it.

### Installing doors

6. **A door needs room.** Its circle is the one that its wings' tips go round. Doors' circles can't
   share a square or reach a doorway, and no wing may be buried in a wall or between palms. That
   refuses even two gates three squares apart diagonally, whose circles just miss. The one-winged
   gate is two squares long, because a short one could never jam.
7. **A click on an empty post stands a door of the chosen kind there.** With none of those to spare,
   it brings over the newest. If the click leaves none to spare, the choice moves to the first kind
   that has one. Removing a door by its ×, a key or a drag chooses its kind. Undo and Redo leave the
   choice alone.
8. **A door has a ×** while you point at its post, or if that's the last post that you chose. All of
   the × removes the door, it stays while the pointer is on it, and it never covers the middle of a
   post. On a touch screen, only the chosen post's shows, joined to its door by a thin line. It's in
   the nearest square with no door on a corner, so a finger that's turning a door can't land on it.
9. **A hint shows one door of the floor's solution,** until it's been copied, and chooses its kind.
   A **stray** is a door on a post where the solution doesn't have its kind. With none of the hinted
   kind to spare, a click on the hinted post brings over the oldest stray of that kind whose move is
   allowed, and is refused if there's none. While there's a spare, no stray is brought over, so a
   click that's too close to one is refused, as it is without a hint.

### The forecast

10. **The forecast never lies.** All that it says and draws is what happens when those doors are let
    in. It looks no further than the night's end, so in an undecided night, a guest who "never gets
    in" is one who's still on the coach after 1,000 beats. With the forecast switched off, only
    Ada's walk shows.
11. **A guest follows** the earlier arrival whose moves match theirs for longest, counting from the
    mat, and in a tie the nearest ahead. Two moves match if both go on or both turn right, whatever
    the reason. The square where the two first differ is marked.
12. **A guest finds each door** as it stands just before their first move from a square that its
    circle reaches into, which is after the earlier arrivals' moves in that beat. If its wings then
    differ from those installed, they're drawn as **thin wings**, with the color and the hat of
    whoever last turned it.
13. **Trying a door changes nothing.** You try one by pointing at an empty post, reaching it by the
    keyboard or dragging a door. The forecast is then the one that the click or drop would give, so
    the doors are numbered as they would be then, and one that would leave its post is dimmed. The
    **faint door** shows even with the forecast off. A standing door, or a change that would be
    refused, tries nothing. No use of the forecast moves a door, adds an Undo step or solves a floor.
14. **Of the pointer and the keyboard, the one that was used last says which post is tried.** The
    keys that count are those that move the focus or work a post, so choosing a guest, asking for a
    hint or undoing leaves the pointer's door on trial.
15. **The forecast draws the chosen guest's night.** You choose one by clicking their line or
    pressing 1 to 6, and with the forecast off, those keys do nothing. The choice goes back to Ada on
    arriving at a place, or when that name leaves the list, and at no other time.

### The replay

16. **The blame goes to the door that misled a guest.**
    - A door makes a guest take a **detour** if it turns them aside, or lets them by where, before
      its last turn, it would have jammed on a wall or a palm.
    - When it turns them aside, another guest is **in the way** if they had hold of it (rule 3), or
      else were in its sweep. Of several in the sweep, the blame and the story name the same one. If
      a wall or a palm would have jammed that push anyway, nobody is in the way, and the story and
      the replay's mark point to the wall or the palm.
    - A detour is somebody else's doing if they had turned the door, or were in the way. The door
      that **misled** a guest is the one at their last detour that was somebody else's doing, or
      failing that, at their last of any kind.
    - The blame goes by a door's last turn, and looks no further back. If the night ends in a loop,
      it may fall within that loop.
17. **One guest at a time can be picked out,** to show their story, and a second click on their line
    picks out nobody. If nobody is picked out when the end is first reached, the first guest who
    went astray is. The blame then rings the door that misled them, and names who had turned it and
    anybody who was in the way. The ring takes the color of the guest in the way, if there was one,
    and the threads of all who are named stay bright. Beneath any blame but Ada's is that guest's
    sentence from the forecast, even if that's off.
18. **A guest who's still walking when a loop is declared is stuck.**
    - Their **lap** is the shortest walk that they repeat for ever, square for square and facing the
      same ways, with a beat for each step or right turn. Coming back to a spot isn't enough, if they
      then go on another way. Their first lap begins as early as it can, even on the mat.
    - A lap may be shorter than the whole lobby's loop. It's that loop which the button "Watch one
      lap" plays.
    - Once the beat that ends their first lap has been played, their line says "Going in circles",
      with the forecast on or off. The replay knows how the night ends, so this can come before the
      lobby's repeat is shown.
    - That beat has one entry in their story and in the news, after any other of theirs, which says
      how long the lap is. Clicking it in the story plays the lap. As with any news, the verdict
      takes its place once the night's last beat has been played.

### The page

19. **The arrow keys move between the posts,** or the workshop's squares. Enter or Space clicks one,
    and Delete or Backspace removes a door. An arrow that's pressed with Alt, Ctrl or Cmd is left to
    the browser, and moves nothing in the lobby. One Escape closes the handbook, and leaves any
    replay as it was.
20. **Each place has an address.** A place is a floor, the workshop or a puzzle in the annex, and its
    address is like `?floor=3`, `?floor=workshop` or `?puzzle=k4d8e5i5e2i2-e`. A sound link outranks
    a floor in the same address, and a damaged one gets a warning. An address that names no place,
    such as the bare one or just a damaged link, opens the first unsolved floor. The address then
    changes to name that floor, so Back, Forward and Reload keep to it.
21. **The browser keeps** each place's doors, the workshop's lobby, the solved floors and the
    forecast's switch. The replay's speed lasts only until a reload.
22. **On an upright phone, the lobby stays in view** as you scroll down to the list, in windows down
    to 360 by 512. It shrinks if it has to, so that six lines fit beneath it.

## Known limits

These have all been seen, and are meant to stay as they are.

- A click that's refused can still change the chosen kind of door, if that kind has run out.
- A door that fits only one way ignores a click, and doesn't say why.
- A link that's cut short can open a puzzle with no answer, and gives no warning.
- Forced colors, as in a high contrast theme, hide the brass studs.
- A gate on the west wall draws its circle into the street.

## What's proved, and what's only tested

In short, what happens in a night is proved, and so are the blame, the forecast and the laps that
are worked out from it. What the page says, draws and saves, and how it takes clicks and keys, is
only tested.

### Proved

These hold for every lobby, and for any doors that can be installed in it. The claims are in
site/src/rules, where laws.stet spells out what each move has to be.

- **Walking (rules 1 to 3).** In every beat of a night, each guest makes the move that the rules
  call for, given what the earlier arrivals have just done. They walk on whenever there's empty
  floor ahead with no wing across it, enter any room ahead, push a wing that has floor behind it,
  and turn right on the spot if they're blocked. Whatever is recorded as being in their way really
  is, and a door is put down to another guest only if no wall or palm would have jammed that push.
- **Single file (rule 1).** Guests start on the coach, and come in in order, onto the mat. Each
  comes in three beats after the last, or as soon after that as the mat is free.
- **Turning (rules 2 and 3).** A push turns the door exactly when its sweep is clear and no earlier
  arrival has pushed it in that beat. It goes one quarter round, away from the guest. Nothing else
  moves a door, and each kind has its one, two or three wings.
- **No harm.** Nobody gets past a wing without turning its door, even on the way in or into a room.
  If the mat is clear floor, nobody is ever in a wall or a palm, or on another guest.
- **The end (rules 4 and 5).** A night is called a loop the first time that every guest, every wing
  and the countdown are back as they were, and only then. From there it would repeat for ever, with
  somebody still out. It's called undecided only at the limit, with no such repeat. It's won exactly
  when everyone is in their own room. A guest is astray exactly when they're in somebody else's, or
  still out in a loop.
- **Where doors stand (rule 6).** A list of doors is accepted exactly when its posts are in the
  lobby, it keeps to the rule and it's within the stock. No other list is ever installed, and the
  reason that's picked for refusing one is true of it.
- **Edits.** Installing, turning, moving or removing a door leaves the others as they were. Changing
  a square adds or removes no palm or room elsewhere.
- **Hints (rule 9).** Unless it's refused, bringing the hinted kind of door to a hint stands one on
  that post. With none to spare, it's refused only if no stray of that kind could be dragged there.
  It disturbs no door but a stray, though a click there with another kind chosen can.
- **The forecast (rules 10 and 12).** A guest who ends the night in a room is forecast that room.
  Anybody else is forecast a loop only if the night is one. A door is given thin wings exactly when
  rule 12 says. They're the wings that the guest meets, and the guest who's named was the last to
  turn it.
- **Following (rule 11).** The guest whom another follows is the one that the rule names. If they're
  said to follow all the way, the two end in the same room. If they're said to be still following,
  they're still walking. If they're said to part, one really is stopped on that square, by that door
  or that guest, and the other goes on from it.
- **Blame (rule 16).** The door that's blamed is the one that the rule names, and there's none only
  if that guest took no detour. The turn that's given with it is its last before that moment, and if
  none is given, nobody had turned it. A guest is named as being in the way only if they were, and
  somebody is named whenever anybody was.
- **Laps (rules 4 and 18).** A guest is given a lap exactly when the night is a loop and they're
  still walking at its end, so nobody has one in an undecided night. Their first lap ends within the
  night. They'd keep walking it for ever, square for square and facing the same ways. No walk that
  they repeat for ever is shorter, or begins earlier.
- **Links.** A lobby that's read from a link or from storage has one to six rooms, and a clear mat.
  Reading one never panics, whatever the text.

The proofs are about calls that return. Apart from reading a lobby, it isn't proved that nothing
panics, so indexes and sums are checked as the page runs. They take as given a wing's length, where
the entrance and the posts are, and the limit of 1,000 beats. The proof about thin wings also trusts
the code that lists a door's wings for drawing.

### Only tested

- **The page.** That it asks about the right doors and the right guest is only tested, and so is all
  that it says, draws and saves. That takes in the blame's words and ring, and the forecast's words,
  dotted line and marks. It also takes in all of rules 7, 8, 13 to 15, 17 and 19 to 22.
- **Edits.** It's only tested which edit a click or a drag makes, and to which door.
- **Hints (rule 9).** It's only tested that the oldest stray comes, that none comes while there's a
  spare, and that a hint which is showing is true.
- **Following (rule 11).** It's only tested that a parting is never missed, and that its square is
  the first where the two differ.
- **Blame (rule 16).** It's only tested that the story names the same guest as the blame.
- **Laps (rule 18).** It's only tested what a guest's line, their story and the news say of a lap,
  and at which beat.
- **Floors and links.** It's only tested that each floor has a clear mat and can be solved, and that
  links read back. Nothing checks that a link is whole, or that its puzzle can be solved.

### The main tests

- **A second model** of the rules plays generated nights, in the twelve floors' lobbies and in the
  workshop's. It has to agree on every guest and door in every beat, on how the night ends, on every
  detour, on the blame, on each guest's first lap and its entry in their story, and on each guest's
  line, sentence, square and thin wings in the forecast. The blame's words and the story both have
  to name the guest whom the model finds in the way.
- **Hints** have to win every floor on the page. They also have to win from generated starts, once
  any door in their way is removed. With every door installed at random, the stray that comes to a
  hint has to be the one that's worked out from the doors' circles.
- **Random clicks** have to do what their previews showed, and random clicks and drops have to leave
  the forecast that was tried.
- **Each ×** of doors that are stood at random has to be clear of every post's middle and to remove
  its own door, in Chromium, with a mouse and by touch. The lobby and the list are measured on
  twenty sizes of upright phone.
- **After every event** in a page test, any hint that's showing has to be true, and the chosen guest
  has to be on the list.
- **Back, Forward and Reload** have to bring the floor that was showing there, in generated
  sessions.
- **The steps for floor 1,** above, have to run as they're written.

## The code

    stet test       # runs the tests, some of them in Chromium
    stet prove      # proves the claims
    stet release    # writes the site to site/dist

In site/src, rules/ has the game, with no vars or views. state/ has what the page remembers,
picture/ draws the lobby in SVG, and panels/ has the controls. app.stet puts them together, and the
page's tests are beside it, with what they share in helpers.tests.

The code uses this page's words, except that a square is a `Cell`, and a kind of door is a `Shape`.
The doors that are installed in a lobby make a `Plan`. Spec functions, and the second model in
rules/model.tests, repeat some of the code on purpose, so that one slip can't change both.

The page uses Stet's look, icons, dialog, tabs, toasts, tooltips, shortcuts and undo. It leaves out
these parts:

- extra/data_table, since the guests are a short list whose rows are buttons, in an order that
  matters.
- extra/sortable, since doors are dragged to places on a grid, and not into an order.
- extra/zoomable, since the whole lobby fits a phone, and a drag there has to move a door.
- widgets/list_keys, since the posts are a grid and not a list.
- widgets/menus, since the floors all show at once, as a lift's buttons.
