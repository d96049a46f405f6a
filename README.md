# The Revolving Door Hotel

A puzzle in a web page. A coachload of guests walks into a lobby in single file. They all walk
straight ahead and turn right when they're blocked, so they'd all end up in the same room. You
install revolving doors, which each guest leaves turned for those behind, until everyone finds their
own. There are twelve floors, and a workshop where you can lay out a lobby and send it as a link.

    stet run --watch    # serves it at http://127.0.0.1:8080
    stet test           # runs the tests, some of them in Chromium
    stet prove          # proves the claims
    stet release        # writes the site to site/dist

It's written in Stet, whose pages are experimental. It has been tried only in Chromium.

## Playing

- Click a brass stud to stand a door on it. Click the door's post to turn it, drag it to move it,
  and drag it off the floor or press its × to remove it. With no spare of the chosen kind, a click
  brings one over.
- A door has a **×** while you point at its post, or if that's the last post that you chose. All of
  the × removes the door, it stays while the pointer is on it, and it never covers the middle of a
  post. On a touch screen, only the chosen post's shows, joined to its door by a thin line. It's in
  the nearest square with no door on a corner, so a finger that's turning a door can't land on it.
- A **hint** shows one door of the floor's solution, and chooses its kind. With none of those to
  spare, a click on the hinted post brings over the oldest stray whose move is allowed, and is
  refused if there's none. A stray is a door on a post where the solution doesn't have its kind.
  While there's a spare, no stray is brought over, so a click that's too close to one is refused, as
  it is without a hint.
- The **forecast** lists where each guest would end up. Click a guest's line, or press 1 to 6, to
  see their walk as the dotted line, the doors as they'd find them, and where they part from the
  guest they follow. Point at an empty post, reach it by the keyboard or drag a door, and the
  forecast is for that change. Switch it off, and only Ada's walk shows. On an upright phone, down
  to 360 by 512, the lobby stays in view as you scroll down to the list, and shrinks if it has to,
  so that six lines fit beneath it.
- **Let them in** plays the night, which you can pause, step and wind back. Each guest leaves a
  colored thread, and a door's hub takes the color of the last guest to turn it.
- If somebody goes astray, the end rings the door that misled them, and names who had turned it and
  anybody who was in the way. The ring takes the color of the guest in the way, if there was one,
  and the threads of all who are named stay bright. **Show me** replays it. Beneath any blame but
  Ada's is that guest's sentence from the forecast, even if that's off. Click any guest in the list
  for their story.
- A guest who's stuck is **Going in circles** from the end of their first lap, with the forecast on
  or off. Their story and the news say how long the lap is, and a click on that entry in the story
  plays it.
- The handbook shows each kind of door at work, explains the forecast and lists the keys. One Escape
  closes it, and leaves any replay as it was. Doors, solved floors and the forecast's switch are
  kept in the browser.
- The arrow keys move between the posts, or the workshop's squares. An arrow that's pressed with
  Alt, Ctrl or Cmd is left to the browser, and moves nothing in the lobby.
- An address that names no place, such as the bare one or a damaged link, opens the first unsolved
  floor. The address then changes to name that floor, so Back, Forward and Reload keep to it.

## The rules

The first four are the brief's. The details, and the rest, were decided here.

1. **Guests walk straight ahead, and turn right when blocked** by a wall, a palm, another guest or a
   door that won't turn. One comes in every three beats, or later if the mat is taken. In each beat
   they move in the order of their arrival, and a right turn takes the whole beat.
2. **A door turns exactly one quarter, and only if its sweep is clear** of walls, palms and other
   guests. A guest who arrived earlier and has just stepped out of the sweep isn't in it.
3. **Competing pushes go to the earlier arrival,** even if the door then jams for them. A later
   guest who meets one of its wings in that beat turns right.
4. **An endless loop is declared only when every guest and door repeats an earlier complete state,**
   which includes the countdown to the next arrival. A bar that has gone half way round is as it was.
   After 1,000 beats with no repeat, the night is called undecided, and not a loop. A win that would
   come later doesn't count.
5. Any room takes anybody who walks into it. A floor is won when every guest is in their own.
6. Doors' circles can't share a square or reach a doorway, and no wing may be buried in a wall or
   between palms. That refuses even two gates three squares apart diagonally, whose circles just
   miss. The one-winged gate is two squares long, because a short one could never jam.
7. A door changes a guest's way if it turns them aside, or lets them by where, before its last turn,
   it would have jammed on a wall or a palm. Such a detour is somebody else's doing if they had
   turned the door, or were in the way. The door that **misled** a guest is the one at their last
   detour that was somebody else's doing, or failing that, at their last of any kind. The blame goes
   by a door's last turn, and looks no further back. In a loop it may fall in the last time round.
8. When a door turns a guest aside, another guest is **in the way** if they had hold of it (rule 3),
   or else were in its sweep. Of several in the sweep, the blame and the story name the same one. If
   a wall or a palm would have jammed that push anyway, nobody is in the way, and the story and the
   replay's mark point to the wall or the palm.

## The forecast's rules

9. **The forecast never lies.** All that it says and draws is what happens when those doors are let
   in. It looks no further than the night's end, so in an undecided night, a guest who "never gets
   in" is one who's still on the coach after 1,000 beats.
10. **Looking changes nothing.** It moves no door, adds no Undo step and solves no floor.
11. A guest **follows** the earlier arrival whose moves match theirs for longest, counting from the
    mat, and in a tie the nearest ahead. Two moves match if both go on or both turn right, whatever
    the reason. The square where the two first differ is marked.
12. A guest **finds** each door as it stands just before their first move from a square that its
    circle reaches into, which is after the earlier arrivals' moves in that beat. If its wings then
    differ from those installed, they're drawn thinly, with the color and the hat of whoever last
    turned it.
13. While a door is being **tried,** the forecast is the one that the click or drop would give. So
    the doors are numbered as they would be then, and one that would leave its post is dimmed. A
    standing door, or a change that would be refused, tries nothing.
14. Of the pointer and the keyboard, the one that was used last says which post is tried. The keys
    that count are those that move the focus or work a post, so choosing a guest, asking for a hint
    or undoing leaves the pointer's door on trial. Either one shows the faint door, even with the
    forecast off.
15. The chosen guest goes back to Ada on arriving at a place, or when that name leaves the list, and
    at no other time. With the forecast off, the keys 1 to 6 do nothing.

## Going in circles

16. A guest who's still walking when a loop is declared is **stuck**. Their **lap** is the shortest
    walk that they repeat for ever, square for square and facing the same ways, with a beat for each
    step or right turn. It may be shorter than the whole lobby's loop. Coming back to a spot isn't
    enough, if they then go on another way. Their first lap begins as early as it can, even on the
    mat.
17. Once the beat that ends their first lap has been played, their line in the replay says "Going in
    circles". That beat has one entry in their story and in the news, after any other of theirs, and
    clicking it in the story plays the lap. As with any news, the verdict takes its place once the
    night's last beat has been played.
18. Rule 4 comes first, so **in an undecided night nobody is said to be going in circles,** however
    often they've come round. Only a repeat of the complete state shows that it's for ever. The
    replay knows how the night ends, so it can tell of a guest's lap before that repeat is shown.

## Known limits

These have all been seen, and are meant to stay as they are.

- A click that's refused can still change the chosen kind of door, if that kind has run out.
- A door that fits only one way ignores a click, and doesn't say why.
- A link that's cut short can open a puzzle with no answer, and gives no warning.
- Forced colors, as in a high contrast theme, hide the brass studs.
- A gate on the west wall draws its circle into the street.

## What's proved, and what's only tested

The claims are in site/src/rules, where laws.stet spells out what each move has to be. These are
proved for every lobby, and for any doors that a plan allows:

- **Walking.** In every beat of a night, each guest makes the move that rules 1 to 3 call for, given
  what the earlier arrivals have just done. They walk on whenever there's empty floor ahead with no
  wing across it, enter any room ahead, push a wing that has floor behind it, and turn right on the
  spot if they're blocked. Whatever is recorded as being in their way really is, and a door is put
  down to another guest only if no wall or palm would have jammed that push.
- **Turning.** A push turns the door exactly when its sweep is clear and no earlier arrival has
  pushed it in that beat. It goes one quarter round, away from the guest. Nothing else moves a door,
  and each shape has its one, two or three wings.
- **Single file.** Guests start on the coach, and come in in order, onto the mat. Each comes in
  three beats after the last, or as soon after that as the mat is free.
- **No harm.** Nobody gets past a wing without turning its door, even on the way in or into a room.
  If the mat is clear floor, nobody is ever in a wall or a palm, or on another guest.
- **The end.** A night is called a loop the first time that every guest, every wing and the
  countdown are back as they were, and only then. From there it would repeat for ever, with somebody
  still out. It's called undecided only at the limit, with no such repeat. It's won exactly when
  everyone is in their own room. A guest is astray exactly when they're in somebody else's, or still
  out in a loop.
- **Blame.** The door that's blamed is the one that rule 7 names, and there's none only if no door
  changed that guest's way. The turn that's given with it is its last before that moment, and if
  none is given, nobody had turned it. A guest is named as being in the way only if they were, by
  rule 8, and somebody is named whenever anybody was. That the story names the same guest is only
  tested.
- **The forecast.** A guest who ends the night in a room is forecast that room. Anybody else is
  forecast a loop only if the night is one. A door is given thin wings exactly when rule 12 says.
  They're the wings that the guest meets, and the guest who's named was the last to turn it.
- **Following.** The guest whom another follows is the one that rule 11 names. If they're said to
  follow all the way, the two end in the same room. If they're said to be still following, they're
  still walking. If they're said to part, one really is stopped on that square, by that door or that
  guest, and the other goes on from it. It's only tested that a parting is never missed, and that
  the square is the first where the two differ.
- **Laps.** A guest is given a lap exactly when the night is a loop and they're still walking at its
  end, so nobody has one in an undecided night. Their first lap ends within the night. They'd keep
  walking it for ever, square for square and facing the same ways. No walk that they repeat for ever
  is shorter, or begins earlier. What their line, their story and the news say of it, and at which
  beat, is only tested.
- **Plans.** A list of doors is accepted exactly when its posts are in the lobby, it keeps to rule 6
  and it's within the stock. No plan holds any other list, and the reason that's picked for refusing
  one is true of it.
- **Edits.** Installing, turning, moving or removing a door leaves the others as they were. Which of
  those a click or a drag does, and to which door, is only tested. Changing a square adds or removes
  no palm or room elsewhere. Bringing the hinted kind of door to a hint never disturbs one that's on
  a post where the solution has its kind. With another kind chosen, a click there can.
- **Hints.** Unless it's refused, bringing the hinted kind of door to a hint stands one on that
  post. With none to spare, it's refused only if no stray of that kind could be dragged there. That
  the oldest of those comes is only tested.
- **Links.** A lobby that's read from a link or from storage has one to six rooms, and a clear mat.
  Reading one never panics, whatever the text. Nothing checks that a link is whole, or that its
  puzzle can be solved.

The proofs stop here:

- They're about calls that return. That nothing else panics isn't proved: indexes and sums are
  checked as the page runs.
- They take as given a wing's length, where the entrance and the posts are, and the limit of 1,000
  beats. The proof about thin wings also trusts the code that lists a door's wings for drawing.
- They end at the rules' answers. That the page asks about the right plan and guest is only tested,
  and so is all that it says, draws and saves, including the words and the ring that show the blame,
  and the forecast's words, dotted line and marks. That looking changes nothing is only tested too.

It's also only tested that each floor has a clear mat and can be solved, and that links read back.
The main tests are these:

- **A second model** of the rules plays generated nights, in the twelve floors' lobbies and in the
  workshop's. It has to agree on every guest and door in every beat, on how the night ends, on every
  detour, on the blame, on each guest's first lap and its entry in their story, and on each guest's
  line, sentence, square and thin wings in the forecast. The blame's words and the story both have
  to name the guest whom the model finds in the way.
- **Hints** have to win every floor on the page. They also have to win from generated starts, once
  any door in their way is removed. With every door installed at random, the stray that comes to a
  hint has to be the one that's worked out from the doors' circles.
- **Random clicks** have to do what their previews showed, and random clicks and drops have to leave
  the forecast that was tried.
- **Each ×** of doors that are stood at random has to be clear of every post's middle and to remove
  its own door, in Chromium, with a mouse and by touch. The lobby and the list are measured on
  twenty sizes of upright phone.
- **After every event** in a page test, any hint that's showing has to be true, and the chosen guest
  has to be on the list.
- **Back, Forward and Reload** have to bring the floor that was showing there, in generated
  sessions.

## The code

In site/src, rules/ has the game, with no vars or views. state/ has what the page remembers,
picture/ draws the lobby in SVG, and panels/ has the controls. app.stet puts them together.

The page uses Stet's look, icons, dialog, tabs, toasts, tooltips, shortcuts and undo. It leaves out
these parts:

- extra/data_table, since the guests are a short list whose rows are buttons, in an order that
  matters.
- extra/sortable, since doors are dragged to places on a grid, and not into an order.
- extra/zoomable, since the whole lobby fits a phone, and a drag there has to move a door.
- widgets/list_keys, since the posts are a grid and not a list.
- widgets/menus, since the floors all show at once, as a lift's buttons.
