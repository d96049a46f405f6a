# The Revolving Door Hotel

A puzzle in a web page. A coachload of guests walks into a lobby in single file. They all walk
straight ahead and turn right when they're blocked, so they'd all end up in the same room. You
install revolving doors, which each guest leaves turned for those behind, until everyone finds their
own. There are twelve floors, and a workshop where you can lay out a lobby and send it as a link.

    stet run --watch    # serves it at http://127.0.0.1:8080
    stet test           # runs the tests, some of them in Chromium
    stet prove          # proves the claims
    stet release        # writes the site to site/dist

It's written in Stet, whose pages are experimental. It has been tried only in Chromium.

## Playing

- Click a brass stud to stand a door on it. Click the door's post to turn it, drag it to move it,
  and drag it off the floor or press its × to remove it. With no spare of the chosen kind, a click
  brings one over. The dotted line is the first guest's walk.
- **Let them in** plays the night, which you can pause, step and wind back. Each guest leaves a
  colored thread, and a door's hub takes the color of the last guest to turn it.
- If somebody goes astray, the end rings the door that misled them and names who had turned it.
  **Show me** replays that. Click any guest in the list for their story.
- The handbook shows each kind of door at work, and lists the keys. Doors and solved floors are kept
  in the browser.

## The rules

The first four are the brief's. The details, and the rest, were decided here.

1. **Guests walk straight ahead, and turn right when blocked** by a wall, a palm, another guest or a
   door that won't turn. One comes in every three beats, or later if the mat is taken. In each beat
   they move in the order of their arrival, and a right turn takes the whole beat.
2. **A door turns exactly one quarter, and only if its sweep is clear** of walls, palms and other
   guests. A guest who arrived earlier and has just stepped out of the sweep isn't in it.
3. **Competing pushes go to the earlier arrival,** even if the door then jams for them. A later
   guest who meets one of its wings in that beat turns right.
4. **An endless loop is declared only when every guest and door repeats an earlier complete state,**
   which includes the countdown to the next arrival. After 1,000 beats with no repeat, the night is
   called undecided, and not a loop.
5. Any room takes anybody who walks into it. A floor is won when every guest is in their own.
6. Doors' circles can't overlap or reach a doorway, and no wing may be buried in a wall or between
   palms. The one-winged gate is two squares long, because a short one could never jam.
7. A door changes a guest's way if it turns them aside, or lets them by where, before its last turn,
   it would have jammed on a wall or a palm. The door that **misled** a guest is the last such door
   that somebody else had turned, or failing that, the last of any kind.

## What's proved, and what's only tested

These are proved for every lobby and any doors, for calls that return. The claims are in
site/src/rules.

- In each beat, a walking guest goes one square ahead, enters the room ahead, or turns right on the
  spot. They walk on whenever there's empty floor ahead and no wing across it, and never pass a wing
  without pushing it.
- After a beat, a door is exactly one quarter round if a guest turned it, and otherwise as it was.
  A push turns it exactly when its sweep is clear and no earlier arrival has pushed it in that beat.
- If the mat is clear floor, a beat never puts a guest in a wall or a palm, or on another guest.
- A night is a run of those beats. It's called a loop only if its last state equals an earlier one,
  and then each state in between leads to the next with somebody still out. It's called undecided
  only at the limit, with no state repeated. It's won only if everyone is in their own room.
- The search for who last turned a door finds the latest turn before the moment that it's asked
  about. Which door gets the blame, and the moment that's passed to that search, are only tested.
- A plan's doors never overlap or exceed the stock, and have all passed the check for doorways and
  buried wings. That check itself is only tested.
- A lobby that's read from a link or from storage has one to six rooms, and a clear mat.

Everything else is only tested: which wings each shape has, the timing of arrivals, that each floor
can be solved, that links read back, and all that the page says, draws and saves. Generated nights
are compared with a second model of the rules, and page tests play every floor by its hints.

## The code

In site/src, rules/ has the game, with no vars or views. state/ has what the page remembers,
picture/ draws the lobby in SVG, and panels/ has the controls. app.stet puts them together.

The page uses Stet's look, icons, dialog, tabs, toasts, tooltips, shortcuts and undo. It leaves out
these parts:

- extra/data_table, since the guests are a short list whose rows open, in an order that matters.
- extra/sortable, since doors are dragged to places on a grid, and not into an order.
- extra/zoomable, since the whole lobby fits a phone, and a drag there has to move a door.
- widgets/list_keys, since the posts are a grid and not a list.
- widgets/menus, since the floors all show at once, as a lift's buttons.
