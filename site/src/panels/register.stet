// The list of guests, and where each has got to. The guest who's picked out has their story.
import ../rules/story
import ../state/replay { Film }
import ./guest_line { GuestLine }

pub view Register(film: Film) {
  <ul class="register" aria-label="Guests">
    for who, guest in film.night.scenes[replay.beats_done].guests key who {
      is_picked_out = replay.picked_out == some(who)
      <li class="guest-{who}" class.picked-out={is_picked_out}>
        <GuestLine
          who={who}
          id="pick-out-{who}"
          aria-expanded={is_picked_out}
          on.click={replay.toggle_picked_out(who)}
        >
          <span
            class="whereabouts"
            class.right={guest == :in_room(who)}
            class.wrong={guest is :in_room(room) and room != who}
          >
            {story.whereabouts(film.night, who, film.laps[who], replay.beats_done)}
          </span>
        </GuestLine>
        if is_picked_out {
          if replay.has_seen_end and film.night.is_astray(who) { <Blame film={film} who={who}/> }
          <Story film={film} who={who}/>
        }
      </li>
    }
  </ul>
}

view Blame(film: Film, who: Size) {
  <p class="blame">
    <span>{story.explain(film.night, who, replay.misleading)}</span>
    if replay.misleading is some(detour) {
      " "
      <button class="link" on.click={replay.show_detour(detour)}>"Show me"</button>
    }
  </p>
  if who > 0 { <p class="sentence">{story.sentence(film.night, who)}</p> }
}

view Story(film: Film, who: Size) {
  live last_beat = if replay.has_seen_end { replay.length } else { replay.beats_done }

  <ol class="story">
    for index, entry in film.entries if entry.guest == who and entry.beat <= @last_beat key index {
      <li>
        <button
          class="plain entry"
          aria-current={if entry.beat == replay.beat { "step" }}
          on.click={replay.play_between(entry.start, entry.beat)}
        >
          <span class="number">"{entry.beat} "</span>
          <span>{entry.text}</span>
        </button>
      </li>
    }
  </ol>
}
