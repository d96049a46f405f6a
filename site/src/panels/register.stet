// The list of guests, and where each has got to. The guest who's being followed has their story.
import ../rules/story
import ../state/replay { Film }
import ./guest_line { GuestLine }

pub view Register(film: Film) {
  <ul class="register" aria-label="Guests">
    for who, guest in film.night.scenes[replay.beats_done].guests key who {
      is_followed = replay.followed == some(who)
      <li class="guest-{who}" class.followed={is_followed}>
        <GuestLine
          who={who}
          id="follow-{who}"
          aria-expanded={is_followed}
          on.click={replay.toggle_following(who)}
        >
          <span
            class="whereabouts"
            class.right={guest == :in_room(who)}
            class.wrong={guest is :in_room(room) and room != who}
          >
            {story.whereabouts(film.night, who, film.laps[who], replay.beats_done)}
          </span>
        </GuestLine>
        if is_followed {
          if replay.has_seen_end and film.night.is_astray(who) { <Blame film={film} who={who}/> }
          <Diary film={film} who={who}/>
        }
      </li>
    }
  </ul>
}

view Blame(film: Film, who: Size) {
  <p class="blame">
    <span>{story.explain(film.night, who, replay.misleading)}</span>
    if replay.misleading is some(detour) {
      " "
      <button class="link" on.click={replay.show_detour(detour)}>"Show me"</button>
    }
  </p>
  if who > 0 { <p class="sentence">{story.sentence(film.night, who)}</p> }
}

view Diary(film: Film, who: Size) {
  live last_beat = if replay.has_seen_end { replay.length } else { replay.beats_done }

  <ol class="diary">
    for index, entry in film.entries if entry.guest == who and entry.beat <= @last_beat key index {
      <li>
        <button
          class="plain entry"
          aria-current={if entry.beat == replay.beat { "step" }}
          on.click={replay.play_between(entry.start, entry.beat)}
        >
          <span class="number">"{entry.beat} "</span>
          <span>{entry.text}</span>
        </button>
      </li>
    }
  </ol>
}
