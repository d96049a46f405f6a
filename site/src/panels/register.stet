// The list of guests, and where each has got to.
import ../rules/names
import ../rules/story
import ../state/replay { Film }

pub view Register(film: Film) {
  <ul class="register" aria-label="Guests">
    for who, guest in film.night.scenes[replay.beats_done].guests key who {
      <li class="guest-{who}">
        <div class="line">
          <span class="hat" aria-hidden="true">{names.initial(who)}</span>
          <b>{names.guest(who)}</b>
          <span
            class="whereabouts"
            class.right={guest == :in_room(who)}
            class.wrong={guest is :in_room(room) and room != who}
          >
            {story.whereabouts(guest, who)}
          </span>
        </div>
      </li>
    }
  </ul>
}
