// What's happening in the replay, and then how the night ended.
import ../rules/story { Entry }
import ../rules/workshop
import ../state/game
import ../state/place { Place }
import ../state/replay { Film }
import ./share { Share }

pub view Bulletin(film: Film) {
  live is_over = replay.beats_done == replay.length
  live verdict = story.verdict(film.night)

  <div class="bulletin" class.won={@is_over and film.night.is_won()}>
    <div class="verdict" role="status">
      if @is_over {
        <h3>{@verdict.headline}</h3>
        <p>{@verdict.detail}</p>
      }
    </div>
    if not @is_over {
      <News entries={film.entries}/>
    } else if film.night.ending is :endless(from) {
      // Despite its words, this plays the whole lobby's loop, and not one guest's lap.
      <button class="link" on.click={replay.play_between(from, replay.length)}>
        "Watch one lap"
      </button>
    } else if film.night.is_won() {
      match game.here {
        :floor(index) => <Onward index={index}/>
        :workshop => <Share/>
        :shared(_, _) => <a class="button primary" href={Place.workshop.address()}>
          "Make one to send back"
        </a>
      }
    } else if game.here == :workshop and workshop.rebooked(film.lobby, film.night) is not none {
      <button class="link" on.click={rebook()}>"Give each guest the room that they found"</button>
    }
  </div>
}

fn rebook() {
  game.rebook()
  replay.start()
  replay.seek(replay.length)
}

// The last beat in which anything happened stays up until there's another.
view News(entries: List<Entry>) {
  live beat = entries.last_where(entry => entry.beat <= replay.beat)?.beat

  if @beat is some(latest) {
    <p class="eyebrow">"Beat {latest}"</p>
    for index, entry in entries if entry.beat == latest key index {
      <p class="news">{entry.text}</p>
    }
  } else {
    <p class="news">"The coach has arrived."</p>
  }
}

view Onward(index: Size) {
  next = place.next_unsolved(index + 1)

  if next is some(floor) {
    <a class="button primary" href={Place.floor(floor).address()}>"On to floor {floor + 1}"</a>
  } else {
    <a class="button primary" href={Place.workshop.address()}>
      "That's every floor! Build your own"
    </a>
  }
}
