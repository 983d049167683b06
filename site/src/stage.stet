// The drawing, and the row of nights under it, which brings back an earlier one.
import extra/zoomable { Zoomable }
import ./game
import ./phone/nav
import ./phone/recap { turnout }
import ./rules/meaning { Day, last_day }
import ./rules/season { Evening }
import ./scene/picture { Picture }

pub view Stage() {
  var recalled: Day? = none

  live day = @recalled else game.current.day()
  live evening = game.current.evenings.get(@day - 1)

  task return_to_the_present {
    restart on game.seed, game.turn_count

    @recalled = none
  }

  // On a narrow screen, the drawing and the phone aren't both in view.
  task show_the_dance {
    run while game.current.phase != :daytime

    await next_draw()
    Window.scroll_into_view("drawing")
  }

  <figure id="drawing">
    <Zoomable label="The street" most={3.0}>
      <Picture
        day={@day}
        lineup={@evening?.lineup}
        rehearsals={@evening?.rehearsals else []}
        moods={@evening?.moods else game.current.club.minds.moods()}
        lit={nav.spotlight}
        on.pick={nav.pick(value)}
      />
    </Zoomable>
    if @day != game.current.day() {
      <figcaption>
        "Night {@day}" <button class="small" on.click={@recalled = none}>"Back to today"</button>
      </figcaption>
    }
  </figure>
  <div class="nights" role="group" aria-label="The season's nights">
    for night in 1..=last_day {
      <Night
        day={night}
        evening={game.current.evenings.get(night - 1)}
        aria-pressed={night == @day}
        on.click={@recalled = night}
      />
    }
  </div>
}

view Night(day: Day, evening: Evening?, ...button) {
  live count = evening.map(it => turnout(it.lineup))
  live label = if @count is some(it) {
    "Night {day}: {it.together} with the club, {it.apart} apart, {it.at_home} at home"
  } else {
    "Night {day}"
  }

  <button
    class="plain"
    aria-label={@label}
    data-tip={@label}
    disabled={day > game.current.day()}
    ...
  >
    "{day}"
    <svg viewBox="0 0 30 3" preserveAspectRatio="none" aria-hidden="true">
      if @count is some(it) {
        <rect class="together" width={it.together} height="3"/>
        <rect class="apart" x={it.together} width={it.apart} height="3"/>
      }
    </svg>
  </button>
}
