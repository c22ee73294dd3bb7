// The people who have asked for a thing.
import avatar { Avatar }
import locale
import ../../share/progress { Status }
import ../../src/askers { Asker, RankedAsker }
import ./badges { StandingBadge }
import ./star_box { StarIcon }

pub view AskersSoFar(askers: List<Asker>) {
  <section class="card stack" aria-label="Who has asked">
    <hgroup>
      <h2>
        if askers.is_empty() { "Nobody has asked yet" } else { "Who has asked so far" }
      </h2>
      <p>"When the post closes, everyone is ranked, and you offer it to the first in line."</p>
    </hgroup>
    if not askers.is_empty() {
      <ul class="people">
        for asker in askers {
          <li class="media">
            <Avatar name={asker.name}/>
            <div>
              <strong>{asker.name}</strong>
              <p class="muted details">
                "Asked {locale.date_time(asker.asked_at, :month_and_day)}"
              </p>
              if not asker.note.is_blank() { <p class="note">{asker.note}</p> }
            </div>
          </li>
        }
      </ul>
    }
  </section>
}

pub view Line(askers: List<RankedAsker>, status: Status) {
  <section class="card stack" aria-label="The line">
    <hgroup>
      <h2>"The line"</h2>
      <p>
        "Ranked by star, then fewest gifts, then who asked first. Offers count as gifts, so places can change."
        if status is :offered { " This line is fixed until its offer ends." }
        if status.is_finished { " This line is final." }
      </p>
    </hgroup>
    <ol class="people">
      for i, asker in askers { <LineRow rank={i + 1} asker={asker}/> }
    </ol>
  </section>
}

view LineRow(rank: Int, asker: RankedAsker) {
  <li class="media">
    <span class="rank" class.chosen={asker.standing is :offered | :received}>"{rank}"</span>
    <div>
      <strong>
        if asker.is_me { "You" } else { {asker.name else "A neighbor"} }
      </strong>
      <p class="muted details">
        if asker.has_star { <span class="warning"><StarIcon/>"Starred"</span> }
        <span class="gifts">{asker.gifts.with_noun("gift", "gifts")}</span>
        <span>"Asked {locale.date_time(asker.asked_at, :month_and_day)}"</span>
      </p>
      if not asker.note.is_blank() { <p class="note">{asker.note}</p> }
    </div>
    if asker.standing is :offered | :received | :struck_out | :passed | :missed {
      <StandingBadge standing={asker.standing}/>
    }
  </li>
}
