// The people who have asked for a thing.
import avatar { Avatar }
import locale
import ../../src/askers { Asker }

pub view AskersSoFar(askers: List<Asker>) {
  <section class="card stack" aria-label="Who has asked">
    <hgroup>
      <h2>
        if askers.is_empty() { "Nobody has asked yet" } else { "Who has asked so far" }
      </h2>
      <p>"When the post closes, everyone is ranked, and you offer it to the first in line."</p>
    </hgroup>
    if not askers.is_empty() {
      <ul class="people">
        for asker in askers {
          <li class="media">
            <Avatar name={asker.name}/>
            <div>
              <strong>{asker.name}</strong>
              <p class="muted details">
                "Asked {locale.date_time(asker.asked_at, :month_and_day)}"
              </p>
              if not asker.note.is_blank() { <p class="note">{asker.note}</p> }
            </div>
          </li>
        }
      </ul>
    }
  </section>
}
