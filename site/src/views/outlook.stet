// What Aunt Prudence can foresee of the letter as it stands.
import ../rules/forecast { Forecast }
import ../rules/town { Person, Town }
import ../words/about
import ./portrait { Portrait }

const most_named = 4

pub view Outlook(town: Town, writer: Str, forecast: Forecast) {
  <div class="outlook {forecast.cover().name}">
    <p role="status"><strong>{verdict(forecast, writer)}</strong>" {reason(forecast)}"</p>
    if not forecast.sure.is_empty() {
      <ul>
        for house in forecast.sure[..min(most_named, forecast.sure.size)] {
          person = town[house]
          <li>
            <Portrait person={person} mood={0}/>
            <span><b>{person.name()}</b>", {plight(person)}"</span>
          </li>
        }
        if forecast.sure.size > most_named { <li>"and {forecast.sure.size - most_named} more"</li> }
      </ul>
    }
  </div>
}

fn plight(person: Person) -> Text {
  if not person.is_trouble_known { return "trouble unknown" }
  "who has {about.trouble_and_temper(person.situation)}"
}

fn verdict(forecast: Forecast, writer: Str) -> Text {
  match forecast.cover() {
    :blown => "{writer} will be exposed."
    :risky => "{writer} may be exposed."
    :safe => "{writer} is safe."
  }
}

fn reason(forecast: Forecast) -> Text {
  (sure, possible) = (forecast.sure.size, forecast.possible.size)
  will = "{sure.with_noun("other reader", "other readers")} will follow your advice"
  match forecast.cover() {
    :blown => "These details fit nobody else in town. Blur or cut some."
    :risky => "Nobody else is sure to fit. {possible.with_noun("reader", "readers")} whose trouble you don’t know might."
    :safe if possible == 0 => "But {will}."
    :safe => "But {will}, and {possible} more might."
  }
}
