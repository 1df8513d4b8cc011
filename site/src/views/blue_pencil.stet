// The chosen letter, with a choice beside each detail to keep it, blur it or cut it.
import ../office
import ../rules/details { Edits, Topic, Treatment, blurred_detail, exact_detail }
import ../rules/facts { Situation }
import ../rules/town { Person }
import ../words/letter { Letter }
import ../words/phrases { phrase }
import ./portrait { Portrait }

table verb(treatment: Treatment) -> Str {
  :kept    => "Keep"
  :blurred => "Blur"
  :cut     => "Cut"
}

pub view MarkedLetter(writer: Person, letter: Letter, edits: Edits) {
  <div class="typed">
    <p>"Dear Aunt Prudence, {letter.opening}"</p>
    <ul>
      for topic in Topic.all {
        <Sentence
          lead={letter.lead(topic)}
          topic={topic}
          situation={writer.situation}
          treatment={edits.of(topic)}
        />
      }
    </ul>
    <p>{letter.question}</p>
  </div>
  <div class="signature">
    <Portrait person={writer} mood={-1}/>
    <p>
      <strong>{writer.name()}</strong>" (please print as “{letter.pen_name}”)"<br/>
      <i>"P.S. Not for printing. {letter.postscript}"</i>
    </p>
  </div>
}

view Sentence(lead: Str, topic: Topic, situation: Situation, treatment: Treatment) {
  live exact = Text(phrase(exact_detail(situation, topic)))

  <li>
    <p class="sentence">
      match treatment {
        :kept => { "{lead} " <mark>{@exact}</mark> "." }
        :blurred => {
          "{lead} "
          <del>{@exact}</del> " "
          <ins>{phrase(blurred_detail(situation, topic))}</ins> "."
        }
        :cut => <del>"{lead} {@exact}."</del>
      }
    </p>
    <div class="marks">
      for choice in Treatment.all {
        <button
          aria-label="{verb(choice)} the {topic.name}"
          aria-pressed={choice == treatment}
          on.click={office.mark(topic, choice)}
        >
          {verb(choice)}
        </button>
      }
    </div>
  </li>
}
