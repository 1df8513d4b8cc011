// What the last Aunt Prudence left behind: how the job is done, her maxims and the address book.
import ../office
import ../rules/advice { Outcome }
import ../rules/facts { Temper, Trouble }
import ../rules/sales { Reason }
import ../words/about
import ../words/headline { signed }
import ../words/maxims { maxim_on_temper, maxim_on_trouble }
import ./directory { Directory }
import ./symbols { OutcomeIcon, TroubleIcon }

pub view Notebook() {
  <div class="notebook">
    <section class="sheet"><Method/></section>
    <section class="sheet"><Maxims/></section>
    <section class="sheet address-book">
      <h2>"The address book"</h2>
      <p>
        "You learn a trouble when its owner writes. Once it’s gone, they find a new one and keep it to themselves."
      </p>
      <Directory town={office.year.town} columns={office.year.columns}/>
    </section>
  </div>
}

table cause(outcome: Outcome) -> Str {
  :mended    => "What they did suited the trouble, and how they explained it suited the temper."
  :passed_on => "The deed was right and the manner wrong, so someone else has the trouble now."
  :unchanged => "The manner was right, but the deed was not."
  :worsened  => "Neither was right."
  :exposed   => "The printed details fitted nobody but the writer."
}

view Method() {
  <h2>"How it is done"</h2>
  <p>
    "Anyone whom every printed detail fits will take your advice, whatever their own trouble is. "
    "The art is to hide the writer behind just one or two people whom it will also suit."
  </p>
  <ul>
    for outcome in Outcome.all {
      <li>
        <b class="outcome {outcome.name}">
          <OutcomeIcon outcome={outcome}/>" {about.outcome(outcome)}"
        </b>
        <span>{cause(outcome)}</span>
      </li>
    }
  </ul>
  <h3>"What each is worth, in copies"</h3>
  <ul class="prices">
    for reason in Reason.all {
      <li><b>{signed(reason.copies)}</b><span>{reason.label}</span></li>
    }
  </ul>
}

view Maxims() {
  <h2>"My predecessor’s maxims"</h2>
  <p>"Two deeds suit each trouble, and two manners suit each temper."</p>
  <ul>
    for trouble in Trouble.all {
      <li>
        <b><TroubleIcon trouble={trouble}/>" {trouble.label}"</b><i>{maxim_on_trouble(trouble)}</i>
      </li>
    }
  </ul>
  <ul>
    for temper in Temper.all {
      <li><b>{temper.name}</b><i>{maxim_on_temper(temper)}</i></li>
    }
  </ul>
}
