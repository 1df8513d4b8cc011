// What the last Aunt Prudence left behind: how the job is done, her maxims and the address book.
import ../office
import ../rules/advice { Outcome }
import ../rules/facts { Temper, Trouble }
import ../rules/sales { Reason }
import ../rules/tray { patience }
import ../words/about
import ../words/maxims { maxim_on_temper, maxim_on_trouble }
import ../words/numbers { with_sign }
import ./directory { Directory }
import ./symbols { OutcomeIcon, TroubleIcon }

pub view Notebook() {
  <div class="notebook">
    <section class="sheet"><Method/></section>
    <section class="sheet"><Maxims/></section>
    <section class="sheet about-tray"><AboutTheTray/></section>
    <section class="sheet address-book">
      <h2>"The address book"</h2>
      <p>
        "You learn a trouble when its owner writes. Once it’s gone, they find a new one and keep it to themselves."
      </p>
      <Directory town={office.year.town} columns={office.year.columns}/>
    </section>
  </div>
}

table cause(outcome: Outcome) -> Str {
  :mended    => "What they did suited the trouble, and how they explained it suited the temper."
  :passed_on => "The deed was right and the manner wrong, so someone else has the trouble now."
  :unchanged => "The manner was right, but the deed was not."
  :worsened  => "Neither was right."
  :exposed   => "The printed details fitted nobody but the writer."
}

view Method() {
  <h2>"How it is done"</h2>
  <p>
    "Anyone whom every printed detail fits will take your advice, whatever their own trouble is. "
    "The art is to hide the writer behind just one or two people whom it will also suit."
  </p>
  <ul>
    for outcome in Outcome.all {
      <li>
        <b class="outcome {outcome.name}">
          <OutcomeIcon outcome={outcome}/>" {about.outcome(outcome)}"
        </b>
        <span>{cause(outcome)}</span>
      </li>
    }
  </ul>
  <h3>"What each is worth, in copies"</h3>
  <ul class="prices">
    for reason in Reason.all {
      <li><b>{with_sign(reason.copies)}</b><span>{reason.label}</span></li>
    }
  </ul>
}

view AboutTheTray() {
  <h2>"The pending tray"</h2>
  <p>
    "Anyone whose letter you pass over waits in the tray, unless that column ends their trouble. So "
    "does anyone whom you make worse or land with a trouble. They seldom write again in time, so aim "
    "somebody else’s letter at them: leave in only what the two have in common, and give advice that "
    "suits both."
  </p>
  <ul>
    <li>
      <b>"settled"</b>
      <span>
        "Mend them, even in error, and they leave. Each earns {Reason.settled.copies} copies on top of the usual."
      </span>
    </li>
    <li>
      <b>"let go"</b>
      <span>
        "If they pass their trouble on, or are exposed, they leave with no further gain or loss."
      </span>
    </li>
    <li>
      <b>"kept waiting"</b>
      <span>"Fresh harm starts their wait afresh. Being passed over again changes nothing."</span>
    </li>
    <li>
      <b>"gave up"</b>
      <span>
        "After {patience} further columns, Cyril’s included, they cancel. Each costs {-Reason.gave_up.copies} copies, even in the week of an exposure. "
        "They go on reading a neighbour’s Gazette, and may wait again. Those still waiting when the year ends cost nothing."
      </span>
    </li>
  </ul>
}

view Maxims() {
  <h2>"My predecessor’s maxims"</h2>
  <p>"Two deeds suit each trouble, and two manners suit each temper."</p>
  <ul>
    for trouble in Trouble.all {
      <li>
        <b><TroubleIcon trouble={trouble}/>" {trouble.label}"</b><i>{maxim_on_trouble(trouble)}</i>
      </li>
    }
  </ul>
  <ul>
    for temper in Temper.all {
      <li><b>{temper.name}</b><i>{maxim_on_temper(temper)}</i></li>
    }
  </ul>
}
