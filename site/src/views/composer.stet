// The choices that make up a reply, with what's known of how each has fared.
import ../office
import ../rules/advice { Counsel, Manner }
import ../rules/experience { experience_of }
import ../rules/facts { Situation }
import ../words/maxims { maxim_on_temper, maxim_on_trouble }
import ../words/phrases { in_a_list }

// `names` are the surnames that have to come out of the last word.
pub view Composer(situation: Situation, names: [Text]) {
  live seen = experience_of(office.year.columns)

  <fieldset>
    <legend>"What should they do?"</legend>
    <p class="maxim">
      "The last Aunt Prudence always said: " <i>{maxim_on_trouble(situation.trouble)}</i>
    </p>
    for counsel in Counsel.all {
      <Choice
        group="counsel"
        sentence={counsel.sentence}
        worked_on={@seen.troubles_shifted_by(counsel).map(trouble => "{trouble.label}s")}
        is_chosen={office.work.counsel == counsel}
        on.choose={office.choose_counsel(counsel)}
      />
    }
  </fieldset>
  <fieldset>
    <legend>"And how should they explain it?"</legend>
    <p class="maxim">"She also said: " <i>{maxim_on_temper(situation.temper)}</i></p>
    for manner in Manner.all {
      <Choice
        group="manner"
        sentence={manner.sentence}
        worked_on={@seen.tempers_soothed_by(manner).map(temper => "the {temper.name}")}
        is_chosen={office.work.manner == manner}
        on.choose={office.choose_manner(manner)}
      />
    }
  </fieldset>
  <label class="own-words">
    "A last word of your own"
    <input
      aria-label="A last word of your own"
      aria-invalid={not names.is_empty()}
      maxlength="140"
      autocomplete="off"
      placeholder="And do sit up straight, dear."
      value={office.work.own_words}
      on.input={office.set_own_words(value)}
    />
    <span class="names" role="status">
      if not names.is_empty() { "The Gazette prints no names. Take out {in_a_list(names)}." }
    </span>
    <small>"This is optional. It won’t change what anyone does, but you will be quoted."</small>
  </label>
}

view Choice(group: Literal, sentence: Str, worked_on: List<Text>, is_chosen: Bool, on.choose) {
  <label class="choice" class.chosen={is_chosen}>
    <input
      type="radio"
      name={group}
      aria-label={sentence}
      checked={is_chosen}
      on.change={on.choose()}
    />
    <span>
      {sentence}
      if not worked_on.is_empty() { <small>"Has worked on {in_a_list(worked_on)}"</small> }
    </span>
  </label>
}
