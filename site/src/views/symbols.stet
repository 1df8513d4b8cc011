// The small pictures that stand for troubles and outcomes.
import icons { Icon }
import ../rules/advice { Outcome }
import ../rules/facts { Trouble }

pub view TroubleIcon(trouble: Trouble) {
  match trouble {
    :lodger => <Symbol name={icons.luggage}/>
    :sister => <Symbol name={icons.crown}/>
    :trombone => <Symbol name={icons.music}/>
    :admirer => <Symbol name={icons.heart}/>
    :marrow => <Symbol name={icons.sprout}/>
    // Lucide has no plain ladder.
    :ladder => <svg
      class="symbol ladder"
      viewBox="0 0 24 24"
      width="1em"
      height="1em"
      aria-hidden="true"
    >
      <path d="M7 2V22M17 2V22M7 6H17M7 12H17M7 18H17"/>
    </svg>
  }
}

pub view OutcomeIcon(outcome: Outcome) {
  match outcome {
    :mended => <Symbol name={icons.check}/>
    :passed_on => <Symbol name={icons.arrow_right}/>
    :unchanged => <Symbol name={icons.equal}/>
    :worsened => <Symbol name={icons.zap}/>
    :exposed => <Symbol name={icons.eye}/>
  }
}

// Inside the map, a nested drawing takes its size from these attributes and not from CSS.
view Symbol(name: icons.Drawing) {
  <Icon class="symbol" width="1em" height="1em" name={name}/>
}
