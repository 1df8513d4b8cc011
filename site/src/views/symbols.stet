// The small pictures that stand for troubles.
import icons { Icon }
import ../rules/facts { Trouble }

pub view TroubleIcon(trouble: Trouble) {
  match trouble {
    :lodger => <Icon class="symbol" width="1em" height="1em" name={icons.luggage}/>
    :sister => <Icon class="symbol" width="1em" height="1em" name={icons.crown}/>
    :trombone => <Icon class="symbol" width="1em" height="1em" name={icons.music}/>
    :admirer => <Icon class="symbol" width="1em" height="1em" name={icons.heart}/>
    :marrow => <Icon class="symbol" width="1em" height="1em" name={icons.sprout}/>
    // Lucide has no plain ladder.
    :ladder => <svg
      class="symbol ladder"
      viewBox="0 0 24 24"
      width="1em"
      height="1em"
      aria-hidden="true"
    >
      <path d="M7 2V22M17 2V22M7 6H17M7 12H17M7 18H17"/>
    </svg>
  }
}
