// What each hint points to was judged by hand, as a player would have to.
import ../rules/advice { Counsel, Manner }
import ./phrases { mentions }

table hints_at_counsel(counsel: Counsel) -> [Str; 2] {
  :bill    => ["arithmetic", "the cost"]
  :locks   => ["ironmongery", "shut out"]
  :cake    => ["mouth full", "sweetened"]
  :job     => ["something else to manage", "diary"]
  :seaside => ["or nobody", "absence"]
  :mimicry => ["the loss", "being returned"]
}

table hints_at_manner(manner: Manner) -> [Str; 2] {
  :tea      => ["warm cup", "poured out"]
  :flattery => ["compliment", "anything nice"]
  :writing  => ["and read", "written down"]
  :vicar    => ["collar", "Heaven"]
}

test "each maxim hints at just the advice that suits its subject" {
  for trouble in Trouble.all {
    expect Counsel.all.filter(
      counsel => mentions(maxim_on_trouble(trouble), hints_at_counsel(counsel))
    ) == Counsel.all.filter(counsel => counsel.suits.has(trouble))
  }

  for temper in Temper.all {
    expect Manner.all.filter(manner => mentions(maxim_on_temper(temper), hints_at_manner(manner)))
      == Manner.all.filter(manner => manner.suits.has(temper))
  }
}
