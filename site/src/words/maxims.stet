// The last Aunt Prudence's maxims. Each hints at the two pieces of advice that suit its subject.
import ../rules/facts { Temper, Trouble }

pub table maxim_on_trouble(trouble: Trouble) -> Str {
  :lodger   => "A lodger respects only arithmetic and ironmongery."
  :sister   => "A sister must have something else to manage, or nobody."
  :ladder   => "A borrower must feel the cost, or the loss."
  :trombone => "No man can play with his mouth full, or his diary."
  :admirer  => "Ardour survives everything but absence and being returned."
  :marrow   => "A rival must be shut out, or sweetened."
}

pub table maxim_on_temper(temper: Temper) -> Str {
  :proud     => "The proud will swallow any compliment, and read what they would never hear."
  :timid     => "The timid need a warm cup or a kindly collar."
  :forgetful => "The forgetful take in only what is written down or poured out."
  :brazen    => "The brazen fear only Heaven, and believe anything nice."
}
